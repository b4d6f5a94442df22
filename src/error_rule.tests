fn rank(strength: Strength, band: Size, file: Size, start: Size) -> Rank {
  Rank.of(file, Stretch { start, end: start + 32 }, band, strength)
}

test "the leftover goes to the faintest, then the deepest, and then the earliest" {
  setting = Setting { length: 32, level: levels.half_level, last_refined: rank(6400, 5, 1, 64) }
  expect setting.error(rank(3200, 0, 9, 960), 999) == 49
  expect setting.error(rank(6400, 6, 9, 960), 999) == 98
  expect setting.error(rank(6400, 5, 0, 960), 999) == 98
  expect setting.error(rank(6400, 5, 1, 64), 999) == 98
  expect setting.error(rank(6400, 5, 1, 96), 999) == 100
  expect setting.error(rank(6400, 5, 2, 0), 999) == 100
  expect setting.error(rank(6400, 4, 0, 0), 999) == 100
  expect setting.error(rank(12_800, 9, 0, 0), 999) == 200
}
