fn rank(strength: Strength, band: Size, file: Size, start: Size) -> Rank {
  Rank.of(file, Stretch { start, end: start + 32 }, band, strength)
}

test "the leftover goes to the faintest, then the deepest, and then the earliest" {
  setting = Setting { length: 32, level: levels.half_level, last_refined: rank(6400, 5, 1, 64) }
  expect setting.error(rank(3200, 0, 9, 960), 999) == 49
  expect setting.error(rank(6400, 6, 9, 960), 999) == 98
  expect setting.error(rank(6400, 5, 0, 960), 999) == 98
  expect setting.error(rank(6400, 5, 1, 64), 999) == 98
  expect setting.error(rank(6400, 5, 1, 96), 999) == 100
  expect setting.error(rank(6400, 5, 2, 0), 999) == 100
  expect setting.error(rank(6400, 4, 0, 0), 999) == 100
  expect setting.error(rank(12_800, 9, 0, 0), 999) == 200
}

test "a few ranks are all kept" {
  var sample = RankSample.new()
  for strength in [7, 3, 5] { sample.add(rank(strength, 0, 0, 0)) }
  expect sample.sorted().map(kept => kept.strength) == [3, 5, 7]
}

test "many ranks are sampled from every depth, all along the line" {
  var sample = RankSample.new()
  for start in 0..64_000 by 32 {
    for band in 0..16 { sample.add(rank(100, band, 0, start)) }
  }

  ranks = sample.sorted()
  expect ranks.size == max_sampled
  for part in 0..16 {
    expect 32 <= ranks.count(kept => kept.height == -part) <= 96
    expect 32 <= ranks.count(kept => kept.start / 4000 == part) <= 96
  }
}
