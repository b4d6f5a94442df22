import ./strength { Strength }

const half = Setting { length: 32, level: levels.half_level }

fn cell(strength: Strength, band: Size = 0, start: Size = 0) -> Cell {
  Cell { rank: Rank { strength, height: -band, file: 0, start }, limit: 999, samples: 1024 }
}

test "a few bands are all kept, and those whose errors would fall are the choices" {
  var census = Census.new(4096)
  for strength in [6400, 100, 64, 3200] { census.add(cell(strength)) }
  expect census.refinements(half).map(rank => rank.strength) == [64, 3200, 6400]
  expect census.refinements(Setting { ..half, level: 0 }).is_empty()
}

test "many bands are sampled from every depth, all along the line" {
  var census = Census.new(32_000 * 1024)
  for start in 0..64_000 by 32 {
    for band in 0..16 { census.add(cell(64, band, start)) }
  }

  ranks = census.refinements(half)
  expect ranks.size == max_kept
  for part in 0..16 {
    expect max_kept / 32 <= ranks.count(rank => rank.height == -part) <= 3 * max_kept / 32
    expect max_kept / 32 <= ranks.count(rank => rank.start / 4000 == part) <= 3 * max_kept / 32
  }

  // Every error is 1, so every step is 3.
  expect (census.saving(half) - 32_000.0 * 128.0 * F64(3).log2()).abs() < 1.0
  expect census.saving(Setting { ..half, level: 0 }) == 0.0
}

test "the saving goes by the level alone, until some line has a second stretch" {
  var census = Census.new(2048)
  census.add(cell(64))
  expect census.saving(Setting { ..half, level: 3 * levels_per_doubling }) == 3.0 * 2048.0 / 8.0

  // Both bands are still exact at that level.
  census.add(cell(64, start: 32))
  expect census.saving(Setting { ..half, level: 3 * levels_per_doubling }) == 0.0
}
