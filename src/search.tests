// Each doubling of the errors saves a bit on each of these samples.
fn steady_saving(samples: Size, level: Level) -> F64 { F64(samples) * F64(level) / 256.0 }

// A size that's flat at first, as a real one is, and then falls ever more slowly.
fn typical_size(level: Level) -> Size {
  (1e5 + 2e6 / (1.0 + (F64(level - 380) / 40.0).exp())).to_int() else panic("it's under 3 million")
}

test "the search finds the finest level that fits, in a few tries" {
  for allowance in typical_size(half_level)..typical_size(0) by 9973 {
    var tries = 0
    found = finest_fit(
      allowance,
      half_level,
      level => steady_saving(3_000_000, level),
      level => {
        tries += 1
        typical_size(level)
      },
    )

    expect found.size == typical_size(found.level)
    expect found.size <= allowance < typical_size(found.level - 1)

    // Aiming is slow where the size is flat, which is when everything nearly fits exactly.
    expect tries <= if 10 * allowance < 9 * typical_size(0) { 10 } else { 17 }
  }
}

test "whatever the sizes are, the search is right about those that it tried" (
  sizes: [u8; 23],
  allowance: u8,
  coarsest: Level,
  samples: Size,
) {
  found = finest_fit(
    allowance,
    coarsest,
    level => steady_saving(samples, level),
    level => Int(sizes[level % 23]),
  ) catch e {
    expect e.needed > allowance and e.needed == min(sizes[0], sizes[coarsest % 23])
    return
  }

  expect found.size == sizes[found.level % 23] and found.size <= allowance
  expect found.level <= coarsest
  expect (found.level == 0) == (sizes[0] <= allowance)
  expect found.level == 0 or sizes[(found.level - 1) % 23] == found.size_below > allowance
}

test "a size that falls all at once takes no more than halving would add" {
  edge = each(1, 300, 700, top_level)
  var tries = 0
  found = finest_fit(
    50,
    top_level,
    level => steady_saving(1 << 30, level),
    level => {
      tries += 1
      if level < edge { 51 } else { 50 }
    },
  )

  expect found.level == edge and tries <= 1 + aimed_tries + 11
}

test "steps in the size cost no more tries, if the saving shows them" {
  for allowance in stepped_size(half_level)..stepped_size(250) by 9973 {
    var tries = 0
    found = finest_fit(
      allowance,
      half_level,
      level => 1.5 * F64(-stepped_size(level)),
      level => {
        tries += 1
        stepped_size(level)
      },
    )

    expect found.size <= allowance < stepped_size(found.level - 1) and tries <= 6
  }
}

fn stepped_size(level: Level) -> Size { 3_000_000 - 100 * level - 70_000 * (level / 20) }

test "what's left over is spent, to within a hundredth if it can be" {
  expect spend_leftover(1000, 600, 1240, 64, _ => 0.0, count => 600 + 10 * count) == (40, 1000)
  expect spend_leftover(1000, 995, 1240, 64, _ => 0.0, _ => panic("it's close enough")) == (0, 995)
  expect spend_leftover(1000, 600, 1001, 64, _ => 0.0, _ => 1001) == (0, 600)
}

test "one try spends what's left if the saving shows where, even among thousands of choices" {
  var tried = List<Size>()
  spent = spend_leftover(
    1000,
    900,
    12_900,
    4000,
    count => -F64(count),
    count => {
      tried.push(count)
      900 + 3 * count
    },
  )

  expect spent == (31, 993) and tried == [31]
}

test "whatever the saving says, what's spent was packed and fits" (
  sizes: [u8; 23],
  savings: [F64; 7],
  size_below: u16,
  count: u8,
) {
  (spent, size) =
    spend_leftover(200, 9, size_below, count, n => savings[n % 7], n => Int(sizes[n % 23]))
  expect size <= 200 and size == if spent == 0 { 9 } else { Int(sizes[spent % 23]) }
}
