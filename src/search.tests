import ./levels { top_level }

// A size that's flat at first, as a real one is, and then falls ever more slowly.
fn typical_size(level: Level) -> Size {
  (1e5 + 2e6 / (1.0 + (F64(level - 380) / 40.0).exp())).to_int() else panic("it's under 3 million")
}

test "it finds the finest level that fits, in a few tries" {
  for allowance in typical_size(half_level)..typical_size(0) by 9973 {
    var tries = 0
    found = finest_fit(allowance, half_level, 3_000_000, level => {
      tries += 1
      typical_size(level)
    })

    expect found.size == typical_size(found.level)
    expect found.size <= allowance < typical_size(found.level - 1)

    // Aiming is slow where the size is flat, which is when everything nearly fits exactly.
    expect tries <= if 10 * allowance < 9 * typical_size(0) { 10 } else { 17 }
  }
}

test "whatever the sizes are, it's right about those that it tried" (
  sizes: [u8; 23],
  allowance: u8,
  coarsest: Level,
  samples: Size,
) {
  found = finest_fit(allowance, coarsest, samples, level => Int(sizes[level % 23])) catch e {
    expect e.needed > allowance and e.needed == min(sizes[0], sizes[coarsest % 23])
    return
  }

  expect found.size == sizes[found.level % 23] and found.size <= allowance
  expect found.level <= coarsest
  expect (found.level == 0) == (sizes[0] <= allowance)
  expect found.level == 0 or sizes[(found.level - 1) % 23] > allowance
}

test "a size that falls all at once takes no more than halving would add" {
  edge = each(1, 300, 700, top_level)
  var tries = 0
  found = finest_fit(50, top_level, 1 << 30, level => {
    tries += 1
    if level < edge { 51 } else { 50 }
  })

  expect found.level == edge and tries <= 1 + aimed_tries + 11
}

test "what's left over is spent, to within a hundredth if it can be" {
  expect spend_leftover(1000, 600, 64, count => 600 + 10 * count) == (40, 1000)
  expect spend_leftover(1000, 995, 64, _ => panic("it's close enough")) == (0, 995)
  expect spend_leftover(1000, 600, 64, _ => 1001) == (0, 600)
}
