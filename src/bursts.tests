import ./made_up

// Returns the numbers of the traces that are taken for bursts.
fn bursts_in(traces: [List<i16>]) -> List<Int> {
  var finder = BurstFinder.new(), found = List<Int>()
  for number in 0..traces.size - 1 {
    if finder.is_burst(traces[number], traces[number + 1]) { found.push(number) }
  }

  found
}

fn fading_layers() -> List<List<i16>> { made_up.layers(40, 128, 1.5, halving: 12.0) }

test "a burst is found even if it drowns only the deep returns, and its neighbors are spared" {
  var traces = fading_layers()
  height = each(i16(300), 2000, 32767)
  for number in [1, 20, 23, 38] { traces[number] = made_up.with_burst(traces[number], height) }
  expect bursts_in(traces) == [1, 20, 23, 38]
}

test "layers and steady noise are no bursts" {
  expect bursts_in(made_up.layers(200, 65, each(0.0, 1.5, -8.0))) == []
  expect bursts_in(made_up.noise(200, 65, each(i16(1), 30_000))) == []
}

test "a burst has to be in an eighth of the bands" {
  var traces = made_up.noise(40, 512, 5)
  traces[20][..32].fill(32767)
  expect bursts_in(traces) == []
  traces[20][..64].fill(32767)
  expect bursts_in(traces) == [20]
}

test "a step in the ground is no burst" {
  expect bursts_in(made_up.noise(10, 128, 5) + fading_layers()) == []
}

test "where every other trace is dead, only the first that stands out counts" {
  var traces = fading_layers()
  for number in 5..40 by 2 { traces[number].fill(0) }
  expect bursts_in(traces) == [6]
}
