import ./bands
import ./made_up

fn noise_rows(count: Size) -> List<Row> {
  made_up.noise(count, 32, 3000).map(row => bands.row_of(row))
}

fn learn(edit regression: Regression<3>, target: fn(i16, i16, i16) -> i16) {
  for rows in noise_rows(12).chunks(3) {
    [a, b, c] = rows else panic("12 is a multiple of 3")
    var targets: Row = [0; band_size]
    for i in 0..band_size { targets[i] = target(a[i], b[i], c[i]) }
    regression.observe([a, b, c], targets)
  }

  regression.solve()
}

test "a regression finds the weights of an exact sum" {
  var regression = Regression.new([i16(0); 3])
  learn(edit regression, (a, b, c) => 2 * a - b + 3 * c)
  expect regression.weights == [8192, -4096, 12288]
  expect weighted_sum(regression.weights, [100, 10, 2]) == 196
}

test "a regression follows a change in its target" {
  var regression = Regression.new([i16(0); 3])
  for _ in 0..20 { learn(edit regression, (a, _, _) => a) }
  for _ in 0..80 { learn(edit regression, (_, b, _) => b) }
  expect regression.weights == [0, 4096, 0]
}

test "rows that are alike share a weight, and an empty one keeps its own" {
  var regression = Regression.new([i16(0), 77, 0])
  for row in noise_rows(4) { regression.observe([row, [0; band_size], row], row) }
  regression.solve()
  expect regression.weights == [2048, 77, 2048]
}
