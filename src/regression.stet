// Learns the weights with which a few rows add up closest to a target, by least squares.
//
// The encoder and the decoder both do this, on restored samples, so the weights are never stored.
// They have to agree to the last bit, so it uses only arithmetic that IEEE 754 defines exactly.
import ./bands { Row, band_size }

// A weight of 1 is 2 to this power.
pub const weight_bits = 12

// At each solving, what's been seen so far counts for this much less.
const fading = 0.8

// These pull each weight a little toward what it was, which settles it if its row is all zeros, or
// is like another.
const relative_ridge = 1e-7
const absolute_ridge = 8.0

// `products[j][k]` sums row j times row k, for k up to j. `with_target[j]` sums row j times the
// target.
pub type Regression<n> {
  pub readonly weights: [i16; n],
  products: [[F64; n]; n],
  with_target: [F64; n],
}

pub fn Regression.new<n>(weights: [i16; n]) -> Regression<n> {
  Regression { weights, products: [[0.0; n]; n], with_target: [0.0; n] }
}

pub inline fn Regression.observe(edit self, rows: [Row; n], target: Row) {
  for j in 0..n {
    for k in 0..=j { @products[j][k] += F64(dot(rows[j], rows[k])) }
    @with_target[j] += F64(dot(rows[j], target))
  }
}

inline fn dot(a: Row, b: Row) -> Int {
  var total = 0
  for i in 0..band_size { total += i32(a[i]) * b[i] }
  total
}

// Sets the weights, by Gaussian elimination. The matrix is positive definite, so it needs no
// pivoting.
pub fn Regression.solve(edit self) {
  var matrix = copy @products, answer = copy @with_target
  for j in 0..n {
    ridge = relative_ridge * matrix[j][j] + absolute_ridge
    matrix[j][j] += ridge
    answer[j] += ridge * F64(@weights[j]) / F64(1 << weight_bits)
  }

  for pivot in 0..n {
    for j in pivot + 1..n {
      factor = matrix[j][pivot] / matrix[pivot][pivot]
      for k in pivot + 1..=j { matrix[j][k] -= factor * matrix[k][pivot] }
      answer[j] -= factor * answer[pivot]
    }
  }

  for j in reverse 0..n {
    for k in j + 1..n { answer[j] -= matrix[k][j] * answer[k] }
    answer[j] /= matrix[j][j]

    // A weight beyond 8 is cut short. That can only make a prediction worse, and not a sample.
    @weights[j] = i16((answer[j] * F64(1 << weight_bits)).round().to_int_clamped(-32768, 32767))
  }

  for j in 0..n {
    for k in 0..=j { @products[j][k] *= fading }
    @with_target[j] *= fading
  }
}

// Returns the weighted sum of one value from each row.
pub inline fn weighted_sum<n>(weights: [i16; n], values: [i16; n]) -> Int {
  var total = 1 << (weight_bits - 1)
  for j in reverse 0..n { total += Int(weights[j]) * values[j] }
  total >> weight_bits
}

// Whether to solve after this trace, counting from 0. Once a line is under way, little changes.
pub fn is_due(trace: Size) -> Bool { trace < 8 or trace % 4 == 0 }
