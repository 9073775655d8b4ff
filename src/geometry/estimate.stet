// Short versions of lists of numbers, which can give the sign of most dot products quickly.

import ./number { Number, values }
import ./vector { Scalar, inner }

// An estimate's entries add up to less than this, whatever their signs, so no dot product of two
// overflows an Int.
const room = 1 << 31

type Error = Int where 0 <= it <= 1

// The entries are the numbers divided by `unit`, and each is off by at most `error`. That's 0 if
// the numbers were short already, and otherwise 1.
pub type Estimate { entries: List<Int>, error: Error, reach: Size, unit: ProofOnly<Scalar> }

pub spec fn Estimate.is_of(self, exact: [Int]) -> Bool {
  opaque

  is_near(@entries, @error, @unit.value, exact) and @reach == reach_of(@entries)
}

spec fn is_near(entries: [Int], error: Int, unit: Int, exact: [Int]) -> Bool {
  unit > 0
    and 0 <= error <= 1
    and entries.size == exact.size
    and every at in 0..exact.size { (exact[at] - unit * entries[at]).abs() <= unit * error }
}

spec fn reach_of(entries: [Int]) -> Int { entries.sum(entry => entry.abs() + 1) }

pub fn Estimate.new(numbers: [Number]) -> Estimate {
  claim result.is_of(values(numbers))

  // Most lists are short already.
  most = room / (numbers.size + 1)
  if numbers.all(number => number.to_int() is some(n) and -most < n < most) {
    entries = numbers.map(number => number.to_int() else panic("an entry is short"))
    return estimate_from(entries, 0, proof_only(Scalar { value: 1 }))
  }

  var total = Number(0)
  for number in numbers {
    invariant total.value() >= 0

    total = if number.sign() < 0 { total.minus(number) } else { total.plus(number) }
  }

  excess = total.divided_by(Number(room))
  unit = excess.plus(Number(1))
  entries = numbers.map(number => number.divided_by(unit).to_int() else panic("an entry is short"))
  estimate_from(entries, excess.sign(), proof_only(Scalar { value: unit.value() }))
}

fn estimate_from(take entries: List<Int>, error: Error, unit: ProofOnly<Scalar>) -> Estimate {
  reach = entries.sum(entry => entry.abs() + 1)
  Estimate { entries, error, reach, unit }
}

// Returns the sign of the dot product of `u` and `v`, or none if their estimates can't settle it.
pub inline fn dot_sign(
  left: Estimate,
  right: Estimate,
  u: ProofOnly<List<Number>>,
  v: ProofOnly<List<Number>>,
) -> Int? {
  require left.entries.size == right.entries.size
  proved require left.is_of(values(u)), right.is_of(values(v))
  claim if result is some(sign) { sign == inner(values(u), values(v)).sign() }

  proof sign_is_settled(left, values(u), right, values(v))
  total = short_dot(left.entries, right.entries)
  if left.error + right.error == 0 { return total.sign() }

  doubt = left.error * right.reach + right.error * left.reach
  if total.abs() <= doubt { none } else { total.sign() }
}

inline fn short_dot(left: [Int], right: [Int]) -> Int {
  require left.size == right.size
  claim result == inner(left, right)

  var total = 0
  for at, entry in left { total += entry * right[at] }

  total
}

proof fn sign_is_settled(left: Estimate, u: [Int], right: Estimate, v: [Int]) {
  spec total = inner(left.entries, right.entries)
  spec doubt = left.error * right.reach + right.error * left.reach

  require left.is_of(u), right.is_of(v), u.size == v.size

  claim (doubt > 0 and -doubt <= total <= doubt) or total.sign() == inner(u, v).sign()

  errors_add_up(
    left.entries, left.error, left.unit.value, u, right.entries, right.error, right.unit.value, v,
  )
}

proof fn errors_add_up(
  a: [Int],
  a_error: Int,
  a_unit: Int,
  u: [Int],
  b: [Int],
  b_error: Int,
  b_unit: Int,
  v: [Int],
) {
  require is_near(a, a_error, a_unit, u), is_near(b, b_error, b_unit, v), u.size == v.size
  claim (inner(u, v) - a_unit * b_unit * inner(a, b)).abs()
    <= a_unit * b_unit * (a_error * reach_of(b) + b_error * reach_of(a))

  unfold inner(a, b)
  last = u.size - 1
  if last >= 0 {
    errors_add_up(a[..last], a_error, a_unit, u[..last], b[..last], b_error, b_unit, v[..last])
    error_of_product(a[last], a_error, a_unit, u[last], b[last], b_error, b_unit, v[last])
    prove reach_of(a) == reach_of(a[..last]) + a[last].abs() + 1
    prove reach_of(b) == reach_of(b[..last]) + b[last].abs() + 1
  }
}

proof fn error_of_product(
  a: Int,
  a_error: Int,
  a_unit: Int,
  u: Int,
  b: Int,
  b_error: Int,
  b_unit: Int,
  v: Int,
) {
  require a_unit > 0, 0 <= a_error <= 1, (u - a_unit * a).abs() <= a_unit * a_error
  require b_unit > 0, 0 <= b_error <= 1, (v - b_unit * b).abs() <= b_unit * b_error
  claim (u * v - a_unit * b_unit * a * b).abs()
    <= a_unit * b_unit * (a_error * (b.abs() + 1) + b_error * (a.abs() + 1))

  product_within(u - a_unit * a, a_unit * a_error, v, b_unit * (b.abs() + 1))
  product_within(v - b_unit * b, b_unit * b_error, a_unit * a, a_unit * (a.abs() + 1))
}

proof fn product_within(x: Int, x_limit: Int, y: Int, y_limit: Int) {
  require -x_limit <= x <= x_limit, -y_limit <= y <= y_limit
  claim -x_limit * y_limit <= x * y <= x_limit * y_limit
}
