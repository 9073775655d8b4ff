// The terms in which claims speak of points and planes. A vector is a list of whole numbers of any
// size. Nothing here runs.

// These let a claim say "every vector" and "any number" with no limit on their size.
pub spec data Vector { entries: List<Int> }
pub spec data Scalar { value: Int }

// The dot product of two vectors of the same size.
pub spec fn inner(u: [Int], v: [Int]) -> Int {
  opaque

  if u.size == 0 or u.size != v.size { return 0 }

  last = u.size - 1
  inner(u[..last], v[..last]) + u[last] * v[last]
}

// `a` times `u`, plus `b` times `v`.
pub spec fn mix(a: Int, u: [Int], b: Int, v: [Int]) -> [Int] {
  opaque

  claim result.size == u.size
  claim if u.size == v.size {
    every at in 0..u.size { result[at] == a * u[at] + b * v[at] }
  }

  range_list(0, u.size).map(at => a * (u.get(at) else 0) + b * (v.get(at) else 0))
}

pub spec fn scaled(a: Int, u: [Int]) -> [Int] { mix(a, u, 0, u) }

// The vector with 1 at `own`, and 0 elsewhere.
pub spec fn axis(own: Int, size: Int) -> [Int] {
  opaque

  claim result.size == max(size, 0)
  claim every at in 0..size { result[at] == Int(at == own) }

  range_list(0, max(size, 0)).map(at => Int(at == own))
}

// Proportions for some weights: none is negative, and they aren't all 0.
pub spec fn is_weighting(u: [Int]) -> Bool {
  u.sum() > 0 and every entry in u { entry >= 0 }
}

// `u` is `v` times a number above 0.
pub spec fn is_multiple(u: [Int], v: [Int]) -> Bool {
  opaque

  claim if result { u.size == v.size }

  any factor: Scalar { factor.value > 0 and u == scaled(factor.value, v) }
}

pub proof fn inner_commutes(u: [Int], v: [Int]) {
  claim inner(u, v) == inner(v, u)

  if 0 < u.size == v.size { inner_commutes(u[..u.size - 1], v[..u.size - 1]) }
}

proof fn inner_is_linear(f: [Int], a: Int, u: [Int], b: Int, v: [Int], w: [Int]) {
  require f.size == u.size == v.size == w.size
  require every at in 0..w.size { w[at] == a * u[at] + b * v[at] }
  claim inner(f, w) == a * inner(f, u) + b * inner(f, v)

  last = f.size - 1
  if last >= 0 {
    inner_is_linear(f[..last], a, u[..last], b, v[..last], w[..last])
  }
}

pub proof fn inner_of_mix(f: [Int], a: Int, u: [Int], b: Int, v: [Int]) {
  require f.size == u.size == v.size
  claim inner(f, mix(a, u, b, v)) == a * inner(f, u) + b * inner(f, v)

  inner_is_linear(f, a, u, b, v, mix(a, u, b, v))
}

pub proof fn mix_of_inners(a: Int, f: [Int], b: Int, g: [Int], u: [Int]) {
  require f.size == g.size == u.size
  claim inner(mix(a, f, b, g), u) == a * inner(f, u) + b * inner(g, u)

  inner_of_mix(u, a, f, b, g)
  inner_commutes(u, f)
}

pub proof fn inner_of_joined(f: [Int], g: [Int], u: [Int], v: [Int]) {
  require f.size == u.size, g.size == v.size
  claim inner(f + g, u + v) == inner(f, u) + inner(g, v)

  last = g.size - 1
  if last >= 0 { inner_of_joined(f, g[..last], u, v[..last]) }
}

pub proof fn inner_of_nonnegatives(f: [Int], u: [Int]) {
  require f.size == u.size, every at in 0..f.size { f[at] >= 0 and u[at] >= 0 }
  claim inner(f, u) >= 0

  if f.size > 0 { inner_of_nonnegatives(f[..f.size - 1], u[..f.size - 1]) }
}

pub proof fn inner_rises(f: [Int], g: [Int], u: [Int]) {
  require f.size == g.size == u.size
  require every at in 0..u.size { u[at] == 0 or (u[at] > 0 and f[at] <= g[at]) }
  claim inner(f, u) <= inner(g, u)

  last = u.size - 1
  if last >= 0 { inner_rises(f[..last], g[..last], u[..last]) }
}

pub proof fn flip_negates(f: [Int], u: [Int]) {
  require f.size == u.size
  claim inner(scaled(-1, f), u) == -inner(f, u)
}

pub proof fn inner_of_axis(own: Int, u: [Int]) {
  require 0 <= own < u.size
  claim inner(axis(own, u.size), u) == u[own], inner(u, axis(own, u.size)) == u[own]
}

pub spec fn ones(size: Int) -> [Int] {
  opaque

  claim result.size == max(size, 0), every entry in result { entry == 1 }

  range_list(0, max(size, 0)).map(_ => 1)
}

pub proof fn inner_of_ones(f: [Int], u: [Int]) {
  require f.size == u.size, every entry in f { entry == 1 }
  claim inner(f, u) == u.sum()

  last = f.size - 1
  if last >= 0 { inner_of_ones(f[..last], u[..last]) }
}

pub proof fn sum_of_mix(a: Int, u: [Int], b: Int, v: [Int]) {
  require u.size == v.size
  claim mix(a, u, b, v).sum() == a * u.sum() + b * v.sum()
}

pub proof fn multiple_by(u: [Int], factor: Int, v: [Int]) {
  require factor > 0, u.size == v.size, every at in 0..u.size { u[at] == factor * v[at] }
  claim is_multiple(u, v)

  unfold is_multiple(u, v)
  witness = Scalar { value: factor }
  prove u == scaled(witness.value, v)
}

pub proof fn multiple_keeps_side(u: [Int], v: [Int], f: [Int]) {
  require is_multiple(u, v), f.size == u.size
  claim inner(f, u).sign() == inner(f, v).sign()

  prove every factor: Scalar {
    if factor.value > 0 and u == scaled(factor.value, v) {
      inner(f, u).sign() == inner(f, v).sign()
    }
  } by {
    inner_of_mix(f, factor.value, v, 0, v)
  }
}

pub proof fn multiple_keeps_signs(u: [Int], v: [Int]) {
  require is_multiple(u, v)
  claim u.sum().sign() == v.sum().sign() by {
    multiple_keeps_side(u, v, ones(u.size))
    inner_of_ones(ones(u.size), u)
  }

  claim every at in 0..u.size { u[at].sign() == v[at].sign() } by {
    multiple_keeps_side(u, v, axis(at, u.size))
    inner_of_axis(at, v)
  }
}

pub proof fn weighting_or_nothing(u: [Int], f: [Int]) {
  require every at in 0..u.size { u[at] >= 0 }
  claim u.sum() > 0 or inner(f, u) == 0

  if 0 < u.size == f.size { weighting_or_nothing(u[..u.size - 1], f[..u.size - 1]) }
}

// If a/b <= c/d <= e/f, then a/b <= e/f.
pub proof fn ratios_in_order(a: Int, b: Int, c: Int, d: Int, e: Int, f: Int) {
  claim if b > 0 and d > 0 and f > 0 and a * d <= c * b and c * f <= e * d { a * f <= e * b }
}
