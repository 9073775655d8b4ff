// Solves a linear program exactly, by the dual simplex method.
//
// A vector stands for the unknowns `vector[1..] / vector[0]`, or for a direction if `vector[0]` is
// 0. A condition holds if its dot product with the vector is at least 0, so its first number is a
// constant term.

import ./geometry/number { Number, combine, dot, reduce, unit, values }
import ./geometry/vector { Vector, inner, is_multiple, mix }

part proofs/simplex

// A direction that leaves one condition's boundary, and stays on those of the other rays.
type Ray { condition: Int, direction: List<Number> }

// `x` stands for `count` unknowns that are at least 0 and meet the conditions.
pub spec fn meets(x: [Int], count: Int, conditions: [List<Number>]) -> Bool {
  x.size == count + 1 > 0
    and x[0] > 0
    and (every at in 0..x.size { x[at] >= 0 })
    and every condition in conditions { inner(values(condition), x) >= 0 }
}

// What the unknowns cost, times `x[0]`.
pub spec fn cost_of(x: [Int], costs: [Number]) -> Int { inner([0] + values(costs), x) }

pub spec fn is_cheapest(answer: [Int], costs: [Number], conditions: [List<Number>]) -> Bool {
  answer.size > 0 and every x: Vector {
    if meets(x.entries, costs.size, conditions) {
      cost_of(answer, costs) * x.entries[0] <= cost_of(x.entries, costs) * answer[0]
    }
  }
}

// Returns the cheapest unknowns that are at least 0 and meet the conditions, or none if none do.
// There's a cost for each unknown, and no cost is negative.
//
// It only works on a condition while all the earlier ones are met, so the order of the conditions
// sets the time that it takes, and which of several cheapest answers it gives. Short stand-ins
// (geometry/shortening.stet) rely on that.
pub fn cheapest(costs: [Number], conditions: [List<Number>]) -> List<Number>? {
  require costs.all(cost => cost.sign() >= 0)
  claim if result is some(answer) { meets(values(answer), costs.size, conditions) }
  claim if result is some(answer) { is_cheapest(values(answer), costs, conditions) }
  claim every x: Vector {
    if meets(x.entries, costs.size, conditions) { result is not none }
  }

  // `apex` is the cheapest point of a cone that holds every answer. The first cone only says that
  // no unknown is negative, and each pass swaps one of its conditions for one that `apex` breaks.
  size = costs.size + 1
  floors = List.filled_by(costs.size, at => unit(at + 1, size))
  all = floors + conditions
  var apex = unit(0, size)
  var rays = List.filled_by(costs.size, at => Ray { condition: at, direction: floors[at] })
  proof first_cone_is_sound(apex, rays, costs, conditions)

  // Always taking the first condition that will do is Bland's rule, which stops the loop cycling.
  while all.find_where(condition => dot(condition, apex).sign() < 0) is some(broken) {
    // The cone still holds every answer, and nothing in it is cheaper than its apex.
    invariant is_sound(apex, rays, costs, conditions)

    proof answers_keep_to(floors, conditions, broken)
    chosen = cheapest_ray(rays, all[broken], costs) else {
      proof nothing_mends(apex, rays, all[broken], costs, conditions)
      return none
    }

    spec (old_apex, old_rays) = (apex, rays)
    pivot(edit apex, edit rays, chosen, all[broken])
    rays[chosen].condition = broken
    proof pivot_is_sound(old_apex, old_rays, apex, rays, chosen, all[broken], costs, conditions)
  }

  proof apex_is_the_answer(apex, rays, costs, floors, conditions)
  apex
}

// Slides the apex and the other rays along the chosen one, onto the condition's boundary.
fn pivot(edit apex: List<Number>, edit rays: [Ray], chosen: Int, condition: [Number]) {
  proved require 0 <= chosen < rays.size, rays[chosen].gain(condition) > 0
  claim is_pivoted(old apex, old rays, apex, rays, chosen, condition)

  direction = copy rays[chosen].direction
  gain = dot(condition, direction)
  slide(edit apex, direction, condition, gain)
  for at, edit ray in rays {
    if at != chosen { slide(edit ray.direction, direction, condition, gain) }
  }
}

// Returns the position of the ray that mends the condition at the least cost, if any ray mends it.
fn cheapest_ray(rays: [Ray], condition: [Number], costs: [Number]) -> Int? {
  claim if result is some(found) { is_best_ray(found, rays, rays.size, condition, costs) }
  claim if result is none {
    every at in 0..rays.size { rays[at].gain(condition) <= 0 }
  }

  var chosen: Int? = none, chosen_cost = Number(0), chosen_gain = Number(0)
  for at, ray in rays {
    invariant if chosen is some(best) {
      is_best_ray(best, rays, at, condition, costs)
        and chosen_cost.value() == rays[best].cost(costs)
        and chosen_gain.value() == rays[best].gain(condition)
    } else {
      every done in 0..at { rays[done].gain(condition) <= 0 }
    }

    gain = dot(condition, ray.direction)
    if gain.sign() <= 0 { continue }

    cost = dot(costs, ray.direction[1..])
    proof cost_skips_first(ray.direction, costs)
    if chosen is some(earlier) {
      order = cost.times(chosen_gain).minus(chosen_cost.times(gain)).sign()
      if order > 0 or (order == 0 and ray.condition > rays[earlier].condition) { continue }
    }

    (chosen, chosen_cost, chosen_gain) = (at, cost, gain)
  }

  chosen
}

// Moves a vector along a direction until it's on the condition's boundary. `gain` is how fast the
// direction mends the condition.
fn slide(edit moving: List<Number>, direction: [Number], condition: [Number], gain: Number) {
  proved require gain.value() == inner(values(condition), values(direction)) > 0
  proved require direction.size == condition.size
  claim is_slid(old moving, moving, direction, condition)

  // With many unknowns, most rays are there already.
  height = dot(condition, moving)
  if height.sign() == 0 {
    proof vector.multiple_by(
      mix(gain.value(), values(moving), 0, values(direction)),
      gain.value(),
      values(moving),
    )
    return
  }

  moving = combine(gain, moving, height.negated(), direction)
  reduce(edit moving)
}
