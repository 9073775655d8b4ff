// Solves a linear program exactly, by the dual simplex method.
//
// A vector stands for the unknowns `vector[1..] / vector[0]`, or for a direction if `vector[0]` is
// 0. A condition holds if its dot product with the vector is at least 0, so its first number is a
// constant term.

import ./geometry/number { Number, combine, dot, reduce }

// A direction that leaves one condition's boundary, and stays on those of the other rays.
type Ray { condition: Int, direction: List<Number> }

// Returns the cheapest unknowns that are at least 0 and meet the conditions, or none if none do.
// There's a cost for each unknown, and no cost is negative.
pub fn cheapest(costs: [Number], conditions: [List<Number>]) -> List<Number>? {
  require costs.all(cost => cost.sign() >= 0)

  // `apex` is the cheapest point of a cone that holds every answer. The first cone only says that
  // no unknown is negative, and each pass swaps one of its conditions for one that `apex` breaks.
  size = costs.size + 1
  floors = List.filled_by(costs.size, at => unit(at + 1, size))
  all = floors + conditions
  var apex = unit(0, size)
  var rays = List.filled_by(costs.size, at => Ray { condition: at, direction: floors[at] })

  // Always taking the first condition that will do is Bland's rule, which stops the loop cycling.
  while all.find_where(condition => dot(condition, apex).sign() < 0) is some(broken) {
    chosen = try cheapest_ray(rays, all[broken], costs)
    direction = copy rays[chosen].direction
    slide(edit apex, direction, all[broken])
    for at, edit ray in rays {
      if at == chosen {
        ray.condition = broken
      } else {
        slide(edit ray.direction, direction, all[broken])
      }
    }
  }

  apex
}

fn unit(own: Int, size: Size) -> List<Number> { List.filled_by(size, at => Number(Int(at == own))) }

// Returns the position of the ray that mends the condition at the least cost, if any ray mends it.
fn cheapest_ray(rays: [Ray], condition: [Number], costs: [Number]) -> Int? {
  var chosen: Int? = none, chosen_cost = Number(0), chosen_gain = Number(0)
  for at, ray in rays {
    gain = dot(condition, ray.direction)
    if gain.sign() <= 0 { continue }

    cost = dot(costs, ray.direction[1..])
    if chosen is some(earlier) {
      order = cost.times(chosen_gain).minus(chosen_cost.times(gain)).sign()
      if order > 0 or (order == 0 and ray.condition > rays[earlier].condition) { continue }
    }

    (chosen, chosen_cost, chosen_gain) = (at, cost, gain)
  }

  chosen
}

// Moves a vector along a direction until it's on the condition's boundary.
fn slide(edit vector: List<Number>, direction: [Number], condition: [Number]) {
  vector = combine(dot(condition, direction), vector, dot(condition, vector).negated(), direction)
  reduce(edit vector)
}
