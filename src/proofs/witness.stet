part of witness

spec fn is_at_least(condition: [Number], height: Int, plane: Plane) -> Bool {
  values(condition) == [-height] + plane.vector()
}

spec fn are_conditions(conditions: [List<Number>], limits: [Plane], goals: [Plane]) -> Bool {
  conditions.size == goals.size + limits.size
    and (every at, goal in goals { is_at_least(conditions[at], 1, goal) })
    and every at, limit in limits { is_at_least(conditions[goals.size + at], 0, limit) }
}

spec fn have_size(planes: [Plane], size: Int) -> Bool {
  every plane in planes { plane.factors.size == size }
}

proof fn condition_is_height(condition: [Number], height: Int, plane: Plane, scale: Int, x: [Int]) {
  require is_at_least(condition, height, plane), plane.factors.size == x.size
  claim inner(values(condition), [scale] + x) == inner(plane.vector(), x) - height * scale

  vector.inner_of_joined([-height], plane.vector(), [scale], x)
}

proof fn witnesses_meet(conditions: [List<Number>], limits: [Plane], goals: [Plane], size: Int) {
  require are_conditions(conditions, limits, goals), have_size(limits, size), have_size(goals, size)
  claim every x: Vector {
    if is_witness(x.entries, limits, goals, size) {
      meets(Vector { entries: [1] + x.entries }.entries, size, conditions)
    }
  } by {
    // With a scale of 1, each condition is just a goal's height or a limit's.
    prove every at in 0..conditions.size {
      inner(values(conditions[at]), [1] + x.entries) >= 0
    } by {
      if at < goals.size {
        condition_is_height(conditions[at], 1, goals[at], 1, x.entries)
      } else {
        condition_is_height(conditions[at], 0, limits[at - goals.size], 1, x.entries)
      }
    }
  }
}

proof fn answer_is_witness(
  conditions: [List<Number>],
  limits: [Plane],
  goals: [Plane],
  answer: [Int],
  x: [Int],
) {
  require are_conditions(conditions, limits, goals), goals.size > 0
  require have_size(limits, x.size), have_size(goals, x.size)
  require meets(answer, x.size, conditions), is_multiple(answer[1..], x)
  claim is_witness(x, limits, goals, x.size)

  // Reducing the unknowns to a point keeps them on the same side of each goal, limit and axis.
  prove every at, goal in goals { inner(goal.vector(), x) > 0 } by {
    condition_is_height(conditions[at], 1, goal, answer[0], answer[1..])
    vector.multiple_keeps_side(answer[1..], x, goal.vector())
  }

  prove every at, limit in limits { inner(limit.vector(), x) >= 0 } by {
    condition_is_height(conditions[goals.size + at], 0, limit, answer[0], answer[1..])
    vector.multiple_keeps_side(answer[1..], x, limit.vector())
  }

  vector.multiple_keeps_signs(answer[1..], x)
  vector.weighting_or_nothing(x, goals[0].vector())
}

spec fn are_easier(easier: [Plane], planes: [Plane]) -> Bool {
  easier.size == planes.size and every at, plane in planes { is_easier(easier[at], plane) }
}

proof fn witnesses_clear_easier(
  limits: [Plane],
  goals: [Plane],
  easy_limits: [Plane],
  easy_goals: [Plane],
  size: Int,
) {
  require have_size(limits, size), have_size(goals, size)
  require are_easier(easy_limits, limits), are_easier(easy_goals, goals)
  claim every x: Vector {
    if is_witness(x.entries, limits, goals, size) {
      is_witness(x.entries, easy_limits + limits, easy_goals + goals, size)
    }
  }
}
