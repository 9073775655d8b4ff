part of witness

spec fn is_at_least(condition: [Number], height: Int, plane: Plane) -> Bool {
  values(condition) == [-height] + plane.vector()
}

// Each plane has a condition of its own.
spec fn has_each(conditions: [List<Number>], height: Int, planes: [Plane]) -> Bool {
  every plane in planes {
    any condition in conditions { is_at_least(condition, height, plane) }
  }
}

// The condition is that of one of the planes, or of an easier one.
spec fn stands_for_any(condition: [Number], height: Int, planes: [Plane]) -> Bool {
  condition.size > 0
    and condition[0].value() == -height
    and any plane in planes { is_easier(values(condition)[1..], plane.vector()) }
}

spec fn are_conditions(conditions: [List<Number>], limits: [Plane], goals: [Plane]) -> Bool {
  has_each(conditions, 1, goals)
    and has_each(conditions, 0, limits)
    and every condition in conditions {
      stands_for_any(condition, 1, goals) or stands_for_any(condition, 0, limits)
    }
}

spec fn have_size(planes: [Plane], size: Int) -> Bool {
  every plane in planes { plane.factors.size == size }
}

proof fn condition_is_height(condition: [Int], scale: Int, x: [Int]) {
  require condition.size == x.size + 1
  claim inner(condition, [scale] + x) == inner(condition[1..], x) + condition[0] * scale
}

proof fn witnesses_meet(conditions: [List<Number>], limits: [Plane], goals: [Plane], size: Int) {
  require are_conditions(conditions, limits, goals), have_size(limits, size), have_size(goals, size)
  claim every x: Vector {
    if is_witness(x.entries, limits, goals, size) {
      meets(Vector { entries: [1] + x.entries }.entries, size, conditions)
    }
  } by {
    // With a scale of 1, each condition is just the height above a goal, a limit or a stand-in.
    prove every at in 0..conditions.size {
      inner(values(conditions[at]), [1] + x.entries) >= 0
    } by {
      condition_is_height(values(conditions[at]), 1, x.entries)
    }
  }
}

proof fn answer_is_witness(
  conditions: [List<Number>],
  limits: [Plane],
  goals: [Plane],
  answer: [Int],
  x: [Int],
) {
  require are_conditions(conditions, limits, goals), goals.size > 0
  require have_size(limits, x.size), have_size(goals, x.size)
  require meets(answer, x.size, conditions), is_multiple(answer[1..], x)
  claim is_witness(x, limits, goals, x.size)

  // Reducing the unknowns to a point keeps them on the same side of each goal, limit and axis.
  prove every goal in goals { inner(goal.vector(), x) > 0 } by {
    condition_is_height([-1] + goal.vector(), answer[0], answer[1..])
    vector.multiple_keeps_side(answer[1..], x, goal.vector())
  }

  prove every limit in limits { inner(limit.vector(), x) >= 0 } by {
    condition_is_height([0] + limit.vector(), answer[0], answer[1..])
    vector.multiple_keeps_side(answer[1..], x, limit.vector())
  }

  vector.multiple_keeps_signs(answer[1..], x)
  vector.weighting_or_nothing(x, goals[0].vector())
}

proof fn reaching_is_witness(limits: [Plane], goals: [Plane], all_above: Plane) {
  spec size = all_above.factors.size

  require every factor in all_above.vector() { factor == 1 }

  claim every x: Vector {
    if is_within(x.entries, limits, size) and clears(x.entries, goals) {
      is_witness(x.entries, goals + limits, [all_above], size)
    }
  }
}
