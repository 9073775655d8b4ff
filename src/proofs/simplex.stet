part of simplex

spec fn Ray.gain(self, condition: [Number]) -> Int { inner(values(condition), values(@direction)) }
spec fn Ray.cost(self, costs: [Number]) -> Int { cost_of(values(@direction), costs) }

pub proof fn cost_skips_first(x: [Number], costs: [Number]) {
  require x.size == costs.size + 1
  claim cost_of(values(x), costs) == inner(values(costs), values(x[1..]))

  vector.inner_of_joined([0], values(costs), [x[0].value()], values(x[1..]))
}

// Of the first `count` rays, this one mends the condition at the least cost.
spec fn is_best_ray(
  best: Int,
  rays: [Ray],
  count: Int,
  condition: [Number],
  costs: [Number],
) -> Bool {
  0 <= best < count <= rays.size and rays[best].gain(condition) > 0 and every at in 0..count {
    rays[at].gain(condition) <= 0 or is_as_cheap(rays[best], rays[at], condition, costs)
  }
}

spec fn is_as_cheap(ray: Ray, other: Ray, condition: [Number], costs: [Number]) -> Bool {
  ray.cost(costs) * other.gain(condition) <= other.cost(costs) * ray.gain(condition)
}

// The cone holds every answer, and nothing in it is cheaper than its apex.
spec fn is_sound(apex: [Number], rays: [Ray], costs: [Number], conditions: [List<Number>]) -> Bool {
  opaque

  apex.size == costs.size + 1
    and values(apex)[0] > 0
    and (every at in 0..rays.size { rays[at].is_uphill(costs) })
    and every plane: Vector {
      every x: Vector {
        if meets(x.entries, costs.size, conditions) and is_above(apex, rays, plane.entries) {
          inner(plane.entries, x.entries) >= 0
        }
      }
    }
}

spec fn Ray.is_uphill(self, costs: [Number]) -> Bool {
  @direction.size == costs.size + 1 and values(@direction)[0] == 0 and @cost(costs) >= 0
}

// The whole cone is on or above the plane.
spec fn is_above(apex: [Number], rays: [Ray], plane: [Int]) -> Bool {
  plane.size == apex.size
    and inner(plane, values(apex)) >= 0
    and every at in 0..rays.size { inner(plane, values(rays[at].direction)) >= 0 }
}

proof fn first_cone_is_sound(
  apex: [Number],
  rays: [Ray],
  costs: [Number],
  conditions: [List<Number>],
) {
  spec size = costs.size + 1

  require values(apex) == vector.axis(0, size), rays.size == costs.size
  require every at in 0..rays.size {
    values(rays[at].direction) == vector.axis(at + 1, size) and costs[at].value() >= 0
  }

  claim is_sound(apex, rays, costs, conditions)

  prove every at in 0..rays.size { rays[at].is_uphill(costs) }

  prove every plane: Vector {
    every x: Vector {
      if meets(x.entries, costs.size, conditions) and is_above(apex, rays, plane.entries) {
        inner(plane.entries, x.entries) >= 0
      }
    }
  } by {
    prove every at in 0..size { plane.entries[at] >= 0 } by {
      vector.inner_of_axis(at, plane.entries)
    }
  }
}

spec fn is_slid(
  before: [Number],
  after: [Number],
  direction: [Number],
  condition: [Number],
) -> Bool {
  (wall, start, step) = (values(condition), values(before), values(direction))
  condition.size == before.size == direction.size
    and is_multiple(mix(inner(wall, step), start, -inner(wall, start), step), values(after))
}

spec fn is_pivoted(
  old_apex: [Number],
  old_rays: [Ray],
  apex: [Number],
  rays: [Ray],
  chosen: Int,
  condition: [Number],
) -> Bool {
  0 <= chosen < old_rays.size == rays.size
    and is_slid(old_apex, apex, old_rays[chosen].direction, condition)
    and rays[chosen].direction == old_rays[chosen].direction
    and every at in 0..rays.size {
      at == chosen
        or is_slid(
          old_rays[at].direction,
          rays[at].direction,
          old_rays[chosen].direction,
          condition,
        )
    }
}

// The plane, tilted toward the condition until it's level with the ray.
spec fn tilted(plane: [Int], ray: Ray, condition: [Number]) -> [Int] {
  mix(ray.gain(condition), plane, -inner(plane, values(ray.direction)), values(condition))
}

// Sliding a vector has the same effect on its side as tilting the plane does.
proof fn side_after_slide(
  before: [Number],
  after: [Number],
  ray: Ray,
  condition: [Number],
  plane: [Int],
) {
  spec height = inner(tilted(plane, ray, condition), values(before))

  require is_slid(before, after, ray.direction, condition), plane.size == before.size

  claim inner(plane, values(after)).sign() == height.sign()
  claim height
    == ray.gain(condition) * inner(plane, values(before))
      - inner(plane, values(ray.direction)) * inner(values(condition), values(before))

  (wall, start, step) = (values(condition), values(before), values(ray.direction))
  vector.mix_of_inners(inner(wall, step), plane, -inner(plane, step), wall, start)
  vector.inner_of_mix(plane, inner(wall, step), start, -inner(wall, start), step)
  vector.multiple_keeps_side(
    mix(inner(wall, step), start, -inner(wall, start), step),
    values(after),
    plane,
  )
}

proof fn slide_keeps_kind(before: [Number], after: [Number], ray: Ray, condition: [Number]) {
  require is_slid(before, after, ray.direction, condition), before.size > 0
  require ray.gain(condition) > 0, values(ray.direction)[0] == 0
  claim after.size == before.size and values(after)[0].sign() == values(before)[0].sign()

  (wall, start, step) = (values(condition), values(before), values(ray.direction))
  vector.multiple_keeps_signs(
    mix(inner(wall, step), start, -inner(wall, start), step),
    values(after),
  )
}

proof fn pivot_is_sound(
  old_apex: [Number],
  old_rays: [Ray],
  apex: [Number],
  rays: [Ray],
  chosen: Int,
  condition: [Number],
  costs: [Number],
  conditions: [List<Number>],
) {
  require is_sound(old_apex, old_rays, costs, conditions)
  require is_best_ray(chosen, old_rays, old_rays.size, condition, costs)
  require is_pivoted(old_apex, old_rays, apex, rays, chosen, condition)
  require is_implied(condition, costs.size, conditions)
  claim is_sound(apex, rays, costs, conditions)

  ray = old_rays[chosen]
  unfold is_sound(old_apex, old_rays, costs, conditions)
  slide_keeps_kind(old_apex, apex, ray, condition)
  prove every at in 0..rays.size { rays[at].is_uphill(costs) } by {
    if at != chosen {
      slide_keeps_kind(old_rays[at].direction, rays[at].direction, ray, condition)
      side_after_slide(
        old_rays[at].direction,
        rays[at].direction,
        ray,
        condition,
        [0] + values(costs),
      )
      prove is_as_cheap(ray, old_rays[at], condition, costs)
    }
  }

  prove every plane: Vector {
    every x: Vector {
      if meets(x.entries, costs.size, conditions) and is_above(apex, rays, plane.entries) {
        inner(plane.entries, x.entries) >= 0
      }
    }
  } by {
    old_cone_is_above(old_apex, old_rays, apex, rays, chosen, condition, plane.entries)
    tilt_is_undone(plane.entries, ray, condition, x.entries)
  }
}

proof fn tilt_is_undone(plane: [Int], ray: Ray, condition: [Number], x: [Int]) {
  require plane.size == condition.size == x.size, ray.gain(condition) > 0
  require inner(plane, values(ray.direction)) >= 0, inner(values(condition), x) >= 0
  require inner(tilted(plane, ray, condition), x) >= 0
  claim inner(plane, x) >= 0

  vector.mix_of_inners(
    ray.gain(condition),
    plane,
    -inner(plane, values(ray.direction)),
    values(condition),
    x,
  )
}

proof fn old_cone_is_above(
  old_apex: [Number],
  old_rays: [Ray],
  apex: [Number],
  rays: [Ray],
  chosen: Int,
  condition: [Number],
  plane: [Int],
) {
  require is_pivoted(old_apex, old_rays, apex, rays, chosen, condition), is_above(apex, rays, plane)
  claim is_above(old_apex, old_rays, tilted(plane, old_rays[chosen], condition))

  ray = old_rays[chosen]
  step = values(ray.direction)
  side_after_slide(old_apex, apex, ray, condition, plane)
  vector.mix_of_inners(ray.gain(condition), plane, -inner(plane, step), values(condition), step)
  prove every at in 0..rays.size {
    inner(tilted(plane, ray, condition), values(old_rays[at].direction)) >= 0
  } by {
    if at != chosen {
      side_after_slide(old_rays[at].direction, rays[at].direction, ray, condition, plane)
    }
  }
}

spec fn is_implied(condition: [Number], count: Int, conditions: [List<Number>]) -> Bool {
  every x: Vector {
    if meets(x.entries, count, conditions) { inner(values(condition), x.entries) >= 0 }
  }
}

spec fn are_floors(floors: [List<Number>]) -> Bool {
  every at in 0..floors.size { values(floors[at]) == vector.axis(at + 1, floors.size + 1) }
}

proof fn answers_keep_to(floors: [List<Number>], conditions: [List<Number>], at: Int) {
  require are_floors(floors), 0 <= at < floors.size + conditions.size
  claim is_implied((floors + conditions)[at], floors.size, conditions)
}

// If the apex breaks a condition and no ray mends it, the whole cone breaks it.
proof fn nothing_mends(
  apex: [Number],
  rays: [Ray],
  condition: [Number],
  costs: [Number],
  conditions: [List<Number>],
) {
  require is_sound(apex, rays, costs, conditions), is_implied(condition, costs.size, conditions)
  require inner(values(condition), values(apex)) < 0
  require every at in 0..rays.size { rays[at].gain(condition) <= 0 }
  claim every x: Vector { not meets(x.entries, costs.size, conditions) }

  (wall, tip) = (values(condition), values(apex))
  plane = Vector { entries: parallel_through(wall, tip) }
  height_under_parallel(wall, tip, tip)
  prove every at in 0..rays.size { inner(plane.entries, values(rays[at].direction)) >= 0 }

  prove every x: Vector { not meets(x.entries, costs.size, conditions) } by {
    if meets(x.entries, costs.size, conditions) { height_under_parallel(wall, tip, x.entries) }
  }
}

// The wall, moved until it goes through `tip`, and turned over.
spec fn parallel_through(wall: [Int], tip: [Int]) -> [Int] {
  mix(-(tip.first() else 0), wall, inner(wall, tip), vector.axis(0, tip.size))
}

proof fn height_under_parallel(wall: [Int], tip: [Int], x: [Int]) {
  require wall.size == tip.size == x.size, x.size > 0
  claim inner(parallel_through(wall, tip), x) == inner(wall, tip) * x[0] - tip[0] * inner(wall, x)

  vector.mix_of_inners(-tip[0], wall, inner(wall, tip), vector.axis(0, x.size), x)
  vector.inner_of_axis(0, x)
}

proof fn apex_is_the_answer(
  apex: [Number],
  rays: [Ray],
  costs: [Number],
  floors: [List<Number>],
  conditions: [List<Number>],
) {
  spec answer = values(apex)

  require is_sound(apex, rays, costs, conditions), are_floors(floors), floors.size == costs.size
  require every condition in floors + conditions { inner(values(condition), answer) >= 0 }

  claim meets(answer, costs.size, conditions), is_cheapest(answer, costs, conditions)

  unfold is_sound(apex, rays, costs, conditions)
  prove every at in 1..answer.size { answer[at] >= 0 } by { vector.inner_of_axis(at, answer) }

  prove every x: Vector {
    if meets(x.entries, costs.size, conditions) {
      cost_of(answer, costs) * x.entries[0] <= cost_of(x.entries, costs) * answer[0]
    }
  } by {
    height_over_level(answer, costs, answer)
    prove every at in 0..rays.size {
      inner(level_with(answer, costs), values(rays[at].direction)) >= 0
    }
  }
}

// The plane of all that costs as much as `answer` does.
spec fn level_with(answer: [Int], costs: [Number]) -> [Int] {
  mix(
    answer.first() else 0,
    [0] + values(costs),
    -cost_of(answer, costs),
    vector.axis(0, answer.size),
  )
}

proof fn height_over_level(answer: [Int], costs: [Number], x: [Int]) {
  require answer.size == x.size == costs.size + 1
  claim inner(level_with(answer, costs), x)
    == answer[0] * cost_of(x, costs) - cost_of(answer, costs) * x[0]

  vector.mix_of_inners(
    answer[0],
    [0] + values(costs),
    -cost_of(answer, costs),
    vector.axis(0, x.size),
    x,
  )
  vector.inner_of_axis(0, x)
}
