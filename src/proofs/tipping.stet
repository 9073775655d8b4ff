part of tipping

proof fn step_is_close(tip: [Int], beyond: [Int], divisor: Int, past: [Int]) {
  spec stay = (divisor - 1) * beyond.sum()

  require is_weighting(tip), is_weighting(beyond), tip.size == beyond.size, divisor > 0
  require is_multiple(mix(stay, tip, tip.sum(), beyond), past)

  claim is_close(tip, past, divisor)

  mixed = mix(stay, tip, tip.sum(), beyond)
  vector.sum_of_mix(stay, tip, tip.sum(), beyond)
  prove mixed.sum() == divisor * tip.sum() * beyond.sum()
  distance.part_way_moves_less(stay, tip, tip.sum(), beyond)
  distance.all_are_close(tip, beyond)
  prove (tip.sum() * divisor) * weight_moved(tip, beyond)
    <= (tip.sum() * divisor) * (tip.sum() * beyond.sum())
  distance.multiple_is_in_proportion(mixed, past)
  unfold is_in_proportion(tip, tip)
  distance.proportion_keeps_closeness(tip, mixed, tip, past, divisor)
}
