test "a long plane moves behind the stand-ins, and a short one is listed once" {
  (huge, one) = (Number(1 << 62).times(Number(1 << 62)), Number(1))
  (long, short) = (Plane([huge, one.negated()]), Plane([one, one.negated()]))
  all = with_stand_ins([long, short], plane => plane)
  expect all.map(is_long) == [false, false, true]
  expect all[1].factors == short.factors and all[2].factors == long.factors
  expect with_stand_ins([short, short], plane => plane).size == 2
}
