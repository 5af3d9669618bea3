part of landing

spec fn is_union(resting: Figure, held: Figure, both: Figure) -> Bool {
  every strut: Strut {
    both.struts.has(strut) == (resting.struts.has(strut) or held.struts.has(strut))
  }
}

// The order that a point gets, before the stacks that no crossing needs are dropped.
spec fn is_right_at(order: Stack, resting: Figure, held: Figure, point: Point) -> Bool {
  opaque

  if not resting.touches(point) { return order == held.stack(point) }
  suits(order, resting, held, point)
    and order.is_chosen == (has_choice(resting, point) or has_choice(held, point))
}

proof fn an_order_is_right(order: Stack, resting: Figure, held: Figure, point: Point) {
  require if resting.touches(point) {
    suits(order, resting, held, point)
      and order.is_chosen == (has_choice(resting, point) or has_choice(held, point))
  } else {
    order == held.stack(point)
  }

  claim is_right_at(order, resting, held, point)
}

spec fn is_overlay(resting: Figure, held: Figure, both: Figure) -> Bool {
  is_union(resting, held, both) and every point: Point { is_overlay_at(resting, held, both, point) }
}

spec fn is_overlay_at(resting: Figure, held: Figure, both: Figure, point: Point) -> Bool {
  opaque

  suits(both.stack(point), resting, held, point)
    and both.stack(point).is_chosen == (has_choice(resting, point) or has_choice(held, point))
    and (resting.touches(point) or has_same_order(held, both, point))
    and (held.touches(point) or has_same_order(resting, both, point))
}

proof fn tidying_makes_an_overlay(
  resting: Figure,
  held: Figure,
  untidy: Figure,
  both: Figure,
  point: Point,
) {
  require is_union(resting, held, untidy) and both.struts == untidy.struts
  require not must_join_a_crossing(resting, held, point)
  require both.stack(point)
    == if untidy.is_crossing(point) { untidy.stack(point) } else { Stack {} }
  require if held.touches(point) {
    is_right_at(untidy.stack(point), resting, held, point)
  } else {
    untidy.stack(point) == resting.stack(point)
  }

  claim is_overlay_at(resting, held, both, point)

  a_union_has_both_beams(resting, held, untidy, point)
  a_union_has_both_beams(resting, held, both, point)
  prove has_same_order(untidy, both, point)
  if not resting.touches(point) { prove has_same_order(held, untidy, point) }
  if not held.touches(point) { prove has_same_order(resting, untidy, point) }
}

proof fn a_union_has_both_beams(resting: Figure, held: Figure, both: Figure, point: Point) {
  require is_union(resting, held, both)
  claim every axis: Axis {
    both.has_beam(point, axis) == (resting.has_beam(point, axis) or held.has_beam(point, axis))
  }
}

proof fn an_overlay_keeps_both(
  resting: Figure,
  held: Figure,
  unsettled: Figure,
  landed: Figure,
  point: Point,
) {
  require is_union(resting, held, unsettled) and is_overlay_at(resting, held, unsettled, point)
  require preserves_at(unsettled, landed, point) and has_same_frame(unsettled, landed)
  require not must_join_a_crossing(resting, held, point)
  claim keeps_at(resting, landed, point) and keeps_at(held, landed, point)
  claim adds_nothing_at(resting, held, landed, point)
  claim suits(unsettled.stack(point), resting, held, point)

  a_union_has_both_beams(resting, held, unsettled, point)
  a_union_has_both_beams(resting, held, landed, point)
  prove adds_nothing_at(resting, held, unsettled, point)
  prove keeps_at(resting, unsettled, point)
  prove keeps_at(held, unsettled, point)
}
