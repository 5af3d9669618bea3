// Putting held beams down among resting ones.
part proofs/landing

import ./figure { Figure, has_same_frame, preserves_at }
import ./grid { Axis, Point, Strut }
import ./meeting { has_choice, joins_a_crossing, must_join, must_join_a_crossing, order_at, suits }
import ./stack { Stack }

// If several of these apply, the first is the one that's given.
pub type Refusal = off_the_sheet | joins_a_crossing | changes_a_choice

// Whether a figure still has all of one side's beams, joints, crossings and choices. Nothing has
// come in front of a beam that was chosen to be there.
pub spec fn keeps(side: Figure, landed: Figure) -> Bool {
  (every strut in side.struts { landed.struts.has(strut) })
    and every point: Point { keeps_at(side, landed, point) }
}

spec fn keeps_at(side: Figure, landed: Figure, point: Point) -> Bool {
  is_chosen = has_choice(side, point)
  (if is_chosen { landed.stack(point).is_chosen }) and every one: Axis {
    every other: Axis {
      (if side.joins(point, one, other) { landed.joins(point, one, other) })
        and (if side.covers(point, one, other) { not landed.joins(point, one, other) })
        and (if is_chosen and side.covers(point, one, other) { landed.covers(point, one, other) })
        and (if is_chosen and side.is_in_front(point, one) { landed.is_in_front(point, one) })
    }
  }
}

// Whether a figure has only the two sides' beams and choices, and just the joints that it must.
pub spec fn adds_nothing(resting: Figure, held: Figure, landed: Figure) -> Bool {
  (every strut in landed.struts { resting.struts.has(strut) or held.struts.has(strut) })
    and every point: Point { adds_nothing_at(resting, held, landed, point) }
}

spec fn adds_nothing_at(resting: Figure, held: Figure, landed: Figure, point: Point) -> Bool {
  landed.stack(point).is_chosen == (has_choice(resting, point) or has_choice(held, point))
    and every one: Axis {
      every other: Axis {
        landed.joins(point, one, other) == must_join(resting, held, point, one, other)
      }
    }
}

pub spec fn has_same_order(side: Figure, landed: Figure, point: Point) -> Bool {
  every front: Axis {
    every back: Axis {
      landed.covers(point, front, back) == side.covers(point, front, back)
    }
  }
}

pub spec fn are_clear(resting: Figure, held: Figure) -> Bool {
  every point: Point { not (resting.touches(point) and held.touches(point)) }
}

pub fn land(resting: Figure, held: Figure) -> Figure fails Refusal {
  spec would_join = any point: Point { must_join_a_crossing(resting, held, point) }
  spec has_an_order = every point: Point {
    any order: Stack { suits(order, resting, held, point) }
  }

  claim succeeds == (not would_join and has_an_order)
  claim (fails Refusal.joins_a_crossing) == would_join
  claim never (fails Refusal.off_the_sheet)
  claim if succeeds { keeps(resting, result) and keeps(held, result) }
  claim if succeeds { adds_nothing(resting, held, result) }
  claim if succeeds and not are_clear(resting, held) { result.shows_true_depths() }
  claim if succeeds and are_clear(resting, held) {
    every point: Point {
      has_same_order(if held.touches(point) { held } else { resting }, result, point)
    }
  }

  points = held.points()
  if points.any(point => resting.touches(point) and joins_a_crossing(resting, held, point)) {
    fail Refusal.joins_a_crossing
  }

  prove every point: Point { not must_join_a_crossing(resting, held, point) }
  var landed = overlaid(resting, held, points) else fail Refusal.changes_a_choice
  spec unsettled = landed

  // Beams that land clear of the rest change nobody's depth.
  if points.any(point => resting.touches(point)) { landed.settle() }
  prove every point: Point {
    keeps_at(resting, landed, point)
      and keeps_at(held, landed, point)
      and adds_nothing_at(resting, held, landed, point)
      and suits(unsettled.stack(point), resting, held, point)
  } by {
    an_overlay_keeps_both(resting, held, unsettled, landed, point)
  }

  landed
}

// Returns none if a chosen crossing would have to change.
fn overlaid(resting: Figure, held: Figure, points: Set<Point>) -> Figure? {
  proved require every point: Point {
    points.has(point) == held.touches(point) and not must_join_a_crossing(resting, held, point)
  }

  claim if result is some(both) {
    is_overlay(resting, held, both)
  } else {
    any point: Point {
      every order: Stack { not suits(order, resting, held, point) }
    }
  }

  var stacks = resting.stacks
  for point in points {
    invariant every at: Point {
      if points.has(at) and not _rest.has(at) {
        is_right_at(stacks.get(at) else Stack {}, resting, held, at)
      } else {
        stacks.get(at) == resting.stacks.get(at)
      }
    }

    order = if resting.touches(point) {
      try order_at(resting, held, point)
    } else {
      held.stack(point)
    }

    proof an_order_is_right(order, resting, held, point)
    stacks[point] = order
  }

  var both = Figure.from_parts(resting.struts.union(held.struts), stacks)
    else panic("two figures on the sheet made one that's off it")
  spec untidy = both
  both.forget_spare_stacks()
  prove every point: Point { is_overlay_at(resting, held, both, point) } by {
    tidying_makes_an_overlay(resting, held, untidy, both, point)
  }

  both
}
