part of hold

proof fn what_is_left_is_whole(figure: Figure, pieces: Set<Strut>, rest: Figure, point: Point) {
  require are_whole_pieces(figure, pieces) and rest.touches(point)
  require every strut: Strut {
    rest.struts.has(strut) == (figure.struts.has(strut) and not pieces.has(strut))
  }

  require keeps_what_is_left(figure, rest, point)
  require if rest.is_crossing(point) { rest.stack(point) == figure.stack(point) }
  claim Pose {}.finds_at(rest, figure, point)
}

proof fn found_pieces_are_whole(part: Figure, figure: Figure) {
  require Pose {}.finds(part, figure)
  claim are_whole_pieces(figure, part.struts)
}

proof fn whole_pieces_combine(figure: Figure, first: Set<Strut>, second: Set<Strut>) {
  require are_whole_pieces(figure, first) and are_whole_pieces(figure, second)
  claim are_whole_pieces(figure, first.union(second))
  claim are_whole_pieces(figure, first.difference(second))
}

proof fn clear_pieces_stay_whole(
  pose: Pose,
  picked: Figure,
  resting: Figure,
  placed: Figure,
  landed: Figure,
) {
  require pose.finds(picked, placed) and are_clear(resting, placed)
  require picked.is_empty() or pose.is_within_reach()
  require keeps(resting, landed) and keeps(placed, landed) and adds_nothing(resting, placed, landed)
  require every point: Point {
    has_same_order(if placed.touches(point) { placed } else { resting }, landed, point)
  }

  claim pose.finds(picked, landed) and Pose {}.finds(resting, landed)

  prove every point: Point {
    if resting.touches(point) { Pose {}.finds_at(resting, landed, point) }
  } by {
    a_lone_side_is_found(resting, placed, landed, point)
  }

  prove every point: Point {
    if picked.touches(point) { pose.finds_at(picked, landed, point) }
  } by {
    prove pose.finds_at(picked, placed, point)
    prove placed.touches(pose.point(point))
    a_lone_side_is_found(placed, resting, landed, pose.point(point))
    found_twice(pose, picked, placed, landed, point)
  }
}

proof fn a_lone_side_is_found(side: Figure, other: Figure, landed: Figure, point: Point) {
  require every strut: Strut {
    landed.struts.has(strut) == (side.struts.has(strut) or other.struts.has(strut))
  }

  require side.touches(point) and not other.touches(point) and has_same_order(side, landed, point)
  require if side.is_crossing(point) {
    landed.stack(point).is_chosen == side.stack(point).is_chosen
  }

  claim Pose {}.finds_at(side, landed, point)
}

proof fn found_twice(pose: Pose, picked: Figure, placed: Figure, landed: Figure, point: Point) {
  require picked.touches(point) and pose.finds_at(picked, placed, point)
  require Pose {}.finds_at(placed, landed, pose.point(point))
  claim pose.finds_at(picked, landed, point)
}

proof fn an_unmoved_figure_looks_the_same(picked: Figure, placed: Figure) {
  require Pose {}.finds(picked, placed)
  require every made in placed.struts {
    any strut in picked.struts { Pose {}.strut(strut) == made }
  }

  claim placed.looks_like(picked)

  prove every strut in picked.struts { placed.struts.has(strut) } by {
    prove picked.has_arm(strut.foot, strut.axis.uphill())
      and Pose {}.finds_at(picked, placed, strut.foot)
  }

  prove placed.struts == picked.struts
  prove every point: Point {
    has_same_order(picked, placed, point)
      and (if placed.is_crossing(point) {
        placed.stack(point).is_chosen == picked.stack(point).is_chosen
      })
  } by {
    prove if picked.touches(point) { Pose {}.finds_at(picked, placed, point) }
  }

  prove has_same_frame(placed, picked)
}
