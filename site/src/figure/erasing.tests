import ../fixtures { bar, chosen_cross, cross, middle }
import ../helpers { Scribble, scribbled }
import ../sketch { figure_of, stroke }

test "a beam runs through crossings, and stops at joints" {
  var figure = cross
  figure.draw(stroke(1, 0, "+y1"))
  beam = figure.beam_through(Strut { foot: Point { a: -1 }, axis: :x })
  expect beam.map(strut => strut.foot.a) == [-2, -1, 0]
}

test "erasing a beam forgets the choice at its crossing" {
  var figure = chosen_cross
  figure.erase(figure.beam_through(Strut { foot: middle, axis: :y }))
  expect figure == figure_of([bar])
}

test "erasing one of three beams keeps the order that was chosen for the other two" {
  var figure = cross
  figure.draw(stroke(2, 2, "+z4"))
  figure.flip(middle)
  gone = each(Axis.x, Axis.y, Axis.z)
  figure.erase(figure.beam_through(Strut { foot: middle, axis: gone }))
  expect figure.beams_at(middle) == [Axis.y, :z, :x].filter(axis => axis != gone)
  expect figure.stack(middle).is_chosen
}

test "erasing keeps the other beams, joints and choices" (
  scribbles: List<Scribble>,
  rub: Scribble,
) {
  before = scribbled(scribbles)
  under_rub = figure_of([rub.stroke()]).struts.keys()
  takes_whole_beams = each(false, true)
  asked = if takes_whole_beams {
    under_rub.flat_map(strut => before.beam_through(strut))
  } else {
    under_rub
  }

  var after = copy before
  after.erase(asked)

  expect after.struts == Set.of(before.struts.keys().filter(strut => not asked.has(strut)))
  for (point, _) in ends_of(before) {
    left = after.beams_at(point)
    was = before.stack(point)
    still_cross = left.any(axis => was.level(axis) != was.level(left[0]))
    expect after.stack(point).is_chosen == (was.is_chosen and still_cross)
    if was.is_chosen {
      expect left == before.beams_at(point).filter(axis => left.has(axis))
    }

    for one in left {
      expect left.all(other => after.joins(point, one, other) == before.joins(point, one, other))
    }
  }
}

test "the eraser's beam runs from one joint or end to the next" (scribbles: List<Scribble>) {
  figure = scribbled(scribbles)
  for strut in figure.struts {
    (beam, axis) = (figure.beam_through(strut), strut.axis)
    expect beam.has(strut) and beam.all(part => part.axis == axis and figure.struts.has(part))
    for i in 1..beam.size {
      expect beam[i].foot == beam[i - 1].head() and not stops_at(figure, beam[i].foot, axis)
    }

    expect stops_at(figure, beam[0].foot, axis)
      and stops_at(figure, beam[beam.size - 1].head(), axis)
  }
}

fn stops_at(figure: Figure, point: Point, axis: Axis) -> Bool {
  figure.has_arm(point, axis.uphill()) != figure.has_arm(point, axis.downhill())
    or Axis.all.any(other => figure.joins(point, axis, other))
}
