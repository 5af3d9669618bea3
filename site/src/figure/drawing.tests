import ../census { take_census }
import ../fixtures { with_stroke }
import ../helpers { Scribble, Strand, scribbled, woven }
import ../model { is_nearer_in, layers_at, painted_over, pieces_of }
import ../survey { find_cheats }

test "joints and chosen crossings survive any stroke" (first: List<Scribble>, later: Scribble) {
  before = scribbled(first)
  var after = copy before
  after.draw(later.stroke())
  for strut in before.struts {
    (point, axis) = (strut.foot, strut.axis)
    for other in Axis.all {
      if before.joins(point, axis, other) { expect after.joins(point, axis, other) }
      if before.stack(point).is_chosen and before.covers(point, axis, other) {
        expect after.covers(point, axis, other)
      }
    }
  }
}

test "a stroke adds just the beams that it runs along" (first: List<Scribble>, later: Scribble) {
  before = scribbled(first)

  // The second start is close enough to the border for a stroke to leave the sheet and come back.
  drawn = Stroke { ..later.stroke(), start: Point { a: later.a + each(0, 19), b: later.b } }
  points = drawn.points()
  var expected = ends_of(before)
  for i in 1..points.size {
    if points[i - 1].is_on_sheet() and points[i].is_on_sheet() {
      expected.add((points[i - 1], points[i]))
      expected.add((points[i], points[i - 1]))
    }
  }

  var after = copy before
  after.draw(drawn)
  expect ends_of(after) == expected
}

// The model takes the new beams from `lay_along`, and works out their order for itself.
fn expect_fresh_paint(before: Figure, later: Stroke) {
  var laid = copy before
  laid.lay_along(later)
  after = with_stroke(before, later)
  pieces = pieces_of(after)
  expect after.struts == laid.struts
  for point in after.points() {
    expected = painted_over(before, laid, later, point)
    layers = layers_at(after, point)
    cheats = any back in 0..expected.size {
      expected[back + 1..].any(front => is_nearer_in(pieces, point, expected[back][0], front[0]))
    }

    is_chosen = before.stack(point).is_chosen
    expect after.stack(point).is_chosen == is_chosen
    if is_chosen or not cheats {
      expect layers == expected
    } else {
      expect Set.of(layers) == Set.of(expected) and not find_cheats(after).has(point)
    }
  }
}

test "any stroke puts beams in the order that a slow model does" (
  strands: List<Strand>,
  taps: List<Bool>,
  later: List<Scribble>,
) {
  var figure = woven(strands, taps)
  for next in later.first_items(3).map(scribble => scribble.stroke()) {
    expect_fresh_paint(figure, next)
    figure.draw(next)
  }
}

test "going over old strokes changes only the order, just as a slow model does" (
  strands: List<Strand>,
  taps: List<Bool>,
  scribbles: List<Scribble>,
) {
  var figure = woven(strands, taps)
  strokes = scribbles.first_items(3).map(scribble => scribble.stroke())
  for next in strokes { figure.draw(next) }
  loops = take_census(figure).loops
  for again in strokes + strands.first_items(4).map(strand => strand.stroke()) {
    expect_fresh_paint(figure, again)
    figure.draw(again)
  }

  expect take_census(figure).loops == loops
}
