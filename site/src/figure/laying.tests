import ../census { take_census }
import ../fixtures { bar, chosen_cross, cross, middle, post, with_stroke }
import ../model { layers_at }
import ../sketch { figure_of, stroke }

test "a stroke that passes over a beam crosses in front of it" {
  expect cross.crossings() == [middle]
  expect cross.covers(middle, :y, :x)
}

test "beams join at a corner and at a T, whichever is drawn first" {
  stem = stroke(0, 0, "+y2")
  expect figure_of([bar, stem]).joins(middle, :x, :y)
  expect figure_of([stem, bar]).joins(middle, :x, :y)
  expect figure_of([stroke(-2, 0, "+x2 +y2")]).joins(middle, :x, :y)
}

test "a joint stays joined when its beams are drawn on past it" {
  figure = figure_of([stroke(-2, 0, "+x2 +y2"), bar, post])
  expect figure.joins(middle, :x, :y) and figure.crossings() == []
}

test "a triangle closes on a crossing, when one of its sides runs along the back beam" {
  var figure = cross
  figure.draw(stroke(0, 0, "+x2 +y2 +z2"))
  expect take_census(figure).loops.map(found => found.is_impossible()) == [true]
}

test "a stroke is joined at its own corner, unless both of those beams crossed there already" {
  (arriving, turn, first) = (each(Heading.all), each(-2, -1, 1, 2), each(0..4))
  leaving = arriving.turned(turn)
  sides = [leaving, arriving.opposite(), leaving.opposite(), arriving]

  // It's a diamond with a corner in the middle, and it begins at any of its four corners.
  diamond = Stroke { start: middle.walk(sides)[first], steps: sides[first..] + sides[..first] }
  for (one, other) in [(Axis.x, Axis.y), (:y, :z), (:z, :x)] {
    for flips in 0..3 {
      var figure = figure_of([through_middle(one), through_middle(other)])
      for _ in 0..flips { figure.flip(middle) }
      had_both = figure.has_beam(middle, arriving.axis) and figure.has_beam(middle, leaving.axis)
      figure.draw(diamond)
      expect figure.joins(middle, arriving.axis, leaving.axis) == not had_both
    }
  }
}

test "the part of a stroke that's off the sheet is left out" {
  expect figure_of([stroke(18, 0, "+x5")]) == figure_of([stroke(18, 0, "+x2")])
}

test "a third beam goes behind a crossing that was chosen by hand" {
  var figure = chosen_cross
  figure.draw(stroke(2, 2, "+z4"))
  expect figure.beams_at(middle) == [:z, :y, :x]
}

test "a new beam that joins the back of a crossing stays there" {
  expect layers_at(with_stroke(cut_cross(), through_middle(:z)), middle) == [[:x, :z], [:y]]
}

test "a new beam that ends on a crossing joins the one that was in front before its stroke" {
  // It climbs all the way, so the beams that it joins are then nearer than the one it went over.
  expect layers_at(with_stroke(cross, stroke(-2, 0, "+x5 +y3 +z3")), middle) == [[:x], [:y, :z]]
  impossible = with_stroke(cross, stroke(-2, 0, "+x5 +y3 +x1 +y1 +z4"))
  expect layers_at(impossible, middle) == [[:y, :z], [:x]]
}
