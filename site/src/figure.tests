import ./census { take_census }
import ./fixtures { bar, chosen_cross, coil, cross, middle, post, with_stroke }
import ./helpers { Scribble, Strand, scribbled, woven }
import ./model { is_nearer_in, layers_at, painted_over, pieces_of }
import ./sketch { figure_of, stroke }
import ./survey { find_cheats }

test "a stroke that passes over a beam crosses in front of it" {
  expect cross.crossings() == [middle]
  expect cross.covers(middle, :y, :x)
}

test "beams join at a corner and at a T, whichever is drawn first" {
  stem = stroke(0, 0, "+y2")
  expect figure_of([bar, stem]).joins(middle, :x, :y)
  expect figure_of([stem, bar]).joins(middle, :x, :y)
  expect figure_of([stroke(-2, 0, "+x2 +y2")]).joins(middle, :x, :y)
}

test "a joint stays joined when its beams are drawn on past it" {
  figure = figure_of([stroke(-2, 0, "+x2 +y2"), bar, post])
  expect figure.joins(middle, :x, :y) and figure.crossings() == []
}

test "a triangle closes on a crossing, when one of its sides runs along the back beam" {
  var figure = cross
  figure.draw(stroke(0, 0, "+x2 +y2 +z2"))
  expect take_census(figure).loops.map(found => found.is_impossible()) == [true]
}

test "a stroke is joined at its own corner, unless both of those beams crossed there already" {
  (arriving, turn, first) = (each(Heading.all), each(-2, -1, 1, 2), each(0..4))
  leaving = arriving.turned(turn)
  sides = [leaving, arriving.opposite(), leaving.opposite(), arriving]

  // It's a diamond with a corner in the middle, and it begins at any of its four corners.
  diamond = Stroke { start: middle.walk(sides)[first], steps: sides[first..] + sides[..first] }
  for (one, other) in [(Axis.x, Axis.y), (:y, :z), (:z, :x)] {
    for flips in 0..3 {
      var figure = figure_of([through_middle(one), through_middle(other)])
      for _ in 0..flips { figure.flip(middle) }
      had_both = figure.has_beam(middle, arriving.axis) and figure.has_beam(middle, leaving.axis)
      figure.draw(diamond)
      expect figure.joins(middle, arriving.axis, leaving.axis) == not had_both
    }
  }
}

fn through_middle(axis: Axis) -> Stroke {
  Stroke { start: middle.step(axis.downhill()), steps: List.filled(2, axis.uphill()) }
}

test "drawing the front beam again, from either end, changes nothing" {
  var figure = cross
  figure.draw(each(post, stroke(0, 2, "-y4")))
  expect figure == cross
}

test "the part of a stroke that's off the sheet is left out" {
  expect figure_of([stroke(18, 0, "+x5")]) == figure_of([stroke(18, 0, "+x2")])
}

test "a flip swaps two beams, and does nothing anywhere else" {
  var figure = cross
  figure.flip(Point { a: 1 })
  expect figure == cross
  figure.flip(middle)
  expect figure.covers(middle, :x, :y)
  figure.flip(middle)
  expect figure.covers(middle, :y, :x)
}

test "each of three beams comes to the front in turn" {
  var figure = cross
  figure.draw(stroke(2, 2, "+z4"))
  expect figure.beams_at(middle) == [:x, :y, :z]
  figure.flip(middle)
  expect figure.beams_at(middle) == [:y, :z, :x]
  figure.flip(middle)
  expect figure.beams_at(middle) == [:z, :x, :y]
}

test "a third beam goes behind a crossing that was chosen by hand" {
  var figure = chosen_cross
  figure.draw(stroke(2, 2, "+z4"))
  expect figure.beams_at(middle) == [:z, :y, :x]
}

test "a beam runs through crossings, and stops at joints" {
  var figure = cross
  figure.draw(stroke(1, 0, "+y1"))
  beam = figure.beam_through(Strut { foot: Point { a: -1 }, axis: :x })
  expect beam.map(strut => strut.foot.a) == [-2, -1, 0]
}

test "erasing a beam forgets the choice at its crossing" {
  var figure = chosen_cross
  figure.erase(figure.beam_through(Strut { foot: middle, axis: :y }))
  expect figure == figure_of([bar])
}

test "erasing one of three beams keeps the order that was chosen for the other two" {
  var figure = cross
  figure.draw(stroke(2, 2, "+z4"))
  figure.flip(middle)
  gone = each(Axis.x, Axis.y, Axis.z)
  figure.erase(figure.beam_through(Strut { foot: middle, axis: gone }))
  expect figure.beams_at(middle) == [Axis.y, :z, :x].filter(axis => axis != gone)
  expect figure.stack(middle).is_chosen
}

test "joints and chosen crossings survive any stroke" (first: List<Scribble>, later: Scribble) {
  before = scribbled(first)
  var after = copy before
  after.draw(later.stroke())
  for strut in before.struts {
    (point, axis) = (strut.foot, strut.axis)
    for other in Axis.all {
      if before.joins(point, axis, other) { expect after.joins(point, axis, other) }
      if before.stack(point).is_chosen and before.covers(point, axis, other) {
        expect after.covers(point, axis, other)
      }
    }
  }
}

test "a stroke adds just the beams that it runs along" (first: List<Scribble>, later: Scribble) {
  before = scribbled(first)

  // The second start is close enough to the border for a stroke to leave the sheet and come back.
  drawn = Stroke { ..later.stroke(), start: Point { a: later.a + each(0, 19), b: later.b } }
  points = drawn.points()
  var expected = ends_of(before)
  for i in 1..points.size {
    if points[i - 1].is_on_sheet() and points[i].is_on_sheet() {
      expected.add((points[i - 1], points[i]))
      expected.add((points[i], points[i - 1]))
    }
  }

  var after = copy before
  after.draw(drawn)
  expect ends_of(after) == expected
}

// The two ends of each strut, in both orders.
fn ends_of(figure: Figure) -> Set<(Point, Point)> {
  Set.of(figure.struts.keys()
    .flat_map(strut => [(strut.foot, strut.head()), (strut.head(), strut.foot)]))
}

test "erasing keeps the other beams, joints and choices" (
  scribbles: List<Scribble>,
  rub: Scribble,
) {
  before = scribbled(scribbles)
  under_rub = figure_of([rub.stroke()]).struts.keys()
  takes_whole_beams = each(false, true)
  asked = if takes_whole_beams {
    under_rub.flat_map(strut => before.beam_through(strut))
  } else {
    under_rub
  }

  var after = copy before
  after.erase(asked)

  expect after.struts == Set.of(before.struts.keys().filter(strut => not asked.has(strut)))
  for (point, _) in ends_of(before) {
    left = after.beams_at(point)
    was = before.stack(point)
    still_cross = left.any(axis => was.level(axis) != was.level(left[0]))
    expect after.stack(point).is_chosen == (was.is_chosen and still_cross)
    if was.is_chosen {
      expect left == before.beams_at(point).filter(axis => left.has(axis))
    }

    for one in left {
      expect left.all(other => after.joins(point, one, other) == before.joins(point, one, other))
    }
  }
}

test "the eraser's beam runs from one joint or end to the next" (scribbles: List<Scribble>) {
  figure = scribbled(scribbles)
  for strut in figure.struts {
    (beam, axis) = (figure.beam_through(strut), strut.axis)
    expect beam.has(strut) and beam.all(part => part.axis == axis and figure.struts.has(part))
    for i in 1..beam.size {
      expect beam[i].foot == beam[i - 1].head() and not stops_at(figure, beam[i].foot, axis)
    }

    expect stops_at(figure, beam[0].foot, axis)
      and stops_at(figure, beam[beam.size - 1].head(), axis)
  }
}

fn stops_at(figure: Figure, point: Point, axis: Axis) -> Bool {
  figure.has_arm(point, axis.uphill()) != figure.has_arm(point, axis.downhill())
    or Axis.all.any(other => figure.joins(point, axis, other))
}

test "joining a crossing closes its loop, and parting it again puts the nearer beam in front" {
  var figure = cross
  figure.draw(stroke(-2, 0, "+x2 +y2 +z2"))
  figure.flip(middle)
  expect figure.covers(middle, :y, :x) and find_cheats(figure).size == 1
  expect figure.join_or_part(middle) and not figure.stack(middle).is_chosen
  expect take_census(figure).loops.map(found => (found.is_impossible(), found.steps.size))
    == [(true, 6)]
  expect figure.join_or_part(middle) and take_census(figure).loops == []
  expect figure.covers(middle, :x, :y) and not figure.stack(middle).is_chosen
}

test "three beams are all joined at once, and part with z over y over x" {
  var figure = figure_of([Axis.z, :x, :y].map(through_middle))
  figure.flip(middle)
  expect figure.join_or_part(middle)
  expect figure.joins(middle, :x, :y) and figure.joins(middle, :y, :z)
  expect figure.join_or_part(middle) and figure.crossings() == [middle]
  expect figure.covers(middle, :z, :y) and figure.covers(middle, :y, :x)
}

test "a corner, a T, a lone beam and bare paper can't be parted" {
  before = figure_of([stroke(-2, 0, "+x4 +y2"), stroke(0, 0, "+y2")])
  var figure = copy before
  expect not figure.join_or_part(Point { a: each(2, 0, 1, -2, 5) }) and figure == before
}

test "joining or parting changes no other joint or choice" (scribbles: List<Scribble>) {
  before = scribbled(scribbles)
  for tapped in before.points().filter(point => before.is_junction(point)) {
    var after = copy before
    is_straight = Heading.all.all(arm => {
      before.has_arm(tapped, arm) == before.has_arm(tapped, arm.opposite())
    })

    expect after.join_or_part(tapped) == (before.is_crossing(tapped) or is_straight)
    expect after.struts == before.struts
    expect after.is_crossing(tapped) == (is_straight and not before.is_crossing(tapped))
    expect find_cheats(after).all(point => after.stack(point).is_chosen)
    for point in before.points() {
      if point == tapped { continue }
      if before.stack(point).is_chosen { expect after.stack(point) == before.stack(point) }
      for (one, other) in [(Axis.x, Axis.y), (:y, :z), (:z, :x)] {
        expect after.joins(point, one, other) == before.joins(point, one, other)
      }
    }
  }
}

test "drawing the back beam again, from either end, brings it forward and doesn't choose it" {
  figure = with_stroke(cross, each(bar, stroke(2, 0, "-x4")))
  expect figure.struts == cross.struts
  expect figure.covers(middle, :x, :y) and not figure.stack(middle).is_chosen
}

test "drawing over a beam leaves a chosen crossing alone" {
  var figure = with_stroke(cross, stroke(2, 2, "+z4"))
  figure.flip(middle)
  expect with_stroke(figure, through_middle(each(Axis.x, Axis.y, Axis.z))) == figure
}

test "a beam that's drawn over stays behind a nearer one, and still overtakes a stray one" {
  expect with_stroke(figure_of([coil]), through_middle(:y)).covers(middle, :x, :y)
  figure = figure_of([bar, stroke(0, 2, "-y4"), stroke(-2, 0, "-z2")])
  crossed = with_stroke(figure, through_middle(:z))
  expect crossed.beams_at(middle) == [:y, :x, :z]
  expect with_stroke(crossed, through_middle(:y)).beams_at(middle) == [:z, :y, :x]
}

test "a stroke that makes its piece impossible can bring the further beam forward" {
  figure = with_stroke(figure_of([coil]), stroke(0, 1, "-y3 +x1 +y1 +z1"))
  expect figure.covers(middle, :y, :x)
}

test "a closed stroke that meets its start at a crossing brings nothing forward there" {
  figure = with_stroke(cross, stroke(0, 0, "+x2 +y3 -x4 -y3 +x2"))
  expect figure.covers(middle, :y, :x)
}

test "a stroke that leaves the sheet at a crossing brings nothing forward there" {
  var figure = figure_of([stroke(20, 2, "+y4"), stroke(18, 4, "+x2")])
  edge = Point { a: 20, b: 4 }
  figure.stacks[edge] = Stack { y: 1 }
  expect with_stroke(figure, each(stroke(18, 4, "+x4"), stroke(22, 4, "-x4"))) == figure
}

// The x beam's second half has been erased, so it ends behind the y beam.
fn cut_cross() -> Figure {
  var figure = cross
  figure.erase([Strut { foot: middle, axis: :x }, Strut { foot: Point { a: 1 }, axis: :x }])
  figure
}

test "a beam that ends at a crossing comes forward when it's drawn on through, either way" {
  figure = with_stroke(cut_cross(), each(bar, stroke(2, 0, "-x4")))
  expect figure.struts == cross.struts and figure.covers(middle, :x, :y)
}

test "a new beam that joins the back of a crossing stays there" {
  expect layers_at(with_stroke(cut_cross(), through_middle(:z)), middle) == [[:x, :z], [:y]]
}

test "a new beam that ends on a crossing joins the one that was in front before its stroke" {
  // It climbs all the way, so the beams that it joins are then nearer than the one it went over.
  expect layers_at(with_stroke(cross, stroke(-2, 0, "+x5 +y3 +z3")), middle) == [[:x], [:y, :z]]
  impossible = with_stroke(cross, stroke(-2, 0, "+x5 +y3 +x1 +y1 +z4"))
  expect layers_at(impossible, middle) == [[:y, :z], [:x]]
}

test "a stroke's later pass is in front, whether its beam is old or new" {
  // The triangle on the way makes each of these impossible, so that no beam is nearer.
  old_then_new = stroke(-2, 0, "+x5 +y1 +z1 +x1 +y3 +z5")
  new_then_old = stroke(-2, -2, "-z5 +x1 +y1 +z1 -y4 -z1 -x6")
  expect with_stroke(cross, old_then_new).beams_at(middle) == [:y, :x, :z]
  expect with_stroke(cross, new_then_old).beams_at(middle) == [:y, :z, :x]
  expect figure_of([stroke(-2, 0, "+x4 +y2 +z4 +y2 +x3")]).covers(middle, :x, :z)
}

// The model takes the new beams from `lay_along`, and works out their order for itself.
fn expect_fresh_paint(before: Figure, later: Stroke) {
  var laid = copy before
  laid.lay_along(later)
  after = with_stroke(before, later)
  pieces = pieces_of(after)
  expect after.struts == laid.struts
  for point in after.points() {
    expected = painted_over(before, laid, later, point)
    layers = layers_at(after, point)
    cheats = any back in 0..expected.size {
      expected[back + 1..].any(front => is_nearer_in(pieces, point, expected[back][0], front[0]))
    }

    is_chosen = before.stack(point).is_chosen
    expect after.stack(point).is_chosen == is_chosen
    if is_chosen or not cheats {
      expect layers == expected
    } else {
      expect Set.of(layers) == Set.of(expected) and not find_cheats(after).has(point)
    }
  }
}

test "any stroke puts beams in the order that a slow model does" (
  strands: List<Strand>,
  taps: List<Bool>,
  later: List<Scribble>,
) {
  var figure = woven(strands, taps)
  for next in later.first_items(3).map(scribble => scribble.stroke()) {
    expect_fresh_paint(figure, next)
    figure.draw(next)
  }
}

test "going over old strokes changes only the order, just as a slow model does" (
  strands: List<Strand>,
  taps: List<Bool>,
  scribbles: List<Scribble>,
) {
  var figure = woven(strands, taps)
  strokes = scribbles.first_items(3).map(scribble => scribble.stroke())
  for next in strokes { figure.draw(next) }
  loops = take_census(figure).loops
  for again in strokes + strands.first_items(4).map(strand => strand.stroke()) {
    expect_fresh_paint(figure, again)
    figure.draw(again)
  }

  expect take_census(figure).loops == loops
}
