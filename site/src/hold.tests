import ./census { take_census }
import ./examples { Example }
import ./fixtures { chosen_cross, cross, middle, with_stroke }
import ./helpers { Scribble, Strand, scribbled, woven }
import ./link
import ./model { pieces_of }
import ./sketch { figure_of, stroke }
import ./stack { Stack }
import ./survey { find_cheats }
import ./wording { headline }

fn strut_at(a: Int, b: Int, axis: Axis) -> Strut { Strut { foot: Point { a, b }, axis } }

fn pick(figure: Figure, strut: Strut) -> Hold {
  Hold.of(figure, strut) else panic("nothing was picked")
}

fn pick_all(figure: Figure) -> Hold { Hold.of_all(figure) else panic("nothing was picked") }

fn Hold.plus(self, strut: Strut) -> Hold { @toggled(strut) else panic("nothing is left") }

fn Hold.after(take self, moves: [Move]) -> Hold {
  for move in moves { @move(move) }
  self
}

fn Hold.along_x(take self, steps: Int) -> Hold { @after([:shift(Point { a: steps })]) }

fn choices(figure: Figure) -> List<(Int, Int)> {
  figure.crossings().filter(at => figure.stack(at).is_chosen).map(at => (at.a, at.b)).sorted()
}

test "two copies of a triangle make one piece with eleven loops" {
  first = figure_of([stroke(0, 0, "+x3 +y3 +z3")])
  second = pick_all(first).copied().along_x(3).copied()
  expect headline(take_census(second.figure)) == "2 of 2 loops can't exist"
  three = second.after([:shift(Point { b: 3 })]).landed()
  expect pieces_of(three).size == 1 and three.crossings() == []
  expect headline(take_census(three)) == "8 of 11 loops can't exist"
}

test "a turned or mirrored cube stays where it was, and its chosen crossing still cheats" {
  (move, back) = each((Move.turn, Axis.z), (Move.mirror, Axis.x))
  cube = Example.cube.figure()
  landed = pick_all(cube).after([move]).landed()
  loops = take_census(landed).loops
  expect loops.size == 28 and not loops.any(found => found.is_impossible())
  [cheat] = find_cheats(landed).keys() else panic("one crossing should cheat")
  expect landed.covers(cheat, :y, back) and choices(landed) == [(cheat.a, cheat.b)]
  expect middle_of(landed) == middle_of(cube)
}

test "a figure that reaches every side of the sheet can be turned and mirrored" {
  figure = figure_of([stroke(-20, -20, "+x20 -z20 +y20 -x20 +z20 -y20 +x9 +y9 -x5 -y5")])
  expect pick_all(figure).after([each(Move.turn, Move.mirror)]).landed() != figure
}

test "the star's triangles keep their weave together, and forget it apart" {
  star = Example.star.figure()
  one = pick(star, strut_at(-4, -2, :x))
  expect one.along_x(1).along_x(-1).landed() == star and one.after([:turn]).landed() == star
  both = one.plus(strut_at(3, 2, :x))
  expect choices(both.along_x(2).landed()) == [(0, -2), (2, 2), (4, 0)]

  apart = one.along_x(10).landed()
  expect apart.crossings() == []
  back = pick(apart, strut_at(6, -2, :x)).along_x(-10).landed()
  expect back.crossings().size == 6 and choices(back) == []
  expect back.crossings().all(at => back.beams_at(at)[1] == one.picked.beams_at(at)[0])
}

test "a beam goes behind a chosen cross, whichever of them is moved" {
  figure = with_stroke(chosen_cross, stroke(7, 2, "+z4"))
  beam_moved = pick(figure, strut_at(7, 2, :z)).along_x(-5).landed()
  expect beam_moved.beams_at(middle) == [:z, :y, :x] and choices(beam_moved) == [(0, 0)]
  cross_moved = pick(figure, strut_at(0, 0, :x)).plus(strut_at(0, 0, :y)).along_x(5).landed()
  expect cross_moved.beams_at(Point { a: 5 }) == [:z, :y, :x] and choices(cross_moved) == [(5, 0)]

  plain = with_stroke(cross, stroke(7, 2, "+z4"))
  landed = pick(plain, strut_at(7, 2, :z)).along_x(-5).landed()
  expect landed.beams_at(middle) == [:x, :y, :z] and choices(landed) == []
}

test "taking one of three beams away keeps the choice between the other two" {
  figure = with_stroke(chosen_cross, stroke(2, 2, "+z4"))
  landed = pick(figure, strut_at(0, 0, :x)).along_x(9).landed()
  expect landed.beams_at(middle) == [:z, :y] and choices(landed) == [(0, 0)]
}

test "each refusal is given for landing and for copying, and the sheet's comes first" {
  figure = with_stroke(chosen_cross, stroke(5, 0, "+x2 +y2"))
  corner = pick(figure, strut_at(5, 0, :x)).along_x(-7)
  expect corner.landed() fails Refusal.joins_a_crossing
  expect corner.copied() fails Refusal.joins_a_crossing
  both = pick_all(chosen_cross)
  expect both.copied().after([:mirror]).landed() fails Refusal.changes_a_choice
  expect both.along_x(19).landed() fails Refusal.off_the_sheet
  expect choices(both.along_x(18).landed()) == [(18, 0)]

  long = with_stroke(chosen_cross, stroke(-20, 0, "+x1"))
  wide = with_stroke(long, stroke(5, 0, "+x2 +y2"))
  expect pick(wide, strut_at(5, 0, :x))
    .plus(strut_at(-20, 0, :x))
    .along_x(-7)
    .landed() fails Refusal.off_the_sheet
}

test "a piece can be added to a copy that hasn't moved, and the copy can be dropped" {
  (bar, post) = (strut_at(0, 0, :x), strut_at(0, 0, :y))
  (bar_alone, post_alone) = (piece_of(cross, bar), piece_of(cross, post))
  both = pick(cross, bar).copied().plus(post)
  expect both.picked.struts == cross.struts and both.resting.struts == bar_alone
  expect both.plus(bar).picked.struts == post_alone and both.plus(bar).resting.struts == bar_alone
  expect pick(cross, bar).toggled(bar) is none
}

test "an old drawing's crossing still cheats when it lands clear, though nobody chose it" {
  cube = Example.cube.figure()
  stacks = Map.of(cube.crossings(), at => (at, Stack { ..cube.stack(at), is_chosen: false }))
  old_cube = Figure.from_parts(cube.struts, stacks) else panic("the cube fits")
  expect find_cheats(pick_all(old_cube).along_x(1).landed()).keys() == [Point { a: 2, b: -1 }]
}

test "a piece that lands clear keeps its cheat, while another that's held joins a third" {
  cube_and_post = with_stroke(Example.cube.figure(), stroke(9, 0, "+y2"))
  figure = with_stroke(cube_and_post, stroke(10, 0, "+x2"))
  landed = pick(figure, strut_at(-1, -1, :x)).plus(strut_at(9, 0, :y)).along_x(1).landed()
  expect pieces_of(landed).size == 2 and find_cheats(landed).keys() == [Point { a: 2, b: -1 }]
  expect headline(take_census(landed)) == "Every loop adds up"
    and take_census(landed).loops.size == 28
}

test "a piece is just the beams that are joined together" (scribbles: List<Scribble>) {
  figure = scribbled(scribbles)
  for piece in pieces_of(figure) {
    struts = figure.struts.filter(strut => piece.spots.has((strut.foot, strut.axis)))
    expect piece_of(figure, struts.key_at(0)) == struts
  }
}

test "a piece that comes back as it was changes nothing, nor does its copy" (
  strands: List<Strand>,
  taps: List<Bool>,
  away: Heading,
) {
  figure = woven(strands, taps)
  hold = pick(figure, figure.struts.keys().first() else return)
  (out, home) = (Move.shift(middle.step(away, 50)), Move.shift(middle.step(away, -50)))
  expect hold.after([out, :turn, :turn, home, :turn]).landed() == figure
  expect hold.after([:turn, :mirror, :mirror, :turn, :turn]).landed() == figure
  expect hold.copied().figure == figure and hold.copied().landed() == figure
}

test "a figure that has been rearranged survives a link" (
  scribbles: List<Scribble>,
  step: Heading,
) {
  figure = scribbled(scribbles)
  hold = Hold.of_all(figure) else return
  landed = hold.copied().after([:turn, :shift(middle.step(step))]).landed() catch _ { return }
  expect link.decode(link.encode(landed))?.looks_like(landed) == true
}
