// Pieces that have been picked up, and what would come of putting them down.
part proofs/hold

import ./figure { Figure, has_same_frame, keeps_what_is_left }
import ./grid { Axis, Heading, Point, Strut }
import ./landing { Refusal, adds_nothing, are_clear, has_same_order, keeps, land }
import ./paper { points_near, position }
import ./pose { Pose }
import ./survey { are_whole_pieces, piece_of }

pub type Move = shift(Point) | turn | mirror

// `picked` is where it was picked up from `figure`, and the pose says where it is now. If it's a
// copy, its original is still in `resting`.
pub type Hold {
  pub readonly figure: Figure,
  pub readonly resting: Figure,
  pub readonly picked: Figure,
  pub readonly pivot: Point,
  pub readonly pose: Pose = Pose {},
  pub readonly has_moved: Bool = false,
}
  // Picking up loses no beam, and cuts no piece in two.
  claim every strut in @figure.struts { @resting.struts.has(strut) or @picked.struts.has(strut) }
  claim Pose {}.finds(@resting, @figure)
  claim @has_moved or Pose {}.finds(@picked, @figure)

// Picks up the piece that a strut is part of.
pub fn Hold.of(figure: Figure, strut: Strut) -> Hold? {
  piece = piece_of(figure, strut)
  holding(figure, piece, piece)
}

pub fn Hold.of_all(figure: Figure) -> Hold? { holding(figure, figure.struts, figure.struts) }

// Returns none if nothing is held. What's held but not lifted is a copy.
fn holding(figure: Figure, held: Set<Strut>, lifted: Set<Strut>) -> Hold? {
  proved require are_whole_pieces(figure, held) and are_whole_pieces(figure, lifted)
  proved require every strut in lifted { held.has(strut) }

  picked = without(figure, figure.struts.difference(held))
  Hold { figure, resting: without(figure, lifted), picked, pivot: try middle_of(picked) }
}

fn without(figure: Figure, pieces: Set<Strut>) -> Figure {
  proved require are_whole_pieces(figure, pieces)
  claim every strut: Strut {
    result.struts.has(strut) == (figure.struts.has(strut) and not pieces.has(strut))
  }

  claim Pose {}.finds(result, figure)

  var rest = copy figure
  rest.cut_out(pieces.keys())
  prove every point: Point {
    if rest.touches(point) { Pose {}.finds_at(rest, figure, point) }
  } by {
    what_is_left_is_whole(figure, pieces, rest, point)
  }

  rest
}

// The point that's nearest to the middle of the smallest hexagon round a figure.
fn middle_of(figure: Figure) -> Point? {
  points = figure.points()
  a = try ends_added(points.map(point => point.a))
  b = try ends_added(points.map(point => point.b))
  across = try ends_added(points.map(point => point.a - point.b))
  points_near(position(Point { a: 2 * a + b + across, b: a + 2 * b - across }) / 6.0)[0]
}

fn ends_added(numbers: [Int]) -> Int? { (try numbers.min()) + (try numbers.max()) }

// Adds the piece that a strut is part of, or drops it if it's held. Returns none if that leaves
// nothing.
pub fn Hold.toggled(self, strut: Strut) -> Hold? {
  require not @has_moved

  piece = piece_of(@figure, strut)
  lifted = @figure.struts.difference(@resting.struts)
  proof found_pieces_are_whole(@picked, @figure)
  proof found_pieces_are_whole(@resting, @figure)
  proof whole_pieces_combine(@figure, @figure.struts, @resting.struts)
  proof whole_pieces_combine(@figure, @picked.struts, piece)
  proof whole_pieces_combine(@figure, lifted, piece)
  if @picked.struts.has(strut) {
    holding(@figure, @picked.struts.difference(piece), lifted.difference(piece))
  } else {
    holding(@figure, @picked.struts.union(piece), lifted.union(piece))
  }
}

pub fn Hold.move(edit self, move: Move) {
  @has_moved = true
  @pose = match move {
    :shift(offset) => @pose.shifted(offset)
    :turn => @pose.turned(@pivot)
    :mirror => @pose.mirrored(@pivot)
  }
}

fn Hold.placed(self) -> Figure { @pose.figure(@picked) else fail Refusal.off_the_sheet }

// The figure, once the pieces have been put down. If they're just as they were picked up, they slip
// back into any weave that they were part of.
pub fn Hold.landed(self) -> Figure {
  claim (fails Refusal.off_the_sheet)
    == any strut in @picked.struts { not @pose.strut(strut).is_on_sheet() }
  claim if @pose == Pose {} { succeeds and result == @figure }
  claim if @pose.figure(@picked) returns some(placed) {
    if placed.looks_like(@picked) {
      succeeds and result == @figure
    } else if succeeds {
      keeps(@resting, result)
        and keeps(placed, result)
        and adds_nothing(@resting, placed, result)
        and (if are_clear(@resting, placed) {
          @pose.finds(@picked, result) and Pose {}.finds(@resting, result)
        })
    }
  }

  placed = @placed()
  prove if @pose == Pose {} { placed.looks_like(@picked) } by {
    an_unmoved_figure_looks_the_same(@picked, placed)
  }

  if placed.looks_like(@picked) { return @figure }
  landed = land(@resting, placed)
  prove if are_clear(@resting, placed) {
    @pose.finds(@picked, landed) and Pose {}.finds(@resting, landed)
  } by {
    clear_pieces_stay_whole(@pose, @picked, @resting, placed, landed)
  }

  landed
}

// Puts the pieces down, and holds a copy of them in the same place.
pub fn Hold.copied(self) -> Hold {
  claim if succeeds { result.resting == result.figure }
  claim if succeeds and @has_moved { result.figure == @landed() and result.picked == @placed() }
  claim if not @has_moved {
    succeeds and result.figure == @figure and result.picked == @picked
  }

  if not @has_moved { return Hold { ..self, resting: @figure } }
  figure = @landed()
  Hold { figure, resting: figure, picked: @placed(), pivot: @pose.point(@pivot), has_moved: true }
}
