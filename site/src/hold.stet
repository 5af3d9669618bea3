// Pieces that have been picked up, and what would come of putting them down.
import ./figure { Figure }
import ./grid { Point, Strut }
import ./landing { Refusal, land }
import ./paper { points_near, position }
import ./pose { Pose }

pub type Move = shift(Point) | turn | mirror

// `picked` is where it was picked up from `figure`, and the pose says where it is now. If it's a
// copy, its original is still in `resting`.
pub type Hold {
  pub readonly figure: Figure,
  pub readonly resting: Figure,
  pub readonly picked: Figure,
  pub readonly pivot: Point,
  pub readonly pose: Pose = Pose {},
  pub readonly has_moved: Bool = false,
}

// Picks up whole pieces. Returns none if there aren't any.
pub fn Hold.of(figure: Figure, pieces: Set<Strut>) -> Hold? { holding(figure, pieces, pieces) }

fn holding(figure: Figure, held: Set<Strut>, lifted: Set<Strut>) -> Hold? {
  var resting = copy figure, picked = copy figure
  resting.cut_out(lifted.keys())
  picked.cut_out(figure.struts.difference(held).keys())
  Hold { figure, resting, picked, pivot: try middle_of(picked) }
}

// The point that's nearest to the middle of the smallest hexagon round a figure.
fn middle_of(figure: Figure) -> Point? {
  points = figure.points()
  a = try ends_added(points.map(point => point.a))
  b = try ends_added(points.map(point => point.b))
  across = try ends_added(points.map(point => point.a - point.b))
  points_near(position(Point { a: 2 * a + b + across, b: a + 2 * b - across }) / 6.0)[0]
}

fn ends_added(numbers: [Int]) -> Int? { (try numbers.min()) + (try numbers.max()) }

// Adds a piece of the figure, or drops it if it's held. Returns none if that leaves nothing.
pub fn Hold.toggled(self, piece: Set<Strut>) -> Hold? {
  require not @has_moved

  lifted = @figure.struts.difference(@resting.struts)
  if @picked.struts.has_any(piece) {
    holding(@figure, @picked.struts.difference(piece), lifted.difference(piece))
  } else {
    holding(@figure, @picked.struts.union(piece), lifted.union(piece))
  }
}

pub fn Hold.move(edit self, move: Move) {
  @has_moved = true
  @pose = match move {
    :shift(offset) => @pose.shifted(offset)
    :turn => @pose.turned(@pivot)
    :mirror => @pose.mirrored(@pivot)
  }
}

fn Hold.placed(self) -> Figure { @pose.figure(@picked) else fail Refusal.off_the_sheet }

// The figure, once the pieces have been put down. If they're just as they were picked up, they slip
// back into any weave that they were part of.
pub fn Hold.landed(self) -> Figure {
  placed = @placed()
  if placed.looks_like(@picked) { @figure } else { land(@resting, placed) }
}

// Puts the pieces down, and holds a copy of them in the same place.
pub fn Hold.copied(self) -> Hold {
  figure = @landed()
  pivot = @pose.point(@pivot)
  Hold { figure, resting: figure, picked: @placed(), pivot, has_moved: @has_moved }
}
