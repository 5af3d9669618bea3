// A slow, plain way to say where separate pieces may be in the side view. It works on whole cubes
// in space, and tries every way to slide them.
import ./figure { Figure }
import ./grid { Axis, Heading, Point }
import ./model { pieces_of }

// Two pieces, and what would happen if the first slid some steps further than the second.
data Pair { one: Int, other: Int, touching: Set<Int>, crossings: List<Crossing> }

// `lead` is how much nearer the pair's first piece is there, and `is_over` what the front view has.
data Crossing { lead: Int, is_over: Bool }

pub type Space { piece_count: Int, pairs: List<Pair> }

// `heights` says how many steps up each beam is, at each of its points.
pub fn Space.new(figure: Figure, heights: Map<(Point, Axis), Int>) -> Space {
  pieces = pieces_of(figure).map(piece => piece.spots.keys())
  cubes = pieces.map(beams => beams.flat_map(beam => cubes_at(figure, beam, heights[beam])))
  var pairs = List<Pair>()
  for one in 0..pieces.size {
    for other in 0..one {
      crossings = pieces[one].flat_map(
        mine => pieces[other].filter(theirs => theirs.0 == mine.0).map(theirs => Crossing {
          lead: heights[mine] - heights[theirs],
          is_over: figure.covers(mine.0, mine.1, theirs.1),
        })
      )

      pairs.push(Pair { one, other, touching: touching(cubes[one], cubes[other]), crossings })
    }
  }

  Space { piece_count: pieces.size, pairs }
}

// There are three cubes to a step, so the one at (x, y, z) is `height` steps up if x + y + z is
// three times that.
fn cubes_at(figure: Figure, beam: (Point, Axis), height: Int) -> List<(Int, Int, Int)> {
  (point, axis) = beam
  z = height - point.a - point.b
  (x, y) = (z + 3 * point.a, z + 3 * point.b)
  arms = Heading.all.filter(arm => arm.axis == axis and figure.has_arm(point, arm))
  arms.map(arm => (x + arm.dx, y + arm.dy, z + arm.dz)) + [(x, y, z)]
}

// The slides at which two cubes would share even a corner. A step's slide adds one to x, y and z.
fn touching(mine: [(Int, Int, Int)], theirs: [(Int, Int, Int)]) -> Set<Int> {
  var slides = Set<Int>()
  for one in mine {
    for other in theirs {
      (x, y, z) = (other.0 - one.0, other.1 - one.1, other.2 - one.2)
      for slide in max(x, max(y, z)) - 1..=min(x, min(y, z)) + 1 { slides.add(slide) }
    }
  }

  slides
}

fn Pair.is_apart(self, slide: Int) -> Bool {
  not @touching.has(slide) and @crossings.all(at => (at.lead + slide).abs() >= 2)
}

fn Pair.is_in_order(self, slide: Int) -> Bool {
  @crossings.all(at => (at.lead + slide > 0) == at.is_over)
}

// Whether the pieces are apart, if each is slid `slide` steps further than those before it.
pub fn Space.is_apart(self, slide: Int = 0) -> Bool { @pairs.all(pair => pair.is_apart(slide)) }

pub fn Space.is_in_order(self) -> Bool { @pairs.all(pair => pair.is_in_order(0)) }

// Whether the rest of the pieces can be slid so that all are apart and in order.
pub fn Space.can_be_in_order(self, slides: [Int] = [0]) -> Bool {
  last = slides.size - 1
  for pair in @pairs {
    if pair.one != last { continue }
    slide = slides[last] - slides[pair.other]
    if not (pair.is_in_order(slide) and pair.is_apart(slide)) { return false }
  }

  if slides.size >= @piece_count { return true }
  for slide in -30..=30 {
    if @can_be_in_order(slides + [slide]) { return true }
  }

  false
}
