// Finds the steady sides of a trail. Such a side goes from one corner or end to the next, is two
// steps or longer, and stays close to one ruled line.
import ./grid { Axis, Heading }
import ./paper { Vector, along, close, line_near, row, row_spacing, step_length, stride, whole }

// In steps. A side of two may have been drawn a quarter short at each end.
const min_length = 1.5

// Going back by less than this many steps is only a wobble.
const min_reversal = 0.55

// A trail has a corner where it heads off by 23 degrees or more, over the next half step. A jog
// turns further than that even if its corners are missed. A straight stroke that slants so much
// crosses each line too soon to make a side.
const corner_cosine = 0.92
const corner_span = 0.5 * step_length

pub data SteadySide {
  heading: Heading,
  line: Int,
  first: Int,  // The indexes of its first and last samples.
  last: Int,
  low: F64,  // How far it reaches along its heading.
  high: F64,
  starts_the_drag: Bool,
  stops_the_drag: Bool,
}

// Whether a position is level with a side, or within some steps of its ends.
pub fn SteadySide.is_level_with(self, at: Vector, margin: F64) -> Bool {
  @low - margin < along(at, @heading) < @high + margin
}

// Whether a position is on a side, and clear of its corners.
pub fn SteadySide.has(self, at: Vector) -> Bool {
  @is_level_with(at, margin: -0.3) and close_line(at, @heading.axis) == @line
}

pub fn steady_sides(samples: [Vector]) -> List<SteadySide> {
  var sides = List<SteadySide>()
  for axis in Axis.all {
    var from = 0
    for stretch in samples.chunks_by(at => close_line(at, axis)) {
      if close_line(stretch[0], axis) is not none {
        turns = turning_points(stretch.map(at => along(at, axis.uphill())))
        for i in 1..turns.size {
          sides.push(
            side_between(samples, from + turns[i - 1], from + turns[i], axis) else continue
          )
        }
      }

      from += stretch.size
    }
  }

  sides
}

fn close_line(at: Vector, axis: Axis) -> Int? {
  exact = row(at, axis)
  line = whole(exact)
  if (exact - F64(line)).abs() * row_spacing <= close { line } else { none }
}

// The indexes of both ends, and of each place between them where the distances turn back.
fn turning_points(distances: [F64]) -> List<Int> {
  var turns: List<Int> = [0], least = 0, most = 0
  for i, distance in distances {
    if distance < distances[least] { least = i }
    if distance > distances[most] { most = i }
    latest = max(least, most)
    if (distance - distances[latest]).abs() >= min_reversal {
      turns.push(latest)
      if latest == most { least = i } else { most = i }
    }
  }

  turns + [distances.size - 1]
}

// Returns none if these samples, which are close to one line, are too short or only part of a side.
fn side_between(samples: [Vector], first: Int, last: Int, axis: Axis) -> SteadySide? {
  (from, to) = (samples[first], samples[last])
  heading = if along(to - from, axis.uphill()) > 0.0 { axis.uphill() } else { axis.downhill() }
  distances = samples[first..=last].map(at => along(at, heading))
  (low, high) = (try distances.min(), try distances.max())
  if high - low < min_length { return none }

  before = samples[..first].last_where(at => at.distance_to(from) >= corner_span) else samples[0]
  after =
    samples[last..].first_where(at => at.distance_to(to) >= corner_span) else try samples.last()
  if carries_on(from - before, heading) or carries_on(after - to, heading) { return none }
  SteadySide {
    heading,
    line: line_near(from, axis),
    first,
    last,
    low,
    high,
    starts_the_drag: first == 0,
    stops_the_drag: last == samples.size - 1,
  }
}

// Where a trail ends, there's no move to carry on with.
fn carries_on(move: Vector, heading: Heading) -> Bool {
  move.dot(stride(heading)) > corner_cosine * move.length() * step_length
}
