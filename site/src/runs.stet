// A run is a straight part of a trail. A guess asks each run how it's to be laid, and this is the
// only file that knows how a fixed run's answers differ from a free one's.
import ./grid { Heading, Point }
import ./paper { Vector, along, line_near, position, row, step_length, stride, whole }
import ./sides { SteadySide }

// A free run goes wherever the guess finds best. A fixed one is a steady side, and stays on the
// ruled line where it was drawn.
type Freedom = free | fixed(line: Int)

pub type Run { pub readonly heading: Heading, pub readonly samples: List<Vector>, freedom: Freedom }

pub fn Run.free(heading: Heading, take samples: List<Vector>) -> Run {
  Run { heading, samples, freedom: :free }
}

// The side was found among these samples.
pub fn Run.fixed(side: SteadySide, samples: [Vector]) -> Run {
  Run {
    heading: side.heading,
    samples: samples[side.first..=side.last],
    freedom: :fixed(side.line),
  }
}

pub fn Run.end(self) -> Vector { @samples[@samples.size - 1] }

pub fn Run.length(self) -> F64 { (@end() - @samples[0]).dot(stride(@heading)) / step_length }

pub fn Run.mean_row(self) -> F64 {
  @samples.sum(at => row(at, @heading.axis)) / F64(@samples.size)
}

// The point of a ruled line that's level with the run's start.
pub fn Run.start_on(self, line: Int) -> Point {
  on_line = Point {}.step(@heading.axis.uphill().turned(1), line)
  on_line.step(@heading, whole(along(@samples[0] - position(on_line), @heading)))
}

// Neighbors that go the same way become one, unless they may need different lines.
pub fn merged(runs: [Run]) -> List<Run> {
  runs
    .chunks_by(run => (run.heading, run.freedom))
    .map(same => Run { ..same[0], samples: same.flat_map(run => run.samples) })
}

pub fn Run.may_be_left_out(self) -> Bool { @freedom == :free }

// Where the run begins, if it's the first of a stroke that starts at this point.
pub fn Run.entry_from(self, start: Point) -> Point {
  match @freedom {
    :free => start
    :fixed(line) => @start_on(line)
  }
}

// The row that the run is laid along, if it should end on `goal`.
pub fn Run.row_toward(self, goal: Point?) -> F64 {
  match @freedom {
    :free => goal.map(point => row(position(point), @heading.axis)) else @mean_row()
    :fixed(line) => F64(line)
  }
}

// Whether the next run, which is along the same axis, just carries on or goes back along this one.
pub fn Run.shares_its_line_with(self, next: Run) -> Bool {
  @freedom == :free and next.freedom == :free
}

// Whether an end of the drag may be pulled to a point. One that's on a fixed line stays on it.
pub fn Run.may_pull(self, end: Vector, to: Point) -> Bool {
  match @freedom {
    :free => true
    :fixed(line) =>
      line_near(end, @heading.axis) != line or line_near(position(to), @heading.axis) == line
  }
}

// How far the last run of a drag keeps to its line, or none if it makes straight for the goal.
pub fn Run.exit_toward(self, end: Vector, goal: Point?) -> Vector? {
  match @freedom {
    :free => if goal is none { end } else { none }
    :fixed(_) => @end()
  }
}
