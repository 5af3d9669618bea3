// Cuts the trail of a pointer into straight runs, each along one of the six headings.
import ./grid { Heading }
import ./paper { Vector, step_length, stride }
import ./sampling { smoothed_samples, smoothed_spacing }
import ./sides { Side }

// A turn has to save this much misfit. A sample that's 60 degrees off its heading adds a half.
const turn_cost = 0.9

// A run that's shorter than this is a hook or a wobble.
const min_run_length = 0.55 * step_length

// A run has a `line` if it's a steady side that has to be kept there.
pub data Run { heading: Heading, samples: List<Vector>, line: Int? = none }

pub fn Run.end(self) -> Vector { @samples[@samples.size - 1] }

fn Run.length(self) -> F64 { (@end() - @samples[0]).dot(stride(@heading)) / step_length }

pub fn runs_of(trail: [Vector]) -> List<Run> { merged(without_rounded_corners(cut(trail))) }

// The same, but each of these sides is a run of its own. They were found among these samples.
pub fn runs_keeping(sides: [Side], samples: [Vector]) -> List<Run> {
  var runs = List<Run>(), done = 0
  for side in sides.sorted_by(side => side.first) {
    if done < side.first { runs += cut(samples[done..=side.first]) }
    runs.push(Run {
      heading: side.heading,
      samples: samples[side.first..=side.last],
      line: side.line,
    })

    done = side.last
  }

  merged(without_rounded_corners(runs + cut(samples[done..])))
}

fn cut(trail: [Vector]) -> List<Run> {
  samples = smoothed_samples(trail)
  var runs = List<Run>()
  for i, heading in best_headings(samples) {
    if runs.last()?.heading != heading { runs.push(Run { heading, samples: [samples[i]] }) }
    runs[runs.size - 1].samples.push(samples[i + 1])
  }

  runs.retain(run => run.length() >= min_run_length)
  runs
}

// A heading for each gap between samples, with the least total of misfits and turns. This is
// Viterbi's method: `costs[i][h]` is the least that the first i + 1 gaps can cost if the last has
// heading h.
fn best_headings(samples: [Vector]) -> List<Heading> {
  var costs = List<List<F64>>(), latest = List.filled(6, 0.0)
  for i in 1..samples.size {
    gap = samples[i] - samples[i - 1]
    after_turn = latest[Int(cheapest(latest))] + turn_cost
    latest =
      Heading.all.map(heading => min(latest[Int(heading)], after_turn) + misfit(gap, heading))
    costs.push(latest)
  }

  var headings = List<Heading>(), heading = cheapest(latest)
  for row in reverse costs {
    if row[Int(cheapest(row))] + turn_cost < row[Int(heading)] { heading = cheapest(row) }
    headings.push(heading)
  }

  headings.reversed()
}

fn misfit(gap: Vector, heading: Heading) -> F64 {
  1.0 - gap.dot(stride(heading)) / (smoothed_spacing * step_length)
}

fn cheapest(costs: [F64]) -> Heading {
  Heading.all.min_by(heading => costs[Int(heading)]) else panic("there are no headings")
}

// A hand that's moving fast swings round a sharp corner, which leaves a short run across it.
fn without_rounded_corners(runs: [Run]) -> List<Run> {
  var kept = List<Run>()
  for i, run in runs {
    if not (0 < i < runs.size - 1 and rounds_corner(runs[i - 1], run, runs[i + 1])) {
      kept.push(run)
    }
  }

  kept
}

fn rounds_corner(before: Run, run: Run, after: Run) -> Bool {
  is_between = [1, -1].any(
    turn => before.heading.turned(turn) == run.heading and run.heading.turned(turn) == after.heading
  )
  is_between
    and run.line is none
    and run.length() < 0.45 * min(before.length(), after.length())
    and run.length() < 1.7 * step_length
}

fn merged(runs: [Run]) -> List<Run> {
  runs
    .chunks_by(run => (run.heading, run.line))
    .map(same => Run { ..same[0], samples: same.flat_map(run => run.samples) })
}
