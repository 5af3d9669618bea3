// Cuts a trail into runs.
import ./grid { Heading }
import ./paper { Vector, step_length, stride }
import ./runs { Run, merged }
import ./sampling { smoothed_samples, smoothed_spacing }
import ./sides { SteadySide }

// A turn has to save this much misfit. A sample that's 60 degrees off its heading adds a half.
const turn_cost = 0.9

// A run that's shorter than this is a hook or a wobble.
const min_run_length = 0.55 * step_length

pub fn free_runs(trail: [Vector]) -> List<Run> { tidied(cut(trail)) }

// Each of these sides is a fixed run, and what's between them is cut into free ones. The sides were
// found among these samples.
pub fn runs_fixing(sides: [SteadySide], samples: [Vector]) -> List<Run> {
  var runs = List<Run>(), done = 0
  for side in sides.sorted_by(side => side.first) {
    if done < side.first { runs += cut(samples[done..=side.first]) }
    runs.push(Run.fixed(side, samples))
    done = side.last
  }

  tidied(runs + cut(samples[done..]))
}

fn cut(trail: [Vector]) -> List<Run> {
  samples = smoothed_samples(trail)
  var runs = List<Run>(), first = 0
  for gaps in best_headings(samples).chunks_by(heading => heading) {
    run = Run.free(gaps[0], samples[first..=first + gaps.size])
    if run.length() >= min_run_length { runs.push(run) }
    first += gaps.size
  }

  runs
}

// A heading for each gap between samples, with the least total of misfits and turns. This is
// Viterbi's method: `costs[i][h]` is the least that the first i + 1 gaps can cost if the last has
// heading h.
fn best_headings(samples: [Vector]) -> List<Heading> {
  var costs = List<List<F64>>(), latest = List.filled(6, 0.0)
  for i in 1..samples.size {
    gap = samples[i] - samples[i - 1]
    after_turn = latest[Int(cheapest(latest))] + turn_cost
    latest =
      Heading.all.map(heading => min(latest[Int(heading)], after_turn) + misfit(gap, heading))
    costs.push(latest)
  }

  var headings = List<Heading>(), heading = cheapest(latest)
  for row in reverse costs {
    if row[Int(cheapest(row))] + turn_cost < row[Int(heading)] { heading = cheapest(row) }
    headings.push(heading)
  }

  headings.reversed()
}

fn misfit(gap: Vector, heading: Heading) -> F64 {
  1.0 - gap.dot(stride(heading)) / (smoothed_spacing * step_length)
}

fn cheapest(costs: [F64]) -> Heading {
  Heading.all.min_by(heading => costs[Int(heading)]) else panic("there are no headings")
}

// Leaves out the runs that only round a corner, and merges the rest where it can.
fn tidied(runs: [Run]) -> List<Run> {
  var kept = List<Run>()
  for i, run in runs {
    is_rounding = 0 < i < runs.size - 1 and rounds_corner(runs[i - 1], run, runs[i + 1])
    if not (is_rounding and run.may_be_left_out()) { kept.push(run) }
  }

  merged(kept)
}

// A hand that's moving fast swings round a sharp corner, which leaves a short run across it.
fn rounds_corner(before: Run, run: Run, after: Run) -> Bool {
  is_between = [1, -1].any(
    turn => before.heading.turned(turn) == run.heading and run.heading.turned(turn) == after.heading
  )
  is_between
    and run.length() < 0.45 * min(before.length(), after.length())
    and run.length() < 1.7 * step_length
}
