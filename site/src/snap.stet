// Snaps a drag to the grid. The files that do so share these words:
//
// - A *trail* is the positions that the pointer reported, and *samples* are evenly spaced along it.
// - A *run* is a part of the trail that goes roughly along one of the six headings, however rough.
// - A *steady side* is a part that was drawn with care, from corner to corner along one ruled line.
//   Sides are found apart from the runs, and are what a guess is checked against.
// - A run is *free* to go on any line, unless it's a steady side that has been *fixed* to its own.
// - A *leg* is a run once it has been laid on the grid, and a *guess* is a stroke with its legs.
//
// The stages are these, in order:
//
// 1. tracing.stet follows a trail that never leaves the old beams, and then nothing is guessed.
// 2. sides.stet finds the steady sides, and cutting.stet cuts the whole trail into free runs.
// 3. guessing.stet lays the runs as legs, between the points that ends.stet picks.
// 4. legs.stet looks for steady sides that the guess has lost to a beam. If there are any, the
//    trail is cut again with those as fixed runs, and goes back to stage 3.
import ./cutting { free_runs, runs_fixing }
import ./figure { Figure }
import ./guessing { Guess }
import ./legs { loses }
import ./paper { Vector }
import ./sampling { exact_samples }
import ./sides { SteadySide, steady_sides }
import ./strokes { Stroke }
import ./tracing { way_along_beams }

// The trail has at least one position.
pub fn snap(trail: [Vector], figure: Figure) -> Stroke {
  if way_along_beams(trail, figure) is some(way) { return way }
  samples = exact_samples(trail)
  var runs = free_runs(trail), unfixed = steady_sides(samples), fixed = List<SteadySide>()

  // This ends because each further guess has fixed at least one more side, and a side that's fixed
  // is never checked again.
  loop {
    guess = Guess(trail, runs, figure)
    lost = unfixed.filter(side => loses(guess.legs, side, figure))
    if lost.is_empty() { return guess.stroke }
    unfixed.retain(side => not lost.has(side))
    fixed += lost
    runs = runs_fixing(fixed, samples)
  }
}
