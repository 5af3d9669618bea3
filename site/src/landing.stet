// Putting held beams down among resting ones.
import ./figure { Figure }
import ./meeting { Meeting }
import ./stack { Stack }

// If several of these apply, the first is the one that's given.
pub type Refusal = off_the_sheet | joins_a_crossing | changes_a_choice

pub fn land(resting: Figure, held: Figure) -> Figure fails Refusal {
  points = held.points().keys()
  shared = points.filter(point => resting.touches(point))
  if shared.any(point => Meeting(resting, held, point).joins_a_crossing()) {
    fail Refusal.joins_a_crossing
  }

  var stacks = resting.stacks
  for point in points {
    stacks[point] = if resting.touches(point) {
      Meeting(resting, held, point).stack() else fail Refusal.changes_a_choice
    } else {
      held.stack(point)
    }
  }

  var landed = Figure.from_parts(resting.struts.union(held.struts), stacks)
    else panic("two figures on the sheet made one that's off it")
  landed.forget_spare_stacks()

  // Beams that land clear of the rest change nobody's depth.
  if not shared.is_empty() { landed.settle() }
  landed
}
