// The sentences that report on a figure.
import ./ball { Ball, progress }
import ./census { Census }
import ./figure { Figure }
import ./landing { Refusal }
import ./loops { Loop }
import ./strokes { Stroke }

pub fn verdict(found: Loop) -> Str {
  if found.is_impossible() { "Impossible" } else { "Possible" }
}

pub fn headline(census: Census) -> Text {
  total = census.loops.size
  impossible = census.loops.count(found => found.is_impossible())
  match (total, impossible) {
    (0, _) => "No loops yet"
    (1, 0) => "This loop could exist"
    (1, _) => "This loop can't exist"
    (_, 0) => "Every loop adds up"
    _ if not census.is_complete => "At least {impossible.with_noun("loop", "loops")} can't exist"
    _ => "{impossible} of {total} loops can't exist"
  }
}

pub fn explanation(found: Loop) -> Text {
  if not found.is_impossible() {
    return "The steps cancel out, so a lap ends just where it began."
  }

  "A lap looks as if it ends where it began, but it's {found.drop()} steps further down."
}

pub fn ball_report(course: Loop, ball: Ball) -> Text {
  fallen = ball.steps_fallen(course)
  steps = fallen.abs().with_noun("step", "steps")
  if ball.is_at_rest { return "At rest, {steps} down" }
  lap = "Lap {progress(course, ball.distance).laps + 1}"
  if fallen == 0 { return "{lap}: level with its start" }
  "{lap}: {steps} {if fallen > 0 { "down" } else { "up" }}"
}

pub fn cheat_report(crossings: Int) -> Text {
  cheats = crossings.with_noun("crossing cheats", "crossings cheat")
  "{cheats}: the beam that's shown in front is really the further one."
}

// What didn't come out as it was drawn, in a figure that has just been given this stroke.
pub fn shortfalls(figure: Figure, stroke: Stroke) -> List<Text> {
  var notices = List<Text>()
  if figure.parts_a_corner_of(stroke) {
    notices.push(
      "Your stroke turned at a crossing. Those beams only pass each other, so they weren't joined."
    )
  }

  if stroke.leaves_the_sheet() {
    notices.push("Part of your stroke was off the sheet, and was left out.")
  }

  notices
}

pub table excuse(refusal: Refusal) -> Str {
  :off_the_sheet    => "That doesn't fit on the sheet."
  :joins_a_crossing => "That would join beams that only cross."
  :changes_a_choice => "That would change a crossing that you chose."
}

pub fn signed(number: Int) -> Text {
  if number > 0 { "+{number}" } else if number < 0 { "−{-number}" } else { "0" }
}
