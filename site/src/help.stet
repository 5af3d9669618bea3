// What tells someone how to use the page.
import icons { Icon }
import widgets/dialog
import widgets/shortcuts
import ./arranging
import ./commands { commands }
import ./hand
import ./inspection
import ./paper { polyline, position }
import ./peek
import ./sketch { stroke }
import ./studio

// It floats over the sheet, so `camera.overlays` finds it by its class, to fit a figure clear of
// it.
pub view Hint() {
  <p class="hint">{next_thing_to_try()}</p>
}

fn next_thing_to_try() -> Str {
  if peek.is_on and inspection.census.loops.any(found => found.is_impossible()) {
    "Drag to turn it. Dots mark each gap that the front view hides."
  } else if peek.is_on {
    "Drag to turn it. With no impossible loop, it has no gap to hide."
  } else if hand.tool == :eraser {
    "Tap a beam to erase it, or sweep across several."
  } else if hand.tool == :arranger {
    next_thing_to_arrange()
  } else if hand.tool == :joiner {
    "Tap a ring to join the beams that cross there, or a dot to part them."
  } else if studio.figure.is_empty() {
    "Drag to draw. Try tracing the triangle, as roughly as you like."
  } else if studio.figure.crossings().is_empty() {
    "Drag anywhere to draw more beams. Rough strokes are fine."
  } else {
    "Tap a crossing to change which beam is in front."
  }
}

fn next_thing_to_arrange() -> Str {
  if not arranging.is_holding {
    "Tap a beam to pick up its piece, with every beam that's joined to it."
  } else if arranging.is_refused {
    "It can't land here. Move it on, or let go with Undo or Escape."
  } else if arranging.has_moved {
    "To land it, press Put down or Enter, or tap bare paper."
  } else {
    "Drag to move it, or use the arrows. Tap pieces to add or drop them."
  }
}

// A triangle to trace, on a sheet that's still empty.
pub view Template() {
  corners = stroke(3, 1, "-x4 -y4 -z4").points().map(position)

  <path class="template" d={polyline(corners)} stroke={studio.material.side}/>
}

pub view HelpButton() {
  var is_open = false

  <button class="ghost icon" aria-label="How it works" on.click={@is_open = true}>
    <Icon name={icons.circle_question_mark}/>
  </button>
  if @is_open {
    <dialog.Dialog class="help" aria-label="How it works" on.close={@is_open = false}>
      <header>
        <h2>"How it works"</h2>
        <button class="ghost icon" aria-label="Close" on.click={@is_open = false}>
          <Icon name={icons.x}/>
        </button>
      </header>
      <Explanation/>
      <shortcuts.Sheet commands={commands}/>
    </dialog.Dialog>
  }
}

view Explanation() {
  <p>
    "You're looking straight down on the beams, and every one of them slopes. Each step along one "
    "goes a step up or down along x, y or z."
  </p>
  <p>
    "From just here, one step down each of the three looks like no move at all. So a loop can seem "
    "to close while its steps don't add up to zero. Such a loop is impossible, and the ball never "
    "reaches the bottom of it."
  </p>
  <h3>"Drawing"</h3>
  <ul>
    <li>"Beams join where one ends or turns, and cross where both go straight on."</li>
    <li>
      "Drawing over a beam brings it forward, at each crossing that you go straight through. In a "
      "piece that could be built, the nearer beam stays in front."
    </li>
    <li>
      "Going back along a stroke takes its steps away, so rubbing to and fro may bring nothing "
      "forward."
    </li>
    <li>"Tap a crossing to change which is in front. Later strokes leave your choice alone."</li>
    <li>"Scroll, or use two fingers, to move the sheet. Pinch to zoom."</li>
    <li>
      "When a new sheet, an example or a link replaces your drawing, it's kept under Examples. "
      "The bin beside it there removes it."
    </li>
  </ul>
  <h3>"Arrange"</h3>
  <ul>
    <li>
      "Tap a beam to pick up its piece: all the beams that are joined to it. Until something has "
      "moved, more taps add or drop pieces."
    </li>
    <li>
      "Drag to move them. Turn goes a third of a circle, and Mirror swaps x and y. Copy puts them "
      "down and holds a copy, to be moved on."
    </li>
    <li>"Put down, Enter or a tap on bare paper lands them. Escape or Undo lets go."</li>
    <li>
      "They join other beams where one ends or turns, and otherwise cross in front, unless you chose "
      "that crossing. They fade, with a broken edge, where they'd be off the sheet, join beams that only "
      "cross, or change a choice of yours."
    </li>
  </ul>
  <h3>"Join"</h3>
  <p>
    "Tap a crossing, marked by a ring, to join all of its beams. Tap a joint where every beam goes "
    "straight on, marked by a dot, to part them into a crossing."
  </p>
  <h3>"Keys"</h3>
  <p>
    "Tab to the sheet, and move the pen with the arrows, Page Up and Page Down. Space lowers or "
    "lifts it, and twice in one place is a tap. To erase one beam at a joint, step along it. "
    "While pieces are held, those keys move them, and with Shift they move just the pen. "
    "F8 goes to a notice's button, such as “Put it back”."
  </p>
}
