// Marks on the sheet that show what the pointer is doing, or what a press would do.
import ./grid { Point }
import ./hand
import ./paper { Vector, polyline, position }
import ./picking { beam_at, crossing_at }
import ./snap { anchor }
import ./studio

pub view Guides() {
  <g fill={studio.material.ball} stroke={studio.material.ball}>
    if hand.trail.size > 1 { <path class="trail" d={polyline(hand.trail)}/> }
    if hand.hover is some(at) {
      match hand.tool {
        :brush => <BrushGuide at={at}/>
        :eraser => <EraserGuide at={at}/>
      }
    }
  </g>
}

view BrushGuide(at: Vector) {
  start = anchor(at, studio.figure)

  if crossing_at(studio.figure, at) is some(point) {
    <circle class="crossing" r="34" transform={moved_to(point)}/>
  } else if start.is_on_sheet() {
    <circle class="anchor" r="5" transform={moved_to(start)}/>
  }
}

view EraserGuide(at: Vector) {
  struts = beam_at(studio.figure, at)

  if struts.first() is some(first) and struts.last() is some(last) {
    <path class="doomed" d={polyline([position(first.foot), position(last.head())])}/>
  }

  // The keys' pen has no cursor to show where it is.
  <circle class="anchor" r="5" transform="translate({at.svg()})"/>
}

fn moved_to(point: Point) -> Text { "translate({position(point).svg()})" }
