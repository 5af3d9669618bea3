// Marks on the sheet that show what the pointer is doing, or what a press would do.
import ./ends { anchor }
import ./grid { Point }
import ./hand
import ./paper { Vector, polygon, polyline, position }
import ./picking { beam_at, crossing_at, junction_at }
import ./studio

pub view Guides() {
  <g fill={studio.material.ball} stroke={studio.material.ball}>
    if hand.trail.size > 1 { <path class="trail" d={polyline(hand.trail)}/> }
    if hand.tool == :joiner { <JoinMarks/> }
    if hand.hover is some(at) {
      match hand.tool {
        :brush => <BrushGuide at={at}/>
        :eraser => <EraserGuide at={at}/>
        :arranger => <Pen at={at}/>
        :joiner => <JoinGuide at={at}/>
      }
    }
  </g>
}

view BrushGuide(at: Vector) {
  start = anchor(at, studio.figure)

  if crossing_at(studio.figure, at) is some(point) {
    <circle class="crossing" r="34" transform={moved_to(point)}/>
  } else if start.is_on_sheet() {
    <circle class="anchor" r="5" transform={moved_to(start)}/>
  }
}

view EraserGuide(at: Vector) {
  struts = beam_at(studio.figure, at)

  if struts.first() is some(first) and struts.last() is some(last) {
    <path class="doomed" d={polyline([position(first.foot), position(last.head())])}/>
  }
  <Pen at={at}/>
}

// The keys' pen has no cursor to show where it is.
view Pen(at: Vector) {
  <circle class="anchor" r="5" transform="translate({at.svg()})"/>
}

// A ring on each crossing, which can be joined, and a dot on each joint that can be parted.
view JoinMarks() {
  live joinable = dots(studio.figure.crossings())
  live partable = dots(studio.figure.points().keys().filter(point => studio.figure.can_part(point)))

  <g class="marks">
    <path class="rim" d="{@joinable}{@partable}" stroke={studio.material.paper}/>
    <path class="joinable" d={@joinable}/>
    <path class="hole" d={@joinable} stroke={studio.material.paper}/>
    <path class="partable" d={@partable}/>
  </g>
}

// Lines of no length, which round caps turn into dots. A sheet can have over a thousand.
fn dots(points: [Point]) -> Text { points.map(point => polygon([position(point)])).join("") }

view JoinGuide(at: Vector) {
  if junction_at(studio.figure, at) is some(point)
      and (studio.figure.is_crossing(point) or studio.figure.can_part(point)) {
    <circle class="crossing" r="34" transform={moved_to(point)}/>
  } else {
    <Pen at={at}/>
  }
}

fn moved_to(point: Point) -> Text { "translate({position(point).svg()})" }
