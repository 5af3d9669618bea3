// The sheet, and everything that's drawn on it.
import extra/zoomable/buttons
import ./arranging
import ./camera { frame }
import ./guides { Guides }
import ./hand
import ./held { HeldBeams, HeldHalo }
import ./help { Hint, Template }
import ./inspection
import ./keyboard
import ./labels { Halo, Tag }
import ./marble { Marble }
import ./peek
import ./picture { faces_of, ruled_lines }
import ./side_view { SideView }
import ./studio
import ./toolbar { ArrangeBar, Toolbar }

const ruled = ruled_lines()

pub view Stage() {
  <section class="stage">
    <Sheet/>
    if hand.tool == :arranger and not peek.is_on { <ArrangeBar/> }
    <Hint/>
  </section>
}

view Sheet() {
  <div class="paper" style.background-color={studio.material.paper}>
    <svg
      id="sheet"
      viewBox="{-frame / 2.0} {-frame / 2.0} {frame} {frame}"
      role="application"
      aria-label="The sheet. The arrows, Page Up and Page Down move the pen. Space lowers or lifts it."
      tabindex="0"
      on.keydown={keyboard.press(event)}
      on.blur={hand.lose_focus()}
      on.pointerdown={hand.press(event)}
      on.pointermove={hand.move(event)}
      on.pointerup={hand.lift(event)}
      on.pointercancel={hand.cancel(event)}
      on.pointerleave={hand.leave()}
      on.wheel={hand.turn_wheel(event)}
      on.contextmenu={event.prevent_default()}
    >
      <g
        class="world"
        transform="translate({camera.placement.x} {camera.placement.y}) scale({camera.placement.scale})"
      >
        <path class="ruled" d={ruled} stroke={studio.material.side}/>
        if peek.is_showing { <SideView/> } else { <FrontView/> }
      </g>
    </svg>
    // Whatever floats over the sheet has to be in `camera.overlays`, which finds these two by their
    // classes, and the toolbar by its being a child of .paper.
    <Toolbar/>
    <buttons.Buttons
      can_zoom_in={camera.can_zoom_in}
      can_zoom_out={camera.can_zoom_out}
      on.zoom={if value == 0.0 { camera.fit(arranging.preview) } else { camera.zoom(value.sqrt()) }}
    />
  </div>
}

view FrontView() {
  // The loops are those of the stored figure, so their marks would be left behind by a move.
  live followed = if arranging.is_out_of_place { none } else { inspection.followed }

  // With Arrange, a halo means that a piece is held.
  if hand.tool == :arranger {
    if arranging.shape is some(shape) { <HeldHalo shape={shape}/> }
  } else if @followed is some(found) and inspection.census.loops.size > 1 {
    <Halo found={found}/>
  }
  if studio.figure.is_empty() { <Template/> }
  <Beams/>
  if arranging.shape is some(shape) { <HeldBeams shape={shape}/> }
  if @followed is some(found) {
    <Marble course={found}/>
    <Tag found={found}/>
  }
  <Guides/>
}

view Beams() {
  live faces = faces_of(hand.preview)

  <g class="beams" stroke={studio.material.edge}>
    for side in @faces {
      <path
        class="faces-{side.facing.name}"
        d={side.path}
        fill={studio.material.shade(side.facing)}
      />
    }
  </g>
}
