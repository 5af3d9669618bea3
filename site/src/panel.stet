// The report beside the sheet.
import ./altimeter { Altimeter }
import ./grid { Axis }
import ./inspection
import ./loops { Loop }
import ./paper { polygon, position }
import ./picture { bounds_of, skeleton_of }
import ./studio
import ./wording { cheat_report, explanation, headline, signed, verdict }

pub view Panel() {
  <aside class="panel" aria-label="Loops">
    <h2 aria-live="polite">{headline(inspection.census)}</h2>
    if inspection.cheat_count > 0 {
      <p class="cheat">{cheat_report(inspection.cheat_count)}</p>
    }
    if inspection.followed is some(found) {
      <Ledger found={found}/>
      <LoopList/>
    } else {
      <p class="muted">
        "Bring a stroke back to where it began. A triangle is always impossible, and a diamond never is."
      </p>
    }
  </aside>
}

view Ledger(found: Loop) {
  <div class="ledger">
    if inspection.census.loops.size > 1 and inspection.followed_index is some(i) {
      <h3>"The ball is on loop {i + 1}"</h3>
    }
    <p class="explanation">{explanation(found)}</p>
    <Altimeter course={found}/>
    <dl class="tally">
      for axis in Axis.all {
        (up, down) = (
          found.steps.count(step => step == axis.uphill()),
          found.steps.count(step => step == axis.downhill()),
        )
        <div>
          <dt>"Along {axis.name}"</dt>
          <dd class="total">{signed(up - down)}</dd>
          <dd class="parts">"{up} up, {down} down"</dd>
        </div>
      }
    </dl>
  </div>
}

view LoopList() {
  live skeleton = skeleton_of(studio.figure)
  live view_box = bounds_of(studio.figure)?.padded(30.0).view_box()

  <ol class="loops">
    for i, found in inspection.census.loops key i row_height 52 {
      <li>
        <button
          class="plain"
          aria-pressed={inspection.followed_index == i}
          on.click={inspection.follow(found)}
        >
          <svg viewBox={@view_box} aria-hidden="true">
            <path class="skeleton-line" d={@skeleton}/>
            <path class="loop-line" d={polygon(found.points().map(position))}/>
          </svg>
          <span class="name">"Loop {i + 1} " <small>"{found.steps.size} steps"</small></span>
          <span class="verdict" class.impossible={found.is_impossible()}>{verdict(found)}</span>
        </button>
      </li>
    }
  </ol>
  if not inspection.census.is_complete {
    <p class="muted">
      "There are too many ways round to list. Any other loop is a combination of these."
    </p>
  }
}
