// The ways to take a figure away from the page.
import icons { Icon }
import widgets/menus
import ./inspection
import ./loops { Loop }
import ./poster { poster }
import ./studio

pub view SaveMenu() {
  <menus.Menu class="primary" aria-label="Save" disabled={studio.figure.is_empty()}>
    view label() {
      <Icon name={icons.download}/><span class="wide-only">"Save"</span>
    }
    <menus.MenuItem disabled={inspection.followed is none} on.click={download(inspection.followed)}>
      <Icon name={icons.film}/>"Picture with the ball rolling (SVG)"
    </menus.MenuItem>
    <menus.MenuItem on.click={download(none)}>
      <Icon name={icons.image}/>"Still picture (SVG)"
    </menus.MenuItem>
  </menus.Menu>
}

fn download(course: Loop?) {
  name = if course is none { "beams.svg" } else { "beams-rolling.svg" }
  Files.download(
    Files.from_bytes(name, "image/svg+xml", poster(studio.figure, studio.material, course))
  )
}
