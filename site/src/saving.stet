// The ways to take a figure away from the page, and to bring one back.
import browser
import icons { Icon }
import router
import widgets/menus
import widgets/toasts
import ./arranging
import ./inspection
import ./link
import ./materials { Material }
import ./poster { poster }
import ./studio
import ./survey { Survey }

// In a saved picture the ball never stops, so it's only put on a loop that's impossible. Just after
// a landing, the loop that's being followed may not be the figure's any more.
live endless_loop = if inspection.followed?.is_impossible() == true
    and inspection.followed_index is not none {
  inspection.followed
} else {
  inspection.census.loops.first_where(found => found.is_impossible())
}

// Saving lands the held pieces, which may close the first impossible loop.
fn can_roll() -> Bool {
  @endless_loop is not none
    or (arranging.has_moved and not Survey(arranging.preview).misfits.is_empty())
}

pub view SaveMenu() {
  <menus.Menu class="primary" aria-label="Save" disabled={studio.figure.is_empty()}>
    view label() {
      <Icon name={icons.download}/><span class="wide-only">"Save"</span>
    }
    <menus.MenuItem disabled={not can_roll()} on.click={download(is_rolling: true)}>
      <Icon name={icons.film}/>"Picture with the ball rolling (SVG)"
    </menus.MenuItem>
    <menus.MenuItem on.click={download(is_rolling: false)}>
      <Icon name={icons.image}/>"Still picture (SVG)"
    </menus.MenuItem>
    <menus.MenuItem on.click={copy_link()}>
      <Icon name={icons.link}/>"Copy a link to it"
    </menus.MenuItem>
  </menus.Menu>
}

fn download(is_rolling: Bool) {
  arranging.finish()
  course = if is_rolling { @endless_loop } else { none }
  name = if course is none { "beams.svg" } else { "beams-rolling.svg" }
  Files.download(
    Files.from_bytes(name, "image/svg+xml", poster(studio.figure, studio.material, course))
  )
}

action copy_link() {
  skip if running

  arranging.finish()
  query = link.query(studio.figure, studio.material)
  address = "{browser.window.location.origin}{browser.window.location.pathname}?{query}"
  if await Clipboard.write(address) {
    toasts.show("The link is copied.", kind: :success)
  } else {
    toasts.show("This browser wouldn't copy the link.", kind: :error)
  }
}

// The code is taken out of the address, or a reload would undo whatever has been drawn since.
task open_shared_figure {
  code = router.query("figure") else return
  colors = Material.from_name(router.query("colors") else "")
  router.replace("?")

  if link.shared_figure(code, colors) is some(shared) and not shared.is_empty() {
    replaces_one = not studio.figure.is_empty() and studio.figure != shared
    studio.open(shared)
    if colors is some(material) { studio.choose_material(material) }
    if replaces_one {
      toasts.show("This figure came from a link. The one you had is under Examples.")
    }
  } else {
    toasts.show("That link is damaged, so its figure can't be shown.", kind: :error)
  }
}
