// The bar along the top of the page.
import icons { Icon }
import widgets/menus
import ./commands { start_on }
import ./examples { Example }
import ./figure { Figure }
import ./help { HelpButton }
import ./materials { Material }
import ./picture { bounds_of, faces_of }
import ./saving { SaveMenu }
import ./sketch { figure_of, stroke }
import ./studio { EarlierDrawing }

pub view Header() {
  <header class="masthead">
    <Thumbnail figure={figure_of([stroke(0, 0, "+x2 +y2 +z2")])} material={studio.material}/>
    <h1>"Impossible Beam Brush"</h1>
    <ExampleMenu/>
    <MaterialMenu/>
    <HelpButton/>
    <SaveMenu/>
  </header>
}

view ExampleMenu() {
  <menus.Menu class="ghost" aria-label="Examples">
    view label() {
      <Icon name={icons.shapes}/><span class="wide-only">"Examples"</span>
    }
    for example in Example.all {
      <menus.MenuItem on.click={start_on(example.figure())}>
        <Thumbnail figure={example.figure()} material={studio.material}/>
        {example.label}
      </menus.MenuItem>
    }
    if not studio.earlier_drawings.is_empty() { <hr/> }
    for i, drawing in studio.earlier_drawings {
      <EarlierRow drawing={drawing} number={i + 1}/>
    }
  </menus.Menu>
}

view EarlierRow(drawing: EarlierDrawing, number: Int) {
  name = "Earlier drawing {number}"

  <div class="earlier" role="none">
    <menus.MenuItem on.click={start_on(drawing.figure)}>
      <Thumbnail figure={drawing.figure} material={studio.material}/>
      {name}
    </menus.MenuItem>
    <menus.MenuItem
      aria-label="Remove earlier drawing {number}"
      on.click={studio.remove_earlier(drawing.code, name)}
    >
      <Icon name={icons.trash_2}/>
    </menus.MenuItem>
  </div>
}

view MaterialMenu() {
  <menus.Menu class="ghost" aria-label="Colors">
    view label() {
      <Icon name={icons.palette}/><span class="wide-only">"Colors"</span>
    }
    for material in Material.all {
      <menus.RadioItem
        checked={material == studio.material}
        on.click={studio.choose_material(material)}
      >
        <Thumbnail figure={figure_of([stroke(0, 0, "+x2 +y2 +z2")])} material={material}/>
        {material.label}
      </menus.RadioItem>
    }
  </menus.Menu>
}

view Thumbnail(figure: Figure, material: Material) {
  bounds = bounds_of(figure) else return

  <svg
    class="thumbnail"
    viewBox={bounds.padded(36.0).view_box()}
    style.background-color={material.paper}
    aria-hidden="true"
  >
    for side in faces_of(figure) {
      <path d={side.path} fill={material.shade(side.facing)} stroke={material.edge}/>
    }
  </svg>
}
