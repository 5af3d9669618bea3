// What's being drawn, and how it's shown.
import ./camera
import ./examples { Example }
import ./figure { Figure, Stroke }
import ./grid { Point }
import ./materials { Material }

pub var figure = Example.triangle.figure()
pub var material = Material.sunset

pub fn draw(stroke: Stroke) { @figure.draw(stroke) }

pub fn flip(point: Point) { @figure.flip(point) }

pub fn open(other: Figure) {
  @figure = other
  camera.fit(other)
}

pub fn choose_material(chosen: Material) { @material = chosen }
