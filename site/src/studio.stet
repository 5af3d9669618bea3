// What's being drawn, and how it's shown.
import ./examples { Example }
import ./figure { Figure }
import ./materials { Material }

pub var figure = Example.triangle.figure()
pub var material = Material.sunset

pub fn open(other: Figure) { @figure = other }

pub fn choose_material(chosen: Material) { @material = chosen }
