// The colors that a figure can be drawn in.
import json { Json }
import ./grid { Axis }

pub table Material | label: Str | lit: Literal | side: Literal | shaded: Literal | edge: Literal
    | paper: Literal | ball: Literal {
  sunset   | "Sunset"   | "#ffd98e" | "#f0764f" | "#7c3558" | "#3a1c33" | "#fbf3e4" | "#12a3a0"
  lagoon   | "Lagoon"   | "#d9f7e8" | "#4fc1b0" | "#1f6580" | "#10344a" | "#f0f6f4" | "#f2543d"
  woodcut  | "Woodcut"  | "#fffdf7" | "#b3ada0" | "#4a4742" | "#171614" | "#ebe5d6" | "#d6281e"
  midnight | "Midnight" | "#c9f0ff" | "#6c8cff" | "#4a35a8" | "#0b0c24" | "#14163a" | "#ffc233"
}

pub Material is Json

// A face's shade depends on the way that it points, and on nothing else.
pub fn Material.shade(self, facing: Axis) -> Literal {
  match facing {
    :z => @lit
    :y => @side
    :x => @shaded
  }
}

claim every material: Material {
  every one: Axis {
    every other: Axis {
      (material.shade(one) == material.shade(other)) == (one == other)
    }
  }
}
