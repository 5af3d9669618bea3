// Follows a pointer along old beams. Its way is from one nearest point of the grid to the next.
import ./figure { Figure }
import ./grid { Heading, Strut }
import ./paper { Vector, close, gap, points_near, position, step_length }
import ./strokes { Stroke }

// Whatever is this near to a strut is nearer to one of its ends than to any other point. That holds
// as far as the middles of the grid's triangles, at 0.289 of a step.
const safe = 0.27 * step_length

// The way that a trail went along old beams, or none if it ever wasn't close to one. The trail has
// at least one position.
pub fn way_along_beams(trail: [Vector], figure: Figure) -> Stroke? {
  claim if result is some(way) { keeps_to(way, figure) }

  var at = trail[0], point = points_near(at)[0], way = Stroke { start: point }
  for reported in trail {
    invariant keeps_to(way, figure) and way.is_at(way.steps.size, point)

    loop {
      invariant keeps_to(way, figure) and way.is_at(way.steps.size, point)

      offset = at - position(point)
      arms = Heading.all.filter(arm => figure.has_arm(point, arm))
      arm = try arms.min_by(arm => gap(offset, arm))
      if gap(offset, arm) > close { return none }
      if at == reported { break }

      // It goes straight on, but never so far at once that it could leave this strut unseen.
      (leeway, distance) = (safe - gap(offset, arm), at.distance_to(reported))
      at = if distance <= leeway { reported } else { at.toward(reported, leeway / distance) }
      if at.distance_to(position(point.step(arm))) < at.distance_to(position(point)) {
        way.add_step(arm)
        point = point.step(arm)
      }
    }
  }

  way
}

// Drawing such a stroke changes no beam, joint or loop, as `Figure.draw` claims.
spec fn keeps_to(way: Stroke, figure: Figure) -> Bool {
  every strut: Strut {
    if way.runs_along(strut) { figure.struts.has(strut) }
  }
}
