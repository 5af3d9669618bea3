// Takes evenly spaced samples of a trail, so that it snaps the same however fast the pointer moved.
//
// There are two ways, since their uses pull against each other. Finding runs needs a tremor to be
// ignored, or each twitch would have a heading of its own. Finding steady sides needs the opposite:
// a side is judged by how far it strays from its line, so nothing may be smoothed away.
import ./paper { Vector, step_length }

pub const smoothed_spacing = step_length / 5.0
const exact_spacing = step_length / 10.0

// Each sample is a fixed distance from the last as the crow flies, as if it were towed behind the
// pointer. That smooths out a tremor, but it also cuts corners, and may stop short of the end.
pub fn smoothed_samples(trail: [Vector]) -> List<Vector> {
  var last = trail.first() else return []
  var samples: List<Vector> = [last]
  for at in trail {
    while last.distance_to(at) >= smoothed_spacing {
      last = last.toward(at, smoothed_spacing / last.distance_to(at))
      samples.push(last)
    }
  }

  samples
}

// Both ends of a trail, and positions at even distances along it. They're all on the trail itself,
// so a stretch that's close to a line has all of its samples close to it.
pub fn exact_samples(trail: [Vector]) -> List<Vector> {
  var samples = List<Vector>(), ahead = 0.0
  for i in 1..trail.size {
    length = trail[i - 1].distance_to(trail[i])
    while ahead < length {
      samples.push(trail[i - 1].toward(trail[i], ahead / length))
      ahead += exact_spacing
    }

    ahead -= length
  }

  samples.push(trail[trail.size - 1])
  samples
}
