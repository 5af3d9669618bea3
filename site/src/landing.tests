import ./fixtures { cross, middle }
import ./grid { Axis, Heading, Point, Strut }
import ./helpers { Scribble, scribbled }
import ./model { is_nearer_in, pieces_of }
import ./sketch { figure_of, stroke }

// Beams through the middle, from the back to the front. "xz y" has y over a joint of x and z. A
// beam that's written in capitals ends there, and "!" marks a chosen crossing.
fn star(layers: Str) -> Figure {
  var struts = Set<Strut>(), stack = Stack { is_chosen: layers.has('!') }
  for level, layer in layers.words().list() {
    for axis in Axis.all {
      if not layer.lower_ascii().contains(axis.name) { continue }
      struts.add(Strut.leaving(middle, axis.uphill()))
      if layer.contains(axis.name) { struts.add(Strut.leaving(middle, axis.downhill())) }
      match axis {
        :x => stack.x = level
        :y => stack.y = level
        :z => stack.z = level
      }
    }
  }

  Figure.from_parts(struts, Map.of([middle], point => (point, stack))) else panic("it doesn't fit")
}

// What's in the middle after a landing, in the same words, or why it was refused.
fn outcome(resting: Str, held: Str) -> Text {
  figure = land(star(resting), star(held)) catch refusal { return refusal.name }
  var layers = ""
  for axis in figure.beams_at(middle) {
    is_joined = Axis.all.any(other => Int(other) < Int(axis) and figure.joins(middle, axis, other))
    layers.add(if is_joined or layers.is_empty() { "" } else { " " })
    layers.add(if figure.has_end(middle, axis) { axis.name.upper_ascii() } else { axis.name })
  }

  if figure.stack(middle).is_chosen { "{layers}!" } else { layers }
}

test "beams along one line become one, with the joints of both" {
  expect outcome("x", "X") == "x"
  expect outcome("xy", "xz") == "xyz"
  expect outcome("x y", "xZ") == "y xZ"
}

test "beams join where one ends or turns, and cross in front where all go straight on" {
  expect outcome("x", "Y") == "xY" and outcome("X", "y") == "Xy"
  expect outcome("XY", "z") == "XYz" and outcome("z", "xY") == "xYz"
  expect outcome("x", "y") == "x y" and outcome("y", "x") == "y x"
  expect outcome("xy", "z") == "xy z" and outcome("z", "xy") == "z xy"
}

test "beams only cross where either side has a crossing already" {
  expect outcome("x y", "Z") == "x y Z" and outcome("Z", "y x") == "Z y x"
}

test "held beams start in front of a crossing, unless it was chosen" {
  expect outcome("y x", "z") == "y x z" and outcome("y x!", "z") == "z y x!"
  expect outcome("z", "y x!") == "z y x!"
  expect outcome("x y", "x") == "y x" and outcome("x y!", "x") == "x y!"
}

test "a chosen order outranks one that wasn't chosen, on either side" {
  expect outcome("y x!", "x y") == "y x!" and outcome("x y", "y x!") == "y x!"
  expect outcome("y x!", "x z") == "z y x!" and outcome("x z", "y x!") == "z y x!"
}

test "two chosen crossings land together just if both keep their order and their front beam" {
  expect outcome("y x!", "y x!") == "y x!" and outcome("y x!", "z x!") == "z y x!"
  expect outcome("y x!", "y z x!") == "y z x!" and outcome("y x!", "y xz!") == "y xz!"
  for held in ["x y!", "z y!", "x z!", "y z!", "y x z!"] {
    expect outcome("y x!", held) == "changes_a_choice"
  }

  expect outcome("z y x!", "y z x!") == "changes_a_choice"
}

test "a joint can't land along both beams of a crossing, nor a crossing along a joint" {
  expect outcome("x y", "XY") == "joins_a_crossing" and outcome("xy", "x y") == "joins_a_crossing"
  expect outcome("xz y", "yz") == "joins_a_crossing"
}

test "a joined crossing is reported before a changed choice, whichever is met first" {
  far = each(-6, 6)
  var resting = figure_of([stroke(far - 1, 0, "+x2"), stroke(far, -1, "+y2")])
  var held = figure_of([stroke(far - 1, 0, "+x1 +y1")])
  (resting, held) = if far < 0 {
    (land(resting, star("x y!")), land(held, star("y x!")))
  } else {
    (land(star("x y!"), resting), land(star("y x!"), held))
  }

  expect land(resting, held) fails Refusal.joins_a_crossing
}

test "a crossing that a landing ties into one piece shows its nearer beam" {
  expect land(cross, figure_of([stroke(0, 2, "+z2")])).covers(middle, :x, :y)
}

const pairs = Axis.all.flat_map(one => Axis.all.map(other => (one, other)))

// The rule for a landing's joints, applied until nothing more follows from it.
fn joints_by_the_rule(sides: [Figure], point: Point) -> Set<(Axis, Axis)> {
  beams = sides.flat_map(side => side.beams_at(point))
  stops = sides.any(side => Heading.all.any(arm => {
    side.has_arm(point, arm) and not side.has_arm(point, arm.opposite())
  }))

  joins_all = stops and not sides.any(side => side.is_crossing(point))
  var joints = Set.of(pairs.filter(((one, other)) => {
    sides.any(side => side.joins(point, one, other))
      or (joins_all and one != other and beams.has(one) and beams.has(other))
  }))

  for (one, via) in joints.keys() {
    for other in Axis.all {
      if one != other and joints.has((via, other)) { joints.add((one, other)) }
    }
  }

  joints
}

// Whether an order for the beams at a point leaves a side's chosen crossing as it was.
fn honors(order: Stack, side: Figure, beams: [Axis], point: Point) -> Bool {
  if not side.stack(point).is_chosen { return true }
  front = side.beams_at(point).last() else panic("a choice has no beams")
  beams.all(axis => order.level(axis) <= order.level(front)) and pairs.all(((one, other)) => {
    not side.covers(point, one, other) or order.level(one) > order.level(other)
  })
}

// Tries all 27 ways to give three beams their levels.
fn orders_by_the_rule(sides: [Figure], point: Point) -> List<Stack> {
  (beams, joints) = (sides.flat_map(side => side.beams_at(point)), joints_by_the_rule(sides, point))
  List.filled_by(27, n => Stack { x: n % 3, y: n / 3 % 3, z: n / 9 }).filter(order => {
    sides.all(side => honors(order, side, beams, point)) and pairs.all(((one, other)) => {
      one == other
        or not (beams.has(one) and beams.has(other))
        or joints.has((one, other)) == (order.level(one) == order.level(other))
    })
  })
}

fn expect_the_rules_to_hold(resting: Figure, held: Figure) {
  (sides, points) = ([resting, held], resting.points().union(held.points()))
  if points.any(point => joints_by_the_rule(sides, point)
      .any(((one, other)) => { sides.any(side => side.covers(point, one, other)) })) {
    expect land(resting, held) fails Refusal.joins_a_crossing
  } else if points.any(point => orders_by_the_rule(sides, point).is_empty()) {
    expect land(resting, held) fails Refusal.changes_a_choice
  } else {
    landed = land(resting, held)
    pieces = pieces_of(landed)
    expect landed.struts == resting.struts.union(held.struts)
    for point in points {
      stack = landed.stack(point)
      expect orders_by_the_rule(sides, point).has(Stack { ..stack, is_chosen: false })
      expect stack.is_chosen == sides.any(side => side.stack(point).is_chosen)
      expect stack.is_chosen or not pairs.any(((front, back)) => {
        landed.covers(point, front, back) and is_nearer_in(pieces, point, back, front)
      })
    }
  }
}

test "any two figures land as the rules say" (resting: List<Scribble>, held: List<Scribble>) {
  expect_the_rules_to_hold(scribbled(resting), scribbled(held))
}

test "every kind of junction lands on every other as the rules say" {
  crossings: List<Text> = [
    "x y", "y x", "X z", "z y", "x y z", "z x y", "y x Z", "xy z", "x yZ", "y xz",
  ]
  joints: List<Text> = ["x", "Y", "z", "xy", "xZ", "YZ", "xyz"]
  kinds = joints + crossings + crossings.map(kind => "{kind}!")
  for resting in kinds {
    for held in kinds { expect_the_rules_to_hold(star(resting), star(held)) }
  }
}
