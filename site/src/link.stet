// A figure as a short code, to go in an address.
//
// Each point that has something takes four bytes: its a and b, a bit for each strut that rises from
// it, and its stack. A stack has two bits for each level, and one to say that it was chosen by
// hand.
import codec
import ./figure { Figure }
import ./grid { Axis, Point, Strut, sheet_radius }
import ./stack { Level, Stack }

pub fn encode(figure: Figure) -> Text {
  var bytes = List<u8>()
  for point in Set.of(figure.struts.keys().map(strut => strut.foot) + figure.crossings()) {
    struts =
      Axis.all.sum(axis => if figure.has_arm(point, axis.uphill()) { 1 << Int(axis) } else { 0 })
    stack = if figure.is_crossing(point) { packed(figure.stack(point)) } else { 0 }
    bytes.extend([point.a + sheet_radius, point.b + sheet_radius, struts, stack].map(n => u8(n)))
  }

  codec.base64_url(bytes)
}

// Returns none if the code is damaged.
pub fn decode(code: Str) -> Figure? {
  var struts = Set<Strut>(), stacks = Map<Point, Stack>()
  bytes = try codec.from_base64_exact(code, codec.base64_url_safe)
  for entry in bytes.chunks(4) {
    [a, b, rising, stack] = entry else return none
    foot = Point { a: Int(a) - sheet_radius, b: Int(b) - sheet_radius }
    for axis in Axis.all {
      if (rising >> Int(axis)) % 2 == 1 { struts.add(Strut { foot, axis }) }
    }

    if stack != 0 { stacks[foot] = try unpacked(stack) }
  }

  Figure.from_parts(struts, stacks)
}

fn packed(stack: Stack) -> Int {
  stack.x + stack.y * 4 + stack.z * 16 + (if stack.is_chosen { 64 } else { 0 })
}

fn unpacked(byte: Int) -> Stack? {
  (x, y, z) = (try Level.of(byte % 4), try Level.of(byte / 4 % 4), try Level.of(byte / 16 % 4))
  Stack { x, y, z, is_chosen: byte >= 64 }
}
