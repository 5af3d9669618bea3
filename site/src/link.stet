// A figure as a short code, to go in an address.
//
// A code is SIZE.CHECKSUM.BODY. The start of a body is often a figure too, so it takes the size to
// tell that the rest is missing.
//
// An older link's code is just a BODY, which never has a dot. Every link has its colors after its
// code, so an older one is taken as whole if those are there. Other damage to it can go unnoticed.
//
// In the body, each point that has something takes four bytes: its a and b, a bit for each strut
// that rises from it, and its stack. A stack has two bits for each level, and one to say that it
// was chosen by hand.
import codec
import crc
import ./figure { Figure }
import ./grid { Axis, Point, Strut, sheet_radius }
import ./materials { Material }
import ./stack { Level, Stack }

pub fn encode(figure: Figure) -> Text { sealed(encode_body(figure)) }

// Returns none if the code is damaged.
pub fn decode(code: Str) -> Figure? { decode_body(try unsealed(code)) }

// The part of a link that follows its question mark.
pub fn query(figure: Figure, colors: Material) -> Text {
  "figure={encode(figure)}&colors={colors.name}"
}

// The figure of a link that has this code and these colors, whether it's an older link or not.
pub fn shared_figure(code: Str, colors: Material?) -> Figure? {
  is_old_and_whole = not code.has('.') and colors is not none
  if is_old_and_whole { decode_body(code) } else { decode(code) }
}

pub proof fn a_cut_code_is_refused(figure: Figure, part: Str) {
  claim if encode(figure) returns code {
    if code.starts_with(part) and part != code { decode(part) is none }
  }

  if encode_body(figure) returns body {
    if sealed(body) returns code and code.starts_with(part) and part != code {
      a_cut_breaks_the_seal(body, code, part)
    }
  }
}

proof fn a_cut_breaks_the_seal(body: Str, code: Str, part: Str) {
  require code == sealed(body) and code.starts_with(part) and part != code
  claim unsealed(part) is none

  if part.cut('.') is (size, some(rest)) {
    prove code.cut('.').0 == "{body.size}"
    prove size == code.cut('.').0
    if rest.cut('.') is (_, some(left)) and code.cut('.').1 is some(all_the_rest) {
      prove all_the_rest.starts_with(rest)

      // The part has both dots, so it gives the whole body's size, and has less than that.
      prove left.size < body.size
    }
  }
}

fn sealed(body: Str) -> Text { "{body.size}.{checksum(body)}.{body}" }

fn unsealed(code: Str) -> Str? {
  (size, some(rest)) = code.cut('.') else return none
  (sum, some(body)) = rest.cut('.') else return none
  if size.to_int() == body.size and sum.to_int() == checksum(body) { body } else { none }
}

fn checksum(body: Str) -> Int { crc.crc32(0, body) }

fn encode_body(figure: Figure) -> Text {
  var bytes = List<u8>()
  for point in Set.of(figure.struts.keys().map(strut => strut.foot) + figure.crossings()) {
    struts =
      Axis.all.sum(axis => if figure.has_arm(point, axis.uphill()) { 1 << Int(axis) } else { 0 })
    stack = if figure.is_crossing(point) { packed(figure.stack(point)) } else { 0 }
    bytes.extend([point.a + sheet_radius, point.b + sheet_radius, struts, stack].map(n => u8(n)))
  }

  codec.base64_url(bytes)
}

// This can't tell whether the body has been cut short.
fn decode_body(body: Str) -> Figure? {
  var struts = Set<Strut>(), stacks = Map<Point, Stack>()
  bytes = try codec.from_base64_exact(body, codec.base64_url_safe)
  for entry in bytes.chunks(4) {
    [a, b, rising, stack] = entry else return none
    foot = Point { a: Int(a) - sheet_radius, b: Int(b) - sheet_radius }
    for axis in Axis.all {
      if (rising >> Int(axis)) % 2 == 1 { struts.add(Strut { foot, axis }) }
    }

    if stack != 0 { stacks[foot] = try unpacked(stack) }
  }

  Figure.from_parts(struts, stacks)
}

fn packed(stack: Stack) -> Int {
  stack.x + stack.y * 4 + stack.z * 16 + (if stack.is_chosen { 64 } else { 0 })
}

fn unpacked(byte: Int) -> Stack? {
  (x, y, z) = (try Level.of(byte % 4), try Level.of(byte / 4 % 4), try Level.of(byte / 16 % 4))
  Stack { x, y, z, is_chosen: byte >= 64 }
}
