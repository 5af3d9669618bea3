// The drawings that other figures have replaced, from the oldest. Each is kept as a link's code,
// which is far shorter than its JSON. Undo doesn't outlast its tab, and these do.
import json { Json }

pub data Shelf { codes: List<Text> = [] }
pub Shelf is Json

// A drawing that's there already stays where it is.
pub fn Shelf.put(edit self, code: Str, place: Size) {
  claim @codes.has(code)
  claim @without(code) == (old self).without(code)
  claim if old @codes.has(code) {
    @codes == old @codes
  } else {
    @codes.count(other => other == code) == 1
  }

  if not @codes.has(code) { @codes.insert(min(place, @codes.size), code) }
}

// A drawing is named by its code, since another tab may have changed its place. Returns where it
// was, or none if it had gone already.
pub fn Shelf.remove(edit self, code: Str) -> Size? {
  claim @codes == (old self).without(code)
  claim (result is none) == not old @codes.has(code)

  place = @codes.find(code)
  @codes.retain(other => other != code)
  place
}

spec fn Shelf.without(self, code: Str) -> [Text] { @codes.filter(other => other != code) }
