// Finds how far to slide some numbered pieces toward the eye, so that each leads those that it has
// to. It knows nothing of beams.

// The `front` piece has to slide at least `least` steps further than the `back` one, and not by
// just one of the numbers that are `barred`.
pub data Lead { front: Int, back: Int, least: Int, barred: List<Int> = [] }

pub data Slides { steps: Map<Int, Int> = Map() }

// A piece that isn't listed stays where it is.
pub fn Slides.of(self, piece: Int) -> Int { @steps.get(piece) else 0 }

fn Slides.gives(self, lead: Lead) -> Int { @of(lead.front) - @of(lead.back) }

fn Slides.reaches(self, lead: Lead) -> Bool { @gives(lead) >= lead.least }

// Returns none if it can't be done.
pub fn find_slides(leads: [Lead]) -> Slides? {
  slides = try shortest_slides(leads)
  lead = leads.first_where(it => it.barred.has(slides.gives(it))) else return slides

  // Any answer gives this lead either more than that or less.
  more = Lead { front: lead.front, back: lead.back, least: slides.gives(lead) + 1 }
  less = Lead { front: lead.back, back: lead.front, least: 1 - slides.gives(lead) }
  if find_slides(leads + [more]) is some(found) { return found }
  find_slides(leads + [less])
}

// This is Bellman and Ford's method, and pays no heed to what's barred. If there's an answer, each
// round brings at least one more piece to its place in it.
fn shortest_slides(leads: [Lead]) -> Slides? {
  var slides = Slides {}
  for _ in 0..=Set.of(leads.map(lead => lead.back)).size {
    if leads.all(lead => slides.reaches(lead)) { return slides }
    for lead in leads {
      if not slides.reaches(lead) { slides.steps[lead.front] = slides.of(lead.back) + lead.least }
    }
  }

  none
}
