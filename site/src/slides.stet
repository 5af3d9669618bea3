// Finds how far to slide some numbered pieces toward the eye, so that each leads those that it has
// to. It knows nothing of beams.
part proofs/slides

// The `front` piece has to slide at least `least` steps further than the `back` one, and not by
// just one of the numbers that are `barred`.
pub data Lead { front: Int, back: Int, least: Int, barred: List<Int> = [] }

pub data Slides { steps: Map<Int, Int> = Map() }

// A piece that isn't listed stays where it is.
pub fn Slides.of(self, piece: Int) -> Int { @steps.get(piece) else 0 }

fn Slides.gives(self, lead: Lead) -> Int { @of(lead.front) - @of(lead.back) }

pub spec fn Slides.reaches(self, lead: Lead) -> Bool {
  @of(lead.front) - @of(lead.back) >= lead.least
}

pub spec fn Slides.avoids(self, lead: Lead) -> Bool {
  every steps in lead.barred { @of(lead.front) - @of(lead.back) != steps }
}

spec fn Slides.reaches_all(self, leads: [Lead]) -> Bool {
  every lead in leads { @reaches(lead) }
}

pub spec fn Slides.keeps_all(self, leads: [Lead]) -> Bool {
  every lead in leads { @reaches(lead) and @avoids(lead) }
}

pub fn find_slides(leads: [Lead]) -> Slides? {
  claim if result is some(found) { found.keeps_all(leads) }
  claim if result is none {
    every other: Slides { not other.keeps_all(leads) }
  }

  slides = try shortest_slides(leads)
  lead = leads.first_where(it => it.barred.has(slides.gives(it))) else return slides

  // Any answer gives this lead either more than that or less.
  more = Lead { front: lead.front, back: lead.back, least: slides.gives(lead) + 1 }
  less = Lead { front: lead.back, back: lead.front, least: 1 - slides.gives(lead) }
  if find_slides(leads + [more]) is some(found) { return found }
  find_slides(leads + [less])
}

// This is Bellman and Ford's method, and pays no heed to what's barred. If there's an answer, each
// round settles at least one more piece.
fn shortest_slides(leads: [Lead]) -> Slides? {
  claim if result is some(found) { found.reaches_all(leads) }
  claim if result is none {
    every other: Slides { not other.reaches_all(leads) }
  }

  pieces = Set.of(leads.map(lead => lead.back)).keys()
  var slides = Slides {}
  for round in 0..=pieces.size {
    invariant every goal: Slides {
      if goal.reaches_all(leads) {
        round <= settled_count(slides, goal, leads, pieces) <= pieces.size
      }
    }

    spec before = slides
    slides.catch_up(leads)
    proof a_round_settles_a_piece(before, slides, leads, pieces)
    if leads.all(lead => slides.gives(lead) >= lead.least) { return slides }
  }

  none
}

// One round, in which each lead that falls short pushes its front piece forward.
fn Slides.catch_up(edit self, leads: [Lead]) {
  claim is_a_round(old self, self, leads)

  for lead in leads {
    invariant leaves_the_settled(old self, self, leads)

    if @gives(lead) < lead.least { @steps[lead.front] = @of(lead.back) + lead.least }
  }
}
