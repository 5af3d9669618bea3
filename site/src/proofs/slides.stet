part of slides

// Take any answer as the goal. A piece is settled if it's at least as far along toward that as each
// piece that's pushing another, since a push never takes a piece further along than its pusher.
spec fn is_settled(slides: Slides, goal: Slides, leads: [Lead], piece: Int) -> Bool {
  every lead in leads {
    slides.reaches(lead) or way_to_go(slides, goal, piece) <= way_to_go(slides, goal, lead.back)
  }
}

spec fn way_to_go(slides: Slides, goal: Slides, piece: Int) -> Int {
  goal.of(piece) - slides.of(piece)
}

spec fn settled_count(slides: Slides, goal: Slides, leads: [Lead], pieces: [Int]) -> Int {
  pieces.count(piece => is_settled(slides, goal, leads, piece))
}

spec fn leaves_the_settled(before: Slides, after: Slides, leads: [Lead]) -> Bool {
  (every piece: Int { after.of(piece) >= before.of(piece) }) and every goal: Slides {
    every piece: Int {
      if goal.reaches_all(leads) and is_settled(before, goal, leads, piece) {
        after.of(piece) == before.of(piece) and is_settled(after, goal, leads, piece)
      }
    }
  }
}

// After a round, a lead can only fall short if its back piece has moved.
spec fn is_a_round(before: Slides, after: Slides, leads: [Lead]) -> Bool {
  leaves_the_settled(before, after, leads) and every lead in leads {
    after.reaches(lead) or after.of(lead.back) > before.of(lead.back)
  }
}

proof fn some_pusher_is_settled(slides: Slides, goal: Slides, leads: [Lead]) {
  claim slides.reaches_all(leads) or any lead in leads {
    not slides.reaches(lead) and is_settled(slides, goal, leads, lead.back)
  }

  if leads.size > 0 { some_pusher_is_settled(slides, goal, leads[1..]) }
}

proof fn a_round_settles_a_piece(before: Slides, after: Slides, leads: [Lead], pieces: [Int]) {
  require is_a_round(before, after, leads) and every lead in leads { pieces.has(lead.back) }
  claim every goal: Slides {
    if goal.reaches_all(leads) and not after.reaches_all(leads) {
      settled_count(before, goal, leads, pieces)
        < settled_count(after, goal, leads, pieces)
        <= pieces.size
    }
  } by {
    some_pusher_is_settled(after, goal, leads)
  }
}
