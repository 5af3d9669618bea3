type Piece = Int where 0 <= it <= 3
type Few = Int where -3 <= it <= 3
data Wish { front: Piece, back: Piece, least: Few, barred: List<Few> }

fn suits(slides: [Int], leads: [Lead]) -> Bool {
  leads.all(lead => {
    steps = slides[lead.front] - slides[lead.back]
    steps >= lead.least and not lead.barred.has(steps)
  })
}

// No two pieces that are next in depth need be more than four steps apart.
fn can_be_suited(leads: [Lead]) -> Bool {
  for b in -12..=12 {
    for c in -12..=12 {
      for d in -12..=12 {
        if suits([0, b, c, d], leads) { return true }
      }
    }
  }

  false
}

test "slides are found just when trying them all finds some" (wishes: List<Wish>) {
  leads = wishes.first_items(6).map(wish => Lead {
    front: wish.front,
    back: wish.back,
    least: wish.least,
    barred: wish.barred.map(steps => Int(steps)),
  })

  if find_slides(leads) is some(slides) {
    expect suits(List.filled_by(4, piece => slides.of(piece)), leads)
  } else {
    expect not can_be_suited(leads)
  }
}

test "a lead is cut back, if there's no room beyond a number that's barred" {
  leads = [Lead { front: 0, back: 1, least: -2, barred: [0] }, Lead { front: 1, back: 0, least: 0 }]
  expect find_slides(leads).map(slides => slides.gives(leads[0])) == -1
}

test "a long chain is slid in full, even if it's listed from the front" {
  leads = List.filled_by(50, i => Lead { front: i, back: i + 1, least: 2 })
  expect find_slides(leads)?.of(0) == 100
}
