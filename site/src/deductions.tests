import ./lineup { dance_through }

// The dance is a cast and then a half star, unless another card is given.
fn reasoner(memories: List<Memory>, card: List<Figure> = [:cast, :star]) -> Reasoner {
  finish = dance_through(3, card)[card.size]
  clues = Clues {
    call_count: card.size,
    repertoire: [:cross, :cast, :willow, :star],
    finish,
    memories,
  }

  Reasoner { clues, sheet: Sheet.blank(clues), looks_ahead: false }
}

fn moves(take reasoner: Reasoner) -> List<Move> { reasoner.work_through().map(step => step.move()) }

test "a remembered place is written in, and then rules out the figures that miss it" {
  expect moves(reasoner([Memory { column: 1, teller: 0, scrap: :stood(4) }])) == [
    :put(1, 4, 0),
    :cross_out(0, [:cross, :willow, :star]),
    :choose(0, :cast),
    :carry(0, :forward),
    :cross_out(1, [:cross, :cast, :willow]),
    :choose(1, :star),
  ]
}

test "it works backward from the final lineup when that says more" {
  // Three figures would take dancer 2 to the top, but only a star brings him back to the middle.
  made = moves(reasoner([Memory { column: 1, teller: 2, scrap: :in_row(0) }]))
  expect made[..3]
    == [:cross_out(1, [:cross, :cast, :willow]), :choose(1, :star), :carry(1, :backward)]
}

test "a dancer is placed if every figure that's left agrees" {
  var narrowed = reasoner([], card: [:cast, :star, :cross])
  narrowed.sheet.apply(:cross_out(0, [:cross, :star]))
  expect narrowed.next_step() == :same_place(Trial { call: 0, direction: :forward }, 2, 0)
}

test "with no memories it has to look ahead" {
  expect reasoner([]).next_step() is none
  patient = Reasoner { ..reasoner([]), looks_ahead: true }
  expect patient.conclusion().calls.map(it => it.chosen) == [:cast, :star]
}
