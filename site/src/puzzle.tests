import ./memories { Memory }

// Crossing and then casting ends just as casting and then crossing does.
fn two_ways() -> Clues {
  Clues {
    call_count: 2,
    repertoire: [:cross, :cast, :star],
    finish: dance_through(3, [:cross, :cast])[2],
  }
}

test "clues that two cards fit aren't a puzzle" {
  expect two_ways().fitting_cards() == [[:cross, :cast], [:cast, :cross]]
  expect Puzzle.of(two_ways()) is none
}

test "a memory from between the two calls tells the cards apart" {
  memory = Memory { column: 1, teller: 0, scrap: :in_row(2) }
  expect Puzzle.of(Clues { ..two_ways(), memories: [memory] })?.card == some([:cast, :cross])
}

test "clues that no card fits aren't a puzzle" {
  memory = Memory { column: 1, teller: 0, scrap: :stood(2) }
  expect Puzzle.of(Clues { ..two_ways(), memories: [memory] }) is none
}
