import ./clues { Clues }
import ./lineup { dance_through }
import ./memories { Memory }

expect join_up([]) == []

expect join_up([true, true, false, true])
  == [Stretch { from: 0, to: 2 }, Stretch { from: 3, to: 4 }]

fn example(memories: List<Memory>) -> Puzzle {
  finish = dance_through(3, [:cast, :corners, :star])[3]
  clues = Clues { call_count: 3, repertoire: [:cast, :star, :corners], finish, memories }
  Puzzle.of(clues) else panic("the example should have one answer")
}

// Both a cast and long corners would take dancer 0 to the bottom.
const vague = Memory { column: 1, teller: 0, scrap: :in_row(2) }
const exact = Memory { column: 1, teller: 0, scrap: :stood(4) }

fn with_first_call(puzzle: Puzzle) -> Sheet {
  var sheet = Sheet.blank(puzzle.clues)
  sheet.apply(:choose(0, :cast))
  sheet.apply(:carry(0, :forward))
  sheet
}

test "a call that a memory forces is proved, once everyone is in the grid" {
  puzzle = example([exact])
  var sheet = with_first_call(puzzle)
  expect proved_calls(puzzle, sheet) == [true, false, false]
  sheet.apply(:vacate(1, [2]))
  expect proved_calls(puzzle, sheet) == [false, false, false]
}

test "a lucky guess isn't proved until its rival is crossed out" {
  puzzle = example([vague])
  var sheet = with_first_call(puzzle)
  expect proved_calls(puzzle, sheet) == [false, false, false]
  sheet.apply(:cross_out(0, [:corners]))
  expect proved_calls(puzzle, sheet) == [true, false, false]
}

test "crossing out the true figure doesn't prove its rival" {
  puzzle = example([vague])
  var sheet = Sheet.blank(puzzle.clues)
  sheet.apply(:cross_out(0, [:cast, :star]))
  sheet.apply(:choose(0, :corners))
  sheet.apply(:carry(0, :forward))
  expect proved_calls(puzzle, sheet) == [false, false, false]
}

test "a stretch can be proved backward from the final lineup" {
  puzzle = example([vague, Memory { column: 2, teller: 1, scrap: :stood(0) }])
  var sheet = Sheet.blank(puzzle.clues)
  sheet.apply(:choose(2, :star))
  sheet.apply(:carry(2, :backward))
  expect proved_calls(puzzle, sheet) == [false, false, true]
}
