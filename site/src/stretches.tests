import ./clues { Clues }
import ./figures { Direction, Figure }
import ./lineup { dance_through }
import ./memories { Memory }
import ./programme { Dance, all_dances }
import ./sheet { ends_of }

expect join_up([]) == []

expect join_up([true, true, false, true])
  == [Stretch { from: 0, to: 2 }, Stretch { from: 3, to: 4 }]

fn example(memories: List<Memory>) -> Puzzle {
  finish = dance_through(3, [:cast, :corners, :star])[3]
  clues = Clues { call_count: 3, repertoire: [:cast, :star, :corners], finish, memories }
  Puzzle.of(clues) else panic("the example should have one answer")
}

// Both a cast and long corners would take dancer 0 to the bottom.
const vague = Memory { column: 1, teller: 0, scrap: :in_row(2) }
const exact = Memory { column: 1, teller: 0, scrap: :stood(4) }

fn with_first_call(puzzle: Puzzle) -> Sheet {
  var sheet = Sheet.blank(puzzle.clues)
  sheet.apply(:choose(0, :cast))
  sheet.apply(:carry(0, :forward))
  sheet
}

test "a call that a memory forces is proved, once everyone is in the grid" {
  puzzle = example([exact])
  var sheet = with_first_call(puzzle)
  expect proved_calls(puzzle, sheet) == [true, false, false]
  sheet.apply(:vacate(1, [2]))
  expect proved_calls(puzzle, sheet) == [false, false, false]
}

test "a lucky guess isn't proved until its rival is crossed out" {
  puzzle = example([vague])
  var sheet = with_first_call(puzzle)
  expect proved_calls(puzzle, sheet) == [false, false, false]
  sheet.apply(:cross_out(0, [:corners]))
  expect proved_calls(puzzle, sheet) == [true, false, false]
}

test "crossing out the true figure doesn't prove its rival" {
  puzzle = example([vague])
  var sheet = Sheet.blank(puzzle.clues)
  sheet.apply(:cross_out(0, [:cast, :star]))
  sheet.apply(:choose(0, :corners))
  sheet.apply(:carry(0, :forward))
  expect proved_calls(puzzle, sheet) == [false, false, false]
}

test "a stretch can be proved backward from the final lineup" {
  puzzle = example([vague, Memory { column: 2, teller: 1, scrap: :stood(0) }])
  var sheet = Sheet.blank(puzzle.clues)
  sheet.apply(:choose(2, :star))
  sheet.apply(:carry(2, :backward))
  expect proved_calls(puzzle, sheet) == [false, false, true]
}

// Chooses each call in turn from one end of the card, and carries the dancers through it.
fn worked(puzzle: Puzzle, direction: Direction, figures: [Figure]) -> Sheet {
  var sheet = Sheet.blank(puzzle.clues)
  for step, figure in figures {
    call = call_at(puzzle, direction, step)
    sheet.apply(:choose(call, figure))
    sheet.apply(:carry(call, direction))
  }

  sheet
}

fn call_at(puzzle: Puzzle, direction: Direction, step: Int) -> Int {
  if direction == :forward { step } else { puzzle.card.size - 1 - step }
}

test "a forced call doesn't show whether the guess before it was lucky" {
  // The memories allow either first call, and after either one, only a petronella.
  puzzle = Dance { number: 11 }.puzzle()
  guess = each(Figure.arch, Figure.petronella)
  sheet = worked(puzzle, :forward, [guess, :petronella])
  expect proved_calls(puzzle, sheet) == [false, false, false, false]
}

test "a call that's proved by looking ahead doesn't show whether the next guess was lucky" {
  // Only a half star can be followed by anything, but that may be a cast or a willow.
  puzzle = Dance { number: 5 }.puzzle()
  guess = each(Figure.cast, Figure.willow)
  expect proved_calls(puzzle, worked(puzzle, :forward, [:star])) == [false, false, false, false]
  sheet = worked(puzzle, :forward, [:star, guess])
  expect proved_calls(puzzle, sheet) == [true, false, false, false]
}

// Lists the ways to work in from one end that no memory along the way goes against.
fn tries(puzzle: Puzzle, direction: Direction, length: Int) -> List<List<Figure>> {
  if length == 0 { return [[]] }
  column = ends_of(call_at(puzzle, direction, length - 1), direction).1
  tries(puzzle, direction, length - 1)
    .flat_map(start => puzzle.clues.repertoire.map(figure => start + [figure]))
    .filter(it => puzzle.clues.is_remembered(column, worked(puzzle, direction, it).columns[column]))
}

test "in every dance, a lucky try is marked just as an unlucky one is" {
  set_time_limit(120s)
  (puzzle, direction) =
    (all_dances[each(0..48)].puzzle(), each(Direction.forward, Direction.backward))
  for length in 1..puzzle.card.size {
    rivals = tries(puzzle, direction, length)
    marks = rivals.map(it => proved_calls(puzzle, worked(puzzle, direction, it)))
    expect Set.of(marks).size == 1

    // A call counts only if the tries all agree on it, and does count if they always have.
    var is_settled = true
    for step in 0..length {
      is_proved = marks[0][call_at(puzzle, direction, step)]
      is_settled = is_settled and tries(puzzle, direction, step + 1).size == 1
      expect is_proved or not is_settled
      expect not is_proved or rivals.all(it => it[step] == rivals[0][step])
    }
  }
}
