import ./helpers { some_move }
import ./programme { Dance, all_dances }
import ./stretches { proved_calls }

fn hint_after(dance: Dance, moves: List<Move>) -> Hint {
  puzzle = dance.puzzle()
  var sheet = Sheet.blank(puzzle.clues)
  for move in moves { sheet.apply(move) }
  hint_for(puzzle, sheet) else panic("there should be a hint")
}

test "a mistake is pointed out before anything else" {
  expect hint_after(Dance {}, [:choose(2, :star)]).reasons == ["It wasn’t Half star."]
  expect hint_after(Dance {}, [:cross_out(1, [:reel, :star])]).move == :restore(1, :star)
  strays = hint_after(Dance {}, [:put(1, 0, 0), :put(1, 1, 1), :put(1, 2, 3), :put(1, 3, 2)])
  expect strays.reasons == ["Angus, Callum and Isla stood somewhere else."]
}

test "a hint says why each figure is ruled out" {
  hint = hint_after(Dance {}, [:put(2, 3, 5), :put(2, 0, 3), :put(3, 2, 4)])
  expect hint.nudge == "Try each call for figure 1, working forward from “Start”."
  expect hint.reasons == [
    "Strip the willow would leave Angus at bottom door and Isla at top door, against what Angus remembers.",
    "Half star would leave Angus at middle door and Isla at top window, against what Angus remembers.",
    "Half reel would leave Angus at bottom window and Isla at middle door, against what Angus remembers.",
  ]
}

test "a hint may reason backward from the final lineup" {
  hint = hint_after(Dance { evening: :hall }, [])
  expect hint.nudge == "Try each call for figure 5, working backward from “Finish”."
}

test "a hint follows the dancer who is in the grid, through one figure or two" {
  // Fergus begins at the bottom, and is at the top of the window side after two figures.
  dance = Dance { evening: :hogmanay, number: 7 }
  known: List<Move> = [:put(2, 0, 6), :put(4, 0, 7)]
  expect hint_after(dance, known).reasons[0]
    == "Cast off would leave Fergus at third window, and then no figure 2 fits the grid."
  expect hint_after(dance, known + [:choose(0, :reel), :carry(0, :forward)]).reasons[0]
    == "Cast off would leave Fergus at bottom window, but Fergus is already at top window."
}

test "a hint says who is in the way" {
  puzzle = Dance { evening: :wedding, number: 5 }.puzzle()
  var sheet = Sheet.blank(puzzle.clues)
  for _ in 0..3 {
    sheet.apply(hint_for(puzzle, sheet)?.move else panic("there should be a hint"))
  }

  expect hint_for(puzzle, sheet)?.reasons
    == ["Cross over would leave Rhona at bottom window, but Callum is in the way."]
}

data Tally { right: Int, wrong: Int }

// Counts the marks on a sheet, by whether each is true of the answer.
fn tally(puzzle: Puzzle, sheet: Sheet) -> Tally {
  var truths = List<Bool>()
  for call, marks in sheet.calls {
    if marks.chosen is some(figure) { truths.push(figure == puzzle.card[call]) }
    for figure in marks.crossed_out { truths.push(figure != puzzle.card[call]) }
  }

  for column, lineup in sheet.columns {
    for place in 0..lineup.size() {
      dancer = lineup.dancer_at(place) else continue
      truths.push(puzzle.lineups[column].dancer_at(place) == dancer)
    }
  }

  Tally { right: truths.count(it => it), wrong: truths.count(it => not it) }
}

test "hints lead from any muddle to the whole card" (index: u8, muddle: List<(u8, u8, u8)>) {
  set_time_limit(120s)
  puzzle = all_dances[Int(index) % all_dances.size].puzzle()
  var sheet = Sheet.blank(puzzle.clues)
  for (kind, a, b) in muddle { sheet.apply(some_move(puzzle.clues, kind, a, b)) }
  while hint_for(puzzle, sheet) is some(hint) {
    before = copy sheet
    sheet.apply(hint.move)
    expect sheet != before and not hint.reasons.is_empty()

    // The caller says that something's wrong just when it is, and each hint is a step nearer.
    (was, now) = (tally(puzzle, before), tally(puzzle, sheet))
    expect (hint.nudge.contains("amiss") or hint.nudge.contains("astray")) == (was.wrong > 0)
    if was.wrong > 0 {
      expect now.wrong < was.wrong and now.right == was.right
    } else {
      expect now.wrong == 0 and now.right > was.right
    }
  }

  expect not proved_calls(puzzle, sheet).has(false)
}
