import ./clues { Card, Clues }
import ./deductions { Reasoner }
import ./hints { hint_for }
import ./memories { Memory }
import ./sheet { Sheet }

expect Set.of(all_dances.map(dance => dance.title())).size == 48
expect Dance { evening: :kitchen, number: 12 }.next() == Dance { evening: :hall, number: 1 }
expect Dance { evening: :hogmanay, number: 12 }.next() is none

// This model lists who is in each place, and shares no code with the lineups or the search.
fn is_true_of(memory: Memory, floor: [Int]) -> Bool {
  at = floor.find(memory.teller) else panic("a dancer has gone missing")
  match memory.scrap {
    :stood(place) => at == place
    :in_row(row) => at == row * 2 or at == row * 2 + 1
    :on_side(side) => [0, 2, 4, 6].has(at) == (side == :window)
    :opposite(other) => floor[at ^ 1] == other
    :held_hands(other) => floor.get(at - 2) == other or floor.get(at + 2) == other
  }
}

fn plain_search(clues: Clues, floor: [Int], card: Card) -> List<Card> {
  if clues.memories.any(it => it.column == card.size and not is_true_of(it, floor)) { return [] }
  if card.size == clues.call_count {
    ends_right = every place, dancer in floor { clues.finish.dancer_at(place) == dancer }
    return if ends_right { [card] } else { [] }
  }

  clues.repertoire.flat_map(figure => {
    var next = List.filled(floor.size, -1)
    for place, dancer in floor { next[figure.destination(floor.size / 2, place)] = dancer }
    plain_search(clues, next, card + [figure])
  })
}

fn expect_fair(puzzle: Puzzle, recipe: Recipe) {
  clues = puzzle.clues
  expect puzzle.card.size == recipe.call_count and clues.repertoire.size == recipe.figure_count
  expect clues.memories.size >= 4
  expect clues.memories.all(memory => 0 < memory.column < recipe.call_count)
  expect plain_search(clues, List.filled_by(recipe.couples * 2, it => it), []) == [puzzle.card]

  var reasoner = Reasoner { clues, sheet: Sheet.blank(clues), looks_ahead: recipe.hard_steps > 0 }
  var hard_steps = 0
  while reasoner.next_step() is some(step) {
    if step.looks_ahead() { hard_steps += 1 }
    reasoner.sheet.apply(step.move())
    for column, lineup in reasoner.sheet.columns {
      expect lineup.is_part_of(puzzle.lineups[column])
    }
  }

  expect hard_steps >= recipe.hard_steps
  expect reasoner.sheet.calls.filter_map(call => call.chosen) == puzzle.card
  expect reasoner.sheet.columns == puzzle.lineups
}

test "every dance has one answer, which can be reached without a guess" {
  set_time_limit(120s)
  dance = all_dances[each(0..48)]
  expect_fair(dance.puzzle(), recipe_for(dance.evening))
}

test "the setter makes a fair puzzle from any seed" (seed: Int, is_hard: Bool) {
  set_time_limit(120s)
  recipe = Recipe { ..recipe_for(:kitchen), hard_steps: if is_hard { 1 } else { 0 } }
  expect_fair(set_puzzle(recipe, seed), recipe)
}

// Says whether a dance falls to someone who never thinks past the figure in hand.
fn falls_one_at_a_time(clues: Clues) -> Bool {
  Reasoner { clues, sheet: Sheet.blank(clues), looks_ahead: false }.conclusion().is_complete()
}

// In the Village Hall you only "may have to" look ahead. Its other three dances have a long way
// round, by placing dancers on whom all the remaining figures agree.
test "the later evenings can't be solved without looking ahead" {
  set_time_limit(120s)
  (evening, needing_it) = each(
    (Evening.kitchen, List<Int>()),
    (:hall, [1, 4, 5, 6, 8, 9, 10, 11, 12]),
    (Evening.wedding, List.filled_by(12, it => it + 1)),
    (Evening.hogmanay, List.filled_by(12, it => it + 1)),
  )
  stubborn = evening.dances().filter(dance => not falls_one_at_a_time(dance.puzzle().clues))
  expect stubborn.map(dance => Int(dance.number)) == needing_it
}

fn hints_that_look_ahead(puzzle: Puzzle) -> Int {
  var sheet = Sheet.blank(puzzle.clues), count = 0
  while hint_for(puzzle, sheet) is some(hint) {
    if hint.nudge.ends_with("You’ll need to look one figure further.") { count += 1 }
    sheet.apply(hint.move)
  }

  count
}

test "each evening's hints look ahead more than the last's, and only where a dance needs it" {
  set_time_limit(120s)
  var totals = List.filled(Evening.all.size, 0)
  for dance in all_dances {
    puzzle = dance.puzzle()
    count = hints_that_look_ahead(puzzle)
    expect (count == 0) == falls_one_at_a_time(puzzle.clues)
    totals[Int(dance.evening)] += count
  }

  expect 0 == totals[0] and totals[0] < totals[1] < totals[2] < totals[3]
}
