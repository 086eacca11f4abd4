import ./clues { Card, Clues }
import ./deductions { Reasoner }
import ./memories { Memory }
import ./sheet { Sheet }

expect Set.of(all_dances.map(dance => dance.title())).size == 48
expect Dance { evening: :kitchen, number: 12 }.next() == Dance { evening: :hall, number: 1 }
expect Dance { evening: :hogmanay, number: 12 }.next() is none

// This model lists who is in each place, and shares no code with the lineups or the search.
fn is_true_of(memory: Memory, floor: [Int]) -> Bool {
  at = floor.find(memory.teller) else panic("a dancer has gone missing")
  match memory.scrap {
    :stood(place) => at == place
    :in_row(row) => at == row * 2 or at == row * 2 + 1
    :on_side(side) => [0, 2, 4, 6].has(at) == (side == :window)
    :opposite(other) => floor[at ^ 1] == other
    :held_hands(other) => floor.get(at - 2) == other or floor.get(at + 2) == other
  }
}

fn plain_search(clues: Clues, floor: [Int], card: Card) -> List<Card> {
  if clues.memories.any(it => it.column == card.size and not is_true_of(it, floor)) { return [] }
  if card.size == clues.call_count {
    ends_right = every place, dancer in floor { clues.finish.dancer_at(place) == dancer }
    return if ends_right { [card] } else { [] }
  }

  clues.repertoire.flat_map(figure => {
    var next = List.filled(floor.size, -1)
    for place, dancer in floor { next[figure.destination(floor.size / 2, place)] = dancer }
    plain_search(clues, next, card + [figure])
  })
}

fn expect_fair(puzzle: Puzzle, recipe: Recipe) {
  clues = puzzle.clues
  expect puzzle.card.size == recipe.call_count and clues.repertoire.size == recipe.figure_count
  expect clues.memories.size >= 4
  expect clues.memories.all(memory => 0 < memory.column < recipe.call_count)
  expect plain_search(clues, List.filled_by(recipe.couples * 2, it => it), []) == [puzzle.card]

  var reasoner = Reasoner { clues, sheet: Sheet.blank(clues), looks_ahead: recipe.hard_steps > 0 }
  while reasoner.next_step() is some(step) {
    reasoner.sheet.apply(step.move())
    for column, lineup in reasoner.sheet.columns {
      expect lineup.is_part_of(puzzle.lineups[column])
    }
  }

  expect reasoner.sheet.calls.filter_map(call => call.chosen) == puzzle.card
  expect reasoner.sheet.columns == puzzle.lineups
}

test "every dance has one answer, which can be reached without a guess" {
  set_time_limit(120s)
  dance = all_dances[each(0..48)]
  expect_fair(dance.puzzle(), recipe_for(dance.evening))
}

test "the setter makes a fair puzzle from any seed" (seed: Int, is_hard: Bool) {
  set_time_limit(120s)
  recipe = Recipe { ..recipe_for(:kitchen), hard_steps: if is_hard { 1 } else { 0 } }
  expect_fair(set_puzzle(recipe, seed), recipe)
}
