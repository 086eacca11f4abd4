import random { Rng }

import ./clues { Clues }
import ./figures { Direction, Figure }
import ./lineup { Lineup, dance_through }
import ./memories { Memory }
import ./naming { is_joined, rivals_left }
import ./places { Couples }
import ./programme { Dance, all_dances }

expect join_up([]) == []

expect join_up([true, true, false, true])
  == [Stretch { from: 0, to: 2 }, Stretch { from: 3, to: 4 }]

fn example(memories: List<Memory>) -> Puzzle {
  finish = dance_through(3, [:cast, :corners, :star])[3]
  clues = Clues { call_count: 3, repertoire: [:cast, :star, :corners], finish, memories }
  Puzzle.of(clues) else panic("the example should have one answer")
}

// Both a cast and long corners would take dancer 0 to the bottom.
const vague = Memory { column: 1, teller: 0, scrap: :in_row(2) }
const exact = Memory { column: 1, teller: 0, scrap: :stood(4) }

fn with_first_call(puzzle: Puzzle) -> Sheet {
  var sheet = Sheet.blank(puzzle.clues)
  sheet.apply(:choose(0, :cast))
  sheet.apply(:carry(0, :forward))
  sheet
}

test "a call that a memory forces is proved, once everyone is in the grid" {
  puzzle = example([exact])
  var sheet = with_first_call(puzzle)
  expect proved_calls(puzzle, sheet) == [true, false, false]
  sheet.apply(:vacate(1, [2]))
  expect proved_calls(puzzle, sheet) == [false, false, false]
}

test "a lucky guess isn't proved until its rival is crossed out" {
  puzzle = example([vague])
  var sheet = with_first_call(puzzle)
  expect proved_calls(puzzle, sheet) == [false, false, false]
  expect rivals_left(puzzle, sheet, 0) == [:corners]
  sheet.apply(:cross_out(0, [:corners]))
  expect proved_calls(puzzle, sheet) == [true, false, false]
  expect rivals_left(puzzle, sheet, 0) == []
}

test "crossing out the true figure doesn't prove its rival" {
  puzzle = example([vague])
  var sheet = Sheet.blank(puzzle.clues)
  sheet.apply(:cross_out(0, [:cast, :star]))
  sheet.apply(:choose(0, :corners))
  sheet.apply(:carry(0, :forward))
  expect proved_calls(puzzle, sheet) == [false, false, false]
}

test "a stretch can be proved backward from the final lineup" {
  puzzle = example([vague, Memory { column: 2, teller: 1, scrap: :stood(0) }])
  var sheet = Sheet.blank(puzzle.clues)
  sheet.apply(:choose(2, :star))
  sheet.apply(:carry(2, :backward))
  expect proved_calls(puzzle, sheet) == [false, false, true]
}

// Chooses each call in turn from one end of the card, and carries the dancers through it.
fn worked(puzzle: Puzzle, direction: Direction, figures: [Figure]) -> Sheet {
  var sheet = Sheet.blank(puzzle.clues)
  for step, figure in figures {
    call = call_at(puzzle, direction, step)
    sheet.apply(:choose(call, figure))
    sheet.apply(:carry(call, direction))
  }

  sheet
}

fn call_at(puzzle: Puzzle, direction: Direction, step: Int) -> Int {
  if direction == :forward { step } else { puzzle.card.size - 1 - step }
}

test "a forced call doesn't show whether the guess before it was lucky" {
  // The memories allow either first call, and after either one, only a petronella.
  puzzle = Dance { number: 11 }.puzzle()
  guess = each(Figure.arch, Figure.petronella)
  sheet = worked(puzzle, :forward, [guess, :petronella])
  expect proved_calls(puzzle, sheet) == [false, false, false, false]
}

test "a call that's proved by looking ahead doesn't show whether the next guess was lucky" {
  // Only a half star can be followed by anything, but that may be a cast or a willow.
  puzzle = Dance { number: 5 }.puzzle()
  guess = each(Figure.cast, Figure.willow)
  expect proved_calls(puzzle, worked(puzzle, :forward, [:star])) == [false, false, false, false]
  sheet = worked(puzzle, :forward, [:star, guess])
  expect proved_calls(puzzle, sheet) == [true, false, false, false]
}

// Lists the ways to work in from one end that no memory along the way goes against.
fn tries(puzzle: Puzzle, direction: Direction, length: Int) -> List<List<Figure>> {
  if length == 0 { return [[]] }
  column = Trial { call: call_at(puzzle, direction, length - 1), direction }.to()
  tries(puzzle, direction, length - 1)
    .flat_map(start => puzzle.clues.repertoire.map(figure => start + [figure]))
    .filter(it => puzzle.clues.is_remembered(column, worked(puzzle, direction, it).columns[column]))
}

test "in every dance, a lucky try is marked just as an unlucky one is" {
  set_time_limit(120s)
  (puzzle, direction) =
    (all_dances[each(0..48)].puzzle(), each(Direction.forward, Direction.backward))
  for length in 1..puzzle.card.size {
    rivals = tries(puzzle, direction, length)
    marks = rivals.map(it => proved_calls(puzzle, worked(puzzle, direction, it)))
    expect Set.of(marks).size == 1

    // A call counts only if the tries all agree on it, and does count if they always have.
    var is_settled = true
    for step in 0..length {
      is_proved = marks[0][call_at(puzzle, direction, step)]
      is_settled = is_settled and tries(puzzle, direction, step + 1).size == 1
      expect is_proved or not is_settled
      expect not is_proved or rivals.all(it => it[step] == rivals[0][step])
    }
  }
}

// A way is one version of some neighboring calls, with the lineups around them.
data Way { figures: List<Figure>, lineups: List<Lineup> }

// Lists every way to stand the set's first few dancers.
fn arrangements(couples: Couples, dancers: Int) -> List<Lineup> {
  if dancers == 0 { return [Lineup.empty(couples)] }
  var all = List<Lineup>()
  for others in arrangements(couples, dancers - 1) {
    for place in 0..couples * 2 {
      if others.dancer_at(place) is not none { continue }
      var lineup = copy others
      lineup.put(dancers - 1, place)
      all.push(lineup)
    }
  }

  all
}

// This slow model lists all the ways through a run of worked-out calls that the memories and the
// crossings out leave.
fn ways_through(puzzle: Puzzle, sheet: Sheet, run: Stretch) -> List<Way> {
  clues = puzzle.clues
  couples = clues.finish.couples
  starts: List<Lineup> = if run.from == 0 {
    [clues.opening()]
  } else if run.to == clues.call_count {
    leading_to_finish(clues, run.from)
  } else {
    arrangements(couples, couples * 2)
  }

  var ways = starts
    .filter(it => clues.is_remembered(run.from, it))
    .map(it => Way { figures: [], lineups: [it] })
  for call in run.from..run.to {
    left = clues.repertoire.filter(
      it => it == puzzle.card[call] or not sheet.calls[call].crossed_out.has(it)
    )
    ways = ways.flat_map(way => left.filter_map(figure => {
      next = way.lineups[way.figures.size].through(figure)
      if not clues.is_remembered(call + 1, next) { return none }
      if call + 1 == clues.call_count and next != clues.finish { return none }
      Way { figures: way.figures + [figure], lineups: way.lineups + [next] }
    }))
  }

  ways
}

fn leading_to_finish(clues: Clues, column: Int) -> List<Lineup> {
  if column == clues.call_count { return [clues.finish] }
  var found = Set<Lineup>()
  for after in leading_to_finish(clues, column + 1) {
    if not clues.is_remembered(column + 1, after) { continue }
    for figure in clues.repertoire { found.add(after.through(figure, direction: :backward)) }
  }

  var lineups = List<Lineup>()
  for lineup in found { lineups.push(lineup) }
  lineups
}

fn pencil_in(edit sheet: Sheet, run: Stretch, way: Way) {
  for step, figure in way.figures { sheet.apply(:choose(run.from + step, figure)) }
  for step, lineup in way.lineups {
    for dancer in 0..lineup.size() {
      place = lineup.place_of(dancer) else panic("a way places everyone")
      sheet.apply(:put(run.from + step, place, dancer))
    }
  }
}

// Works out each run in any way that fits, right or not. A call should count just when all the ways
// agree on it and its two lineups. Its rivals should be the other figures that those ways take.
fn expect_as_model(edit rng: Rng, puzzle: Puzzle, runs: [Stretch], crossed_in_ten: Int) {
  var sheet = Sheet.blank(puzzle.clues)
  for call in 0..puzzle.card.size {
    crossed = puzzle.clues.repertoire.filter(_ => rng.below(10) < crossed_in_ten)
    sheet.apply(:cross_out(call, crossed))
  }

  var expected = List.filled(puzzle.card.size, false), rivals = Map<Int, List<Figure>>()
  for run in runs {
    ways = ways_through(puzzle, sheet, run)
    taken = ways[rng.below(ways.size)]
    pencil_in(edit sheet, run, taken)
    for step, figure in taken.figures {
      expected[run.from + step] = ways.all(
        it => it.figures[step] == figure
          and it.lineups[step..step + 2] == taken.lineups[step..step + 2]
      )
      rivals[run.from + step] = puzzle.clues.repertoire
        .filter(it => it != figure and not sheet.calls[run.from + step].crossed_out.has(it))
        .filter(it => ways.any(way => way.figures[step] == it))
    }
  }

  expect proved_calls(puzzle, sheet) == expected
  for call, figures in rivals {
    if is_joined(expected, call) { expect rivals_left(puzzle, sheet, call) == figures }
  }
}

fn is_in_middle(puzzle: Puzzle, run: Stretch) -> Bool { 0 < run.from and run.to < puzzle.card.size }

test "in every dance, whichever calls are worked out, just those with no rival count" {
  set_time_limit(120s)
  index = each(0..48)
  puzzle = all_dances[index].puzzle()
  var rng = random.new(index)
  for bits in 0..1 << puzzle.card.size {
    runs = join_up(List.filled_by(puzzle.card.size, call => ((bits >> call) & 1) == 1))

    // The model is slow to stand eight dancers in every way, so the next test samples these.
    if puzzle.clues.finish.couples == 4 and runs.any(run => is_in_middle(puzzle, run)) { continue }
    for crossed_in_ten in [0, 3, 7, 10] { expect_as_model(edit rng, puzzle, runs, crossed_in_ten) }
  }
}

test "with four couples, so do those in the middle of the card" {
  set_time_limit(120s)
  index = each(24..48)
  puzzle = all_dances[index].puzzle()
  var rng = random.new(index)
  last = puzzle.card.size - 1
  from = 1 + rng.below(last - 1)
  expect_as_model(edit rng, puzzle, [Stretch { from, to: from + 1 + rng.below(last - from) }], 3)
  for crossed_in_ten in [7, 10] {
    expect_as_model(edit rng, puzzle, [Stretch { from: 1, to: last }], crossed_in_ten)
  }
}

test "a call in the middle counts alone, if the memories leave nobody anywhere else to stand" {
  truth = dance_through(3, [:cast, :corners, :star])
  pins = [(1, 0), (1, 1), (1, 2), (1, 3), (2, 0), (2, 4)].map(((column, teller)) => {
    place = truth[column].place_of(teller) else panic("a true lineup has everyone")
    Memory { column, teller, scrap: :stood(place) }
  })

  // Without the last memory, dancers 4 and 5 could swap.
  (count, is_proved) = each((6, true), (5, false))
  puzzle = example(pins[..count])
  var sheet = Sheet.blank(puzzle.clues)
  pencil_in(
    edit sheet,
    Stretch { from: 1, to: 2 },
    Way { figures: [:corners], lineups: truth[1..3] },
  )
  expect proved_calls(puzzle, sheet) == [false, is_proved, false]
}
