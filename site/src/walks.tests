import ./cast { name_of }
import ./figures { Direction }
import ./helpers { rows_of }
import ./programme { Dance }
import ./sheet { Move }

// A walk-through, with the card that it's judged by.
data Table { clues: Clues, sheet: Sheet, walk: Walk }

// Wedding 5 goes Long corners, Strip the willow, Cast off, Strip the willow, Half star.
fn wedding(column: Int, direction: Direction, marks: List<Move> = []) -> Table {
  clues = Dance { evening: :wedding, number: 5 }.puzzle().clues
  var sheet = Sheet.blank(clues)
  for move in marks { sheet.apply(move) }
  first = Trial.leaving(sheet, column, direction) else panic("the card should go on")
  Table { clues, sheet, walk: Walk(first) }
}

fn Table.add(edit self, figures: [Figure]) {
  for figure in figures { @walk.add(@clues, @sheet, figure) }
}

fn Table.take_back(edit self) { @walk.take_back(@clues, @sheet) }

// Gives each step's lineup, and then whoever is in its way or remembers otherwise.
fn Table.story(self) -> List<Text> {
  @walk.steps(@clues, @sheet).map(step => {
    blockers = step.in_the_way.map(it => "{name_of(it)} in the way")
    tellers = step.broken.map(it => "against {name_of(it.teller)}")
    ([rows_of(step.lineup)] + blockers + tellers).join(", ")
  })
}

test "a walk can begin wherever the card goes on" {
  sheet = wedding(0, :forward).sheet
  expect Trial.leaving(sheet, 0, :backward) is none and Trial.leaving(sheet, 5, :forward) is none
  expect Trial.leaving(sheet, 4, :forward)?.call == 4
    and Trial.leaving(sheet, 1, :backward)?.call == 0
}

test "nothing can be added after a broken memory, until it's taken back" {
  var it = wedding(0, :forward)
  it.add([:cast, :cross])
  expect it.story() == ["CI DK FR AM, against Dougal"]
  it.take_back()
  it.add([:corners, :willow, :cast])
  expect it.story() == ["RM CI DK FA", "CI DK FA MR", "DK FA MR CI"]
}

test "every broken memory is given" {
  var it = wedding(5, :backward)
  it.add([:cross, :star])
  expect it.story() == ["MR FA IC DK", "AF RM IC DK, against Callum, against Angus"]
}

test "gaps stay gaps, until a column's own dancers fill them" {
  var it = wedding(2, :forward, marks: [:put(2, 7, 7), :put(3, 6, 2)])
  it.add([:cross])
  expect it.story() == [".. .. .. R., Callum in the way"]
  it.take_back()
  it.add([:cast, :willow, :cross])
  expect it.story()[2]
    == ".. R. .C .., Angus in the way, Callum in the way, Isla in the way, Rhona in the way"
  it.take_back()
  it.add([:star, :star])
  expect it.story() == [".. .. .R C.", ".. .R C. ..", "RM AF CI KD"]
}

test "a new clash hides the later steps, and taking it back drops them" {
  var it = wedding(0, :forward)
  it.add([:corners, :willow])
  it.sheet.apply(:put(1, 0, 0))
  expect it.story() == ["RM CI DK FA, Angus in the way"]
  takes_back = each(false, true)
  if takes_back { it.take_back() }
  it.sheet.apply(:vacate(1, [0]))
  expect it.story() == if takes_back { [] } else { ["RM CI DK FA", "CI DK FA MR"] }
}

fn Table.try_each(edit self, figures: [Figure]) {
  for figure in figures {
    @add([figure])
    @take_back()
  }
}

fn Table.failure(self, path: Path) -> Failure? { @walk.failure(@clues, @sheet, path) }

test "a figure fails only once it's been tried, and only while it clashes" {
  var it = wedding(0, :forward)
  expect it.failure([:cast]) is none
  it.try_each([:cast, :corners])
  expect it.failure([:cast]) == :clash and it.failure([:corners]) is none
  it.sheet.apply(:put(1, 0, 0))
  expect it.failure([:corners]) == :clash
  it.sheet.apply(:vacate(1, [0]))
  expect it.failure([:corners]) is none
}

test "a figure is a dead end once every open figure after it has failed" {
  var it = wedding(5, :backward)
  it.add([:cross])
  it.try_each([:cross, :cast, :willow, :star])
  expect it.failure([:cross]) is none
  way = each("try", "cross out", "choose")
  match way {
    "try" => it.try_each([:corners])
    "cross out" => it.sheet.apply(:cross_out(3, [:corners]))
    else => it.sheet.apply(:choose(3, :star))
  }

  expect it.failure([:cross]) == if way == "choose" { :provisional_dead_end } else { :dead_end }
}

test "a dead end is provisional though the choice that it rests on is two calls ahead" {
  var it = wedding(0, :forward, marks: [:cross_out(1, [:corners]), :choose(2, :cross)])
  it.add([:corners])
  it.try_each([:cross, :cast, :star])
  it.add([:willow, :cross])
  expect it.failure([:corners, :willow, :cross]) == :clash
  expect it.failure([:corners, :willow]) == :provisional_dead_end
  expect it.failure([:corners]) == :provisional_dead_end
  expect it.walk.to_cross_out(it.clues, it.sheet) == []
}

test "with every figure crossed out for the next call, a figure is a dead end at once" {
  var it = wedding(0, :forward, marks: [:cross_out(1, Figure.all)])
  it.add([:corners])
  expect it.failure([:corners]) == :dead_end
}

fn Table.try_everything(edit self) {
  if @walk.next(@clues, @sheet) is none { return }
  for figure in copy @clues.repertoire {
    @add([figure])
    @try_everything()
    @take_back()
  }
}

test "once every path is tried, only the true first figure is left, in every dance" {
  set_time_limit(120s)
  puzzle = programme.all_dances[each(0..48)].puzzle()
  (clues, sheet) = (puzzle.clues, Sheet.blank(puzzle.clues))
  for first in [
    Trial { call: 0, direction: :forward },
    Trial { call: clues.call_count - 1, direction: :backward },
  ] {
    var it = Table { clues, sheet, walk: Walk(first) }
    it.try_everything()
    expect clues.repertoire.filter(figure => it.failure([figure]) is none)
      == [puzzle.card[first.call]]
  }
}
