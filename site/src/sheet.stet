// The player's working: a grid of lineups, and a call between each column and the next.
import json { Json }

import ./accounts { Account, stay_true }
import ./clues { Clues }
import ./figures { Direction, Figure }
import ./lineup { Lineup }
import ./places { Dancer, Place }
import ./trials { Trial }

pub data Call { chosen: Figure? = none, crossed_out: List<Figure> = [] }
pub Call is Json

// Call 0 leads from column 0 to column 1, and so on.
pub type Sheet { pub readonly columns: List<Lineup>, pub readonly calls: List<Call> }
  claim @columns.size == @calls.size + 1
  claim every lineup in @columns { lineup.couples == @columns[0].couples }
  // A figure is never both chosen and crossed out.
  claim every marks in @calls { marks.is_consistent() }

pub type Move =
  | put(column: Int, place: Place, dancer: Dancer)
  | vacate(column: Int, places: List<Place>)
  | choose(call: Int, figure: Figure?)
  | cross_out(call: Int, figures: List<Figure>)
  | restore(call: Int, figure: Figure)
  | carry(call: Int, direction: Direction)

pub fn Sheet.blank(clues: Clues) -> Sheet {
  claim result.calls.size == clues.call_count and result.columns[clues.call_count] == clues.finish
  claim clues.call_count == 0 or result.columns[0] == clues.opening()
  claim every column in 1..clues.call_count { result.columns[column].is_empty() }
  claim every marks in result.calls { marks == Call {} }

  var columns = List.filled(clues.call_count + 1, Lineup.empty(clues.finish.couples))
  columns[0] = clues.opening()
  columns[clues.call_count] = clues.finish
  Sheet { columns, calls: List.filled(clues.call_count, Call {}) }
}

// A sheet is for a puzzle if it has that puzzle's given lineups, and calls only its figures.
pub spec fn Sheet.is_for(self, clues: Clues) -> Bool {
  @calls.size == clues.call_count
    and @columns[0] == clues.opening()
    and @columns[clues.call_count] == clues.finish
    and every marks in @calls {
      marks.chosen is none or any figure in clues.repertoire { marks.chosen == figure }
    }
}

pub fn Sheet.is_given(self, column: Int) -> Bool { column == 0 or column == @calls.size }

pub fn Sheet.is_complete(self) -> Bool {
  @calls.all(call => call.chosen is not none) and @columns.all(lineup => lineup.is_full())
}

pub fn Sheet.without_choices(self) -> Sheet {
  Sheet { ..self, calls: @calls.map(marks => Call { ..marks, chosen: none }) }
}

// Returns this sheet with nobody pencilled, except in one column.
pub fn Sheet.pencilled_only_in(self, kept: Int) -> Sheet {
  var sheet = copy self
  for column in 1..@calls.size {
    if column != kept { sheet.columns[column] = Lineup.empty(@columns[0].couples) }
  }

  sheet
}

// Says whether this has another sheet's given lineups, and all of its crossings out.
pub spec fn Sheet.keeps_marks_of(self, earlier: Sheet) -> Bool {
  @calls.size == earlier.calls.size
    and @columns[0] == earlier.columns[0]
    and @columns[@calls.size] == earlier.columns[@calls.size]
    and every call, marks in earlier.calls {
      every figure in marks.crossed_out { @calls[call].crossed_out.has(figure) }
    }
}

pub fn Sheet.apply(edit self, move: Move) {
  // No move disturbs the opening lineup or the final one.
  claim @columns.size == old @columns.size
  claim @columns.first() == (old @columns).first() and @columns.last() == (old @columns).last()

  // A move does just what it says, and leaves every other mark alone.
  claim every column, lineup in @columns {
    every dancer in 0..8 {
      lineup.place_of(dancer) == (old self).place_after(move, column, dancer)
    }
  }

  claim every call, marks in @calls { marks.chosen == (old self).choice_after(move, call) }
  claim every call, marks in @calls {
    every figure: Figure {
      marks.crossed_out.has(figure) == (old self).is_crossed_after(move, call, figure)
    }
  }

  // A true move never brings in a mistake.
  claim every account: Account {
    if account.agrees_with(old self) and account.bears_out(move) {
      account.agrees_with(self) and @keeps_marks_of(old self)
    }
  }

  match move {
    :put(column, place, dancer) => if not @is_given(column) { @columns[column].put(dancer, place) }
    :vacate(column, places) => if not @is_given(column) { @columns[column].vacate_all(places) }
    :choose(call, figure) => @calls[call].choose(figure)
    :cross_out(call, figures) => @calls[call].cross_out(figures)
    :restore(call, figure) => @calls[call].crossed_out.retain(other => other != figure)
    :carry(call, direction) => @carry(Trial { call, direction })
  }
}

spec fn Sheet.place_after(self, move: Move, column: Int, dancer: Dancer) -> Place? {
  lineup = @columns.get(column) else return none
  was = lineup.place_of(dancer)
  if column == 0 or column == @calls.size { return was }
  match move {
    :put(at, place, newcomer) if at == column => if dancer == newcomer {
      place
    } else if was == place {
      none
    } else {
      was
    }
    :vacate(at, places) if at == column => if was is some(place) and places.has(place) {
      none
    } else {
      was
    }
    :carry(call, :forward) if call + 1 == column and @calls[call].chosen is some(figure) =>
      lineup.place_under(@columns[call].through(figure), dancer)
    :carry(call, :backward) if call == column and @calls[call].chosen is some(figure) =>
      lineup.place_under(@columns[call + 1].through(figure, direction: :backward), dancer)
    else => was
  }
}

spec fn Sheet.choice_after(self, move: Move, call: Int) -> Figure? {
  was = @calls.get(call)?.chosen
  match move {
    :choose(at, figure) if at == call => figure
    :cross_out(at, figures) if at == call and was is some(figure) and figures.has(figure) => none
    else => was
  }
}

spec fn Sheet.is_crossed_after(self, move: Move, call: Int, figure: Figure) -> Bool {
  was = @calls.get(call) is some(marks) and marks.crossed_out.has(figure)
  match move {
    :cross_out(at, figures) if at == call => was or figures.has(figure)
    :choose(at, chosen) if at == call => was and chosen != figure
    :restore(at, restored) if at == call => was and restored != figure
    else => was
  }
}

// Follows everyone who is placed on one side of a call through its figure, to the other side.
fn Sheet.carry(edit self, trial: Trial) {
  figure = @calls[trial.call].chosen else return
  (from, to) = (trial.from(), trial.to())
  if @is_given(to) { return }
  carried = @columns[from].through(figure, direction: trial.direction)
  prove every account: Account {
    if account.agrees_with(self) and account.is_danced(trial.call) {
      carried.is_part_of(account.lineups[to])
    }
  } by {
    stay_true(account, trial, @columns[from])
  }

  @columns[to] = @columns[to].overlaid(carried)
}

spec fn Call.is_consistent(self) -> Bool {
  not (@chosen is some(figure) and @crossed_out.has(figure))
}

fn Call.choose(edit self, figure: Figure?) {
  @chosen = figure
  @crossed_out.retain(other => other != figure)
}

fn Call.cross_out(edit self, figures: [Figure]) {
  claim every it: Figure {
    @crossed_out.has(it) == ((old @crossed_out).has(it) or figures.has(it))
  }

  claim @chosen == if old @chosen is some(it) and figures.has(it) { none } else { old @chosen }

  for figure in figures {
    if @chosen == figure { @chosen = none }
    if not @crossed_out.has(figure) { @crossed_out.push(figure) }
  }
}

pub fn Call.options(self, repertoire: [Figure]) -> List<Figure> {
  if @chosen is some(figure) { return [figure] }
  repertoire.filter(figure => not @crossed_out.has(figure))
}

// Says whether a call's chosen figure disagrees with the dancers on either side of it.
pub fn Sheet.is_at_odds(self, call: Int) -> Bool {
  // A sheet with no mistake is never told that it doesn't fit.
  claim every account: Account {
    if account.agrees_with(self) and account.is_danced(call) { not result }
  } by {
    stay_true(account, Trial { call, direction: :forward }, @columns[call])
  }

  // Between two full lineups, every figure that doesn't lead from one to the other is marked.
  claim if @calls[call].chosen is some(it)
      and @columns[call].is_full()
      and @columns[call + 1].is_full() {
    result == (@columns[call].through(it) != @columns[call + 1])
  }

  figure = @calls[call].chosen else return false
  @columns[call].through(figure).first_misfit(@columns[call + 1]) is not none
}
