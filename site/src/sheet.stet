// The player's working: a grid of lineups, and a call between each column and the next.
import json { Json }

import ./clues { Clues }
import ./figures { Direction, Figure }
import ./lineup { Lineup }
import ./places { Dancer, Place }

pub data Call { chosen: Figure? = none, crossed_out: List<Figure> = [] }
pub Call is Json

// Call 0 leads from column 0 to column 1, and so on.
pub type Sheet { pub readonly columns: List<Lineup>, pub readonly calls: List<Call> }
  claim @columns.size == @calls.size + 1

pub type Move =
  | put(column: Int, place: Place, dancer: Dancer)
  | vacate(column: Int, places: List<Place>)
  | choose(call: Int, figure: Figure?)
  | cross_out(call: Int, figures: List<Figure>)
  | restore(call: Int, figure: Figure)
  | carry(call: Int, direction: Direction)

// Returns the column that a call is followed from, and the one that it's followed to.
pub fn ends_of(call: Int, direction: Direction) -> (Int, Int) {
  match direction {
    :forward => (call, call + 1)
    :backward => (call + 1, call)
  }
}

pub fn Sheet.blank(clues: Clues) -> Sheet {
  var columns = List.filled(clues.call_count + 1, Lineup.empty(clues.finish.couples))
  columns[0] = clues.opening()
  columns[clues.call_count] = clues.finish
  Sheet { columns, calls: List.filled(clues.call_count, Call {}) }
}

pub fn Sheet.is_given(self, column: Int) -> Bool { column == 0 or column == @calls.size }

pub fn Sheet.is_complete(self) -> Bool {
  @calls.all(call => call.chosen is not none) and @columns.all(lineup => lineup.is_full())
}

pub fn Sheet.apply(edit self, move: Move) {
  // No move disturbs the opening lineup or the final one.
  claim @columns.size == old @columns.size
  claim @columns.first() == (old @columns).first() and @columns.last() == (old @columns).last()

  match move {
    :put(column, place, dancer) => if not @is_given(column) { @columns[column].put(dancer, place) }
    :vacate(column, places) => if not @is_given(column) {
      for place in places { @columns[column].vacate(place) }
    }
    :choose(call, figure) => @calls[call].choose(figure)
    :cross_out(call, figures) => for figure in figures { @calls[call].cross_out(figure) }
    :restore(call, figure) => @calls[call].crossed_out.retain(other => other != figure)
    :carry(call, direction) => @carry(call, direction)
  }
}

// Follows everyone who is placed on one side of a call through its figure, to the other side.
fn Sheet.carry(edit self, call: Int, direction: Direction) {
  figure = @calls[call].chosen else return
  (from, to) = ends_of(call, direction)
  if @is_given(to) { return }
  @columns[to] = @columns[to].overlaid(@columns[from].through(figure, direction: direction))
}

fn Call.choose(edit self, figure: Figure?) {
  @chosen = figure
  @crossed_out.retain(other => other != figure)
}

fn Call.cross_out(edit self, figure: Figure) {
  if @chosen == figure { @chosen = none }
  if not @crossed_out.has(figure) { @crossed_out.push(figure) }
}

pub fn Call.options(self, repertoire: [Figure]) -> List<Figure> {
  if @chosen is some(figure) { return [figure] }
  repertoire.filter(figure => not @crossed_out.has(figure))
}

// Says whether a call's chosen figure disagrees with the dancers on either side of it.
pub fn Sheet.is_at_odds(self, call: Int) -> Bool {
  figure = @calls[call].chosen else return false
  @columns[call].through(figure).first_misfit(@columns[call + 1]) is not none
}
