// A listener takes each hint at its word, and checks what was said against the plain model of the
// floor.
import random

import ./figures { Figure }
import ./hints { Hint, hint_for }
import ./memories { Memory }
import ./plain_floor { Floor, Leg, floor_of, is_broken, merged, place_in }
import ./programme { all_dances }
import ./puzzle { Puzzle }
import ./sheet { Move, Sheet }

const names: List<Text> = [
  "Angus", "Morag", "Callum", "Isla", "Dougal", "Kirsty", "Fergus", "Rhona",
]

// Returns what stands in each gap of a pattern such as "Where was _?", if the text has that form.
fn gaps(text: Str, pattern: Str) -> List<Text>? {
  parts = pattern.split('_').list()
  var rest: Text = try (try text.strip_prefix(parts[0])).strip_suffix(parts[parts.size - 1])
  var found = List<Text>()
  for part in parts[1..parts.size - 1] {
    (gap, after) = rest.cut_text(part)
    found.push(gap)
    rest = copy try after
  }

  found + [rest]
}

fn items_in(list: Str) -> List<Text> { list.replace(" and ", ", ").split_text(", ").map(it => it) }
fn number_in(text: Str) -> Int { text.to_int() else panic("not a number: {text}") }
fn dancer_named(name: Str) -> Int { names.find(name) else panic("not a dancer: {name}") }

fn figure_named(title: Str) -> Figure {
  Figure.all.first_where(it => it.title == title) else panic("not a figure: {title}")
}

fn tellers_in(testimony: Str) -> List<Int> {
  if gaps(testimony, "what _ remembers") is some([name]) { return [dancer_named(name)] }
  some([list]) = gaps(testimony, "what _ remember") else panic("not testimony: {testimony}")
  expect items_in(list).size > 1
  items_in(list).map(name => dancer_named(name))
}

// `heard` collects the kinds of sentence that have been checked.
data Listener { puzzle: Puzzle, sheet: Sheet, heard: Set<Text> = Set() }

fn Listener.floor(self, column: Int) -> Floor { floor_of(@sheet.columns[column]) }

fn Listener.figures_left(self, call: Int) -> List<Figure> {
  marks = @sheet.calls[call]
  @puzzle.clues.repertoire.filter(
    it => (marks.chosen else it) == it and not marks.crossed_out.has(it)
  )
}

fn Listener.place_named(self, name: Str) -> Int {
  rows = if @floor(0).size == 6 { "top middle bottom" } else { "top second third bottom" }
  places = rows.split(' ').list().flat_map(row => ["{row} window", "{row} door"])
  places.find(name.replace(" row,", "").replace(" side", "")) else panic("not a place: {name}")
}

fn Listener.leg_named(self, heading: Str) -> Leg {
  some([way, title]) = gaps(heading, "_ from “_”") else panic("not a heading: {heading}")
  from = match title {
    "Start" => 0
    "Finish" => @sheet.calls.size
    else => number_in(title.replace("After ", ""))
  }

  expect way is "forward" | "backward"
  Leg { from, to: if way == "forward" { from + 1 } else { from - 1 } }
}

// Returns the memories that the floor goes against, of those that the hint credits and points at.
fn Listener.broken(self, hint: Hint, tellers: [Int], column: Int, floor: Floor) -> List<Memory> {
  @puzzle.clues.memories.filter(
    it => hint.memories.has(it)
      and tellers.has(it.teller)
      and it.column == column
      and is_broken(it, floor)
  )
}

fn Listener.hear(edit self, hint: Hint) {
  if gaps(hint.nudge, "Try each call for figure _, working _._") is some([number, heading, extra]) {
    leg = @leg_named(heading)
    expect number_in(number) == leg.call() + 1 and hint.call == leg.call()
    struck = hint.reasons.map(reason => @hear_objection(hint, leg, reason))
    expect hint.move == :cross_out(leg.call(), struck)
    @watch_walks(hint, leg, struck)
    looks_ahead = hint.reasons.any(reason => reason.contains("and then"))
    expect extra == if looks_ahead { " You’ll need to look one figure further." } else { "" }
    return
  }

  expect hint.walks.is_empty()
  [reason] = hint.reasons else panic("there should be one reason")
  if gaps(hint.nudge, "What’s left for figure _?") is some([number]) {
    call = number_in(number) - 1
    [figure] = @figures_left(call) else panic("the others should be crossed out")
    expect reason == "All the others are crossed out, so it was {figure.title}."
    expect hint.move == :choose(call, figure) and hint.call == call
    @heard.add("last figure")
  } else if gaps(hint.nudge, "You know figure _. Follow it _.") is some([number, heading]) {
    leg = @leg_named(heading)
    expect number_in(number) == leg.call() + 1 and @sheet.calls[leg.call()].chosen is not none
    expect hint.move == :carry(leg.call(), if leg.is_forward() { :forward } else { :backward })
    expect hint.call == leg.call() and hint.column == leg.to
    @note(leg, "carry")
  } else if gaps(hint.nudge, "Follow _ _.") is some([name, heading]) {
    @hear_same_place(hint, dancer_named(name), @leg_named(heading), reason)
  } else if gaps(hint.nudge, "Where was _ after figure _?") is some([name, number]) {
    @hear_only_place(hint, dancer_named(name), number_in(number), reason)
  } else {
    panic("not a hint: {hint.nudge}")
  }
}

// Each reason's walk-through has to fail as the reason says, with nothing left for the player to
// try.
fn Listener.watch_walks(self, hint: Hint, leg: Leg, struck: [Figure]) {
  expect hint.walks.size == hint.reasons.size
  for index, shown in hint.walks {
    [step] = shown.steps(@puzzle.clues, @sheet) else panic("there should be one step")
    expect step.figure == struck[index]
      and step.trial.from() == leg.from
      and step.trial.to() == leg.to
    expect shown.failure(@puzzle.clues, @sheet, [step.figure])
      == if not hint.reasons[index].contains("and then") {
        :clash
      } else if @has_untested_rivals(leg.onward().call()) {
        :provisional_dead_end
      } else {
        :dead_end
      }
  }
}

fn Listener.has_untested_rivals(self, call: Int) -> Bool {
  marks = @sheet.calls[call]
  marks.chosen is not none and marks.crossed_out.size < @puzzle.clues.repertoire.size - 1
}

fn Listener.note(edit self, leg: Leg, kind: Str) {
  @heard.add("{kind}, {if leg.is_forward() { "forward" } else { "backward" }}")
}

fn Listener.hear_same_place(edit self, hint: Hint, dancer: Int, leg: Leg, reason: Str) {
  some([spot]) = gaps(reason, "Every figure that’s left leads to the _.") else panic("{reason}")
  place = @place_named(spot)
  left = @figures_left(leg.call())
  expect left.size > 1 and left.all(it => leg.follow(it, @floor(leg.from))[place] == dancer)
  expect hint.move == :put(leg.to, place, dancer)
  expect hint.call == leg.call() and hint.column == leg.to
  @note(leg, "same place")
}

fn Listener.hear_only_place(edit self, hint: Hint, dancer: Int, column: Int, reason: Str) {
  some([grounds, spot]) = gaps(reason, "_, the only place left is the _.") else panic("{reason}")
  is_bare = grounds == "Since nobody shares a place"
  tellers: List<Int> = if is_bare { [] } else { tellers_in(grounds.replace("Going by ", "")) }
  var free = List<Int>(), cited = List<Memory>()
  for place, occupant in @floor(column) {
    if occupant is not none { continue }
    var tried = @floor(column)
    tried[place] = dancer
    broken = @broken(hint, tellers, column, tried)
    if broken.is_empty() { free.push(place) }
    cited.extend(broken)
  }

  expect free == [@place_named(spot)] and hint.move == :put(column, free[0], dancer)
  expect tellers.all(teller => cited.any(it => it.teller == teller))
  expect hint.memories.all(it => cited.has(it)) and hint.column == column
  @heard.add(if is_bare { "last place" } else { "remembered place" })
}

// Checks one line of why a figure is ruled out, and returns that figure.
fn Listener.hear_objection(edit self, hint: Hint, leg: Leg, reason: Str) -> Figure {
  pattern = if leg.is_forward() { "_ would leave _, _." } else { "_ would need _, _." }
  some([title, whereabouts, trouble]) = gaps(reason, pattern) else panic("{reason}")
  figure = figure_named(title)
  expect @figures_left(leg.call()).has(figure)

  var said = List<Int?>.filled(@floor(0).size, none)
  for item in items_in(whereabouts) {
    some([name, spot]) = gaps(item, "_ at _") else panic("{reason}")
    said[@place_named(spot)] = dancer_named(name)
  }

  // Going by the sheet, everyone who is named would really be there.
  arrived = leg.follow(figure, @floor(leg.from))
  landing = merged(@floor(leg.to), arrived) else copy arrived
  expect every place, occupant in said { occupant is none or occupant == landing[place] }

  if gaps(trouble, "but _ is in the way") is some([name]) {
    place = place_in(@floor(leg.to), dancer_named(name)) else panic("{reason}")
    expect said[place] is some(mover) and mover != dancer_named(name)
    @note(leg, "in the way")
  } else if gaps(trouble, "but _ is already at _") is some([name, spot]) {
    expect @floor(leg.to)[@place_named(spot)] == dancer_named(name)
    expect place_in(said, dancer_named(name)) is some(place) and @floor(leg.to)[place] is none
    @note(leg, "somewhere else")
  } else if trouble.strip_prefix("against ") is some(testimony) {
    tellers = tellers_in(testimony)
    expect tellers.size == 1 and not @broken(hint, tellers, leg.to, said).is_empty()
    @note(leg, "against a memory")
  } else {
    some([which, evidence]) = gaps(trouble, "and then no figure _ fits _") else panic("{reason}")
    @hear_which_figures(leg.onward(), which)
    @hear_dead_end(hint, leg.onward(), landing, evidence)
  }

  figure
}

// A plain “no figure 3” speaks of all the dance's figures. If any is left out, the hint has to say
// so.
fn Listener.hear_which_figures(edit self, leg: Leg, which: Str) {
  left = @figures_left(leg.call())
  if which == "{leg.call() + 1}" {
    expect left == @puzzle.clues.repertoire
  } else {
    expect which == "{leg.call() + 1} that’s still open" and left != @puzzle.clues.repertoire
    @note(
      leg,
      if @sheet.calls[leg.call()].chosen is none { "some crossed out" } else { "one chosen" },
    )
  }
}

// Each figure has to fail on the evidence that's named, and all of that has to play a part.
fn Listener.hear_dead_end(edit self, hint: Hint, leg: Leg, start: Floor, evidence: Str) {
  tellers: List<Int> = if evidence == "the grid" {
    []
  } else {
    tellers_in(evidence.replace("both the grid and ", ""))
  }

  var uses_grid = false, cited = List<Memory>()
  for figure in @figures_left(leg.call()) {
    if merged(@floor(leg.to), leg.follow(figure, start)) is some(floor) {
      broken = @broken(hint, tellers, leg.to, floor)
      expect not broken.is_empty()
      cited.extend(broken)
    } else {
      uses_grid = true
    }
  }

  expect uses_grid == evidence.contains("the grid")
  expect tellers.all(teller => cited.any(it => it.teller == teller))
  @note(
    leg,
    "dead end in {if tellers.is_empty() { "grid" } else if uses_grid { "both" } else { "memories" }}",
  )
}

// Returns a sheet on which a player has made some marks of their own, all of them true.
fn head_start(puzzle: Puzzle, seed: Int, mark_count: Int) -> Sheet {
  var rng = random.new(seed), marks = List<Move>()
  for call, truth in puzzle.card {
    for figure in puzzle.clues.repertoire {
      marks.push(if figure == truth { :choose(call, figure) } else { :cross_out(call, [figure]) })
    }

    for dancer in 0..puzzle.clues.finish.size() {
      if puzzle.lineups[call].place_of(dancer) is some(place) {
        marks.push(:put(call, place, dancer))
      }
    }
  }

  var sheet = Sheet.blank(puzzle.clues)
  for move in rng.sample(marks, min(mark_count, marks.size)) { sheet.apply(move) }
  sheet
}

fn hear_all(puzzle: Puzzle, sheet: Sheet) -> Set<Text> {
  var listener = Listener { puzzle, sheet }
  while hint_for(puzzle, listener.sheet) is some(hint) {
    listener.hear(hint)
    listener.sheet.apply(hint.move)
  }

  expect listener.sheet.columns == puzzle.lineups
  expect listener.sheet.calls.filter_map(it => it.chosen) == puzzle.card
  listener.heard
}

test "every word of every dance's hints is true, and each kind of hint is heard" {
  set_time_limit(120s)
  var heard = Set<Text>()
  for seed, dance in all_dances {
    puzzle = dance.puzzle()
    for mark_count in [0, 4, 20] {
      for kind in hear_all(puzzle, head_start(puzzle, seed, mark_count)) { heard.add(kind) }
    }
  }

  // Someone is seldom in the way going backward, and none of the sheets above leads to that.
  rare = all_dances[25].puzzle()
  for kind in hear_all(rare, head_start(rare, 10, 3)) { heard.add(kind) }

  for kind in ["last figure", "last place", "remembered place"] { expect heard.has(kind) }
  for kind in [
    "carry",
    "same place",
    "in the way",
    "somewhere else",
    "against a memory",
    "dead end in grid",
    "dead end in memories",
    "dead end in both",
    "some crossed out",
    "one chosen",
  ] {
    expect heard.has("{kind}, forward") and heard.has("{kind}, backward")
  }
}

test "hints are true whatever the player has worked out" (index: u8, seed: Int, marks: u8) {
  set_time_limit(120s)
  puzzle = all_dances[Int(index) % all_dances.size].puzzle()
  _ = hear_all(puzzle, head_start(puzzle, seed, Int(marks) % 40))
}
