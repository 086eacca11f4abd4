// Picks a hint, and puts it into the caller's words.
import ./cast { name_of }
import ./clues { Clues }
import ./deductions { Deduction, Reasoner }
import ./lineup { Lineup }
import ./memories { Memory }
import ./objections { Objection }
import ./places { Dancer }
import ./puzzle { Puzzle }
import ./sheet { Call, Move, Sheet }
import ./steps { Step }
import ./trials { Trial }
import ./walks { Walk }
import ./words { place_name }

// A hint is given in stages: the nudge, then the reasons, and last the move.
pub data Hint {
  nudge: Text,
  reasons: List<Text>,
  // A “Try each call” hint has a walk-through for each of its reasons.
  walks: List<Walk> = [],
  move: Move,
  // These are the parts of the card to look at.
  call: Int? = none,
  column: Int? = none,
  memories: List<Memory> = [],
}

// Returns none only if the sheet is finished.
pub fn hint_for(puzzle: Puzzle, sheet: Sheet) -> Hint? {
  spec answer = puzzle.answer()

  // On a sheet with no mistake, a hint writes nothing false, and rubs nothing out.
  claim if answer.agrees_with(sheet) and result is some(hint) { answer.bears_out(hint.move) }

  // On any other, there's always a hint, and it rubs out a real mistake.
  claim if answer.has_shape_of(sheet) and not answer.agrees_with(sheet) {
    result is some(hint) and answer.is_correction(sheet, hint.move)
  }

  wrong_call(puzzle, sheet)
    else wrong_dancers(puzzle, sheet)
    else easiest_step(puzzle.clues, sheet).map(step => explain(puzzle.clues, sheet, step))
}

fn easiest_step(clues: Clues, sheet: Sheet) -> Deduction? {
  simple = Reasoner { clues, sheet, looks_ahead: false }
  Reasoner { clues, sheet, looks_ahead: not simple.conclusion().is_complete() }.next_step()
}

fn wrong_call(puzzle: Puzzle, sheet: Sheet) -> Hint? {
  claim if result is some(hint) { puzzle.answer().is_correction(sheet, hint.move) }
  claim (result is none) == every call, marks in sheet.calls {
    call < puzzle.card.size
      and (marks.chosen is none or marks.chosen == puzzle.card[call])
      and not marks.crossed_out.has(puzzle.card[call])
  }

  for call, marks in sheet.calls {
    truth = puzzle.card[call]
    nudge = "Something’s amiss with figure {call + 1}."
    if marks.chosen is some(figure) and figure != truth {
      return Hint { nudge, reasons: ["It wasn’t {figure.title}."], move: :choose(call, none), call }
    }

    if marks.crossed_out.has(truth) {
      reason = "You’ve crossed out {truth.title} too soon."
      return Hint { nudge, reasons: [reason], move: :restore(call, truth), call }
    }
  }

  none
}

fn wrong_dancers(puzzle: Puzzle, sheet: Sheet) -> Hint? {
  claim if result is some(hint) { puzzle.answer().is_correction(sheet, hint.move) }
  claim if puzzle.answer().has_shape_of(sheet) {
    (result is none)
      == every column, lineup in sheet.columns { lineup.is_part_of(puzzle.lineups[column]) }
  }

  for column, lineup in sheet.columns {
    strays: List<Dancer> =
      lineup.placed().filter(it => lineup.place_of(it) != puzzle.lineups[column].place_of(it))
    if strays.is_empty() { continue }
    return Hint {
      nudge: "Someone’s astray after figure {column}.",
      reasons: ["{words.list(strays.map(name_of))} stood somewhere else."],
      move: :vacate(column, strays.filter_map(it => lineup.place_of(it))),
      column,
    }
  }

  none
}

fn explain(clues: Clues, sheet: Sheet, step: Deduction) -> Hint {
  (couples, move) = (clues.finish.couples, step.move())
  match step {
    :last_figure(call, figure) => Hint {
      nudge: "What’s left for figure {call + 1}?",
      reasons: ["All the others are crossed out, so it was {figure.title}."],
      move,
      call,
    }
    :carry(trial) => Hint {
      nudge: "You know figure {trial.call + 1}. Follow it {heading(clues, trial)}.",
      reasons: ["Everyone who has a place on one side of a figure has a place on the other."],
      move,
      call: trial.call,
      column: trial.to(),
    }
    :only_place(column, dancer, place, memories) => Hint {
      nudge: "Where was {name_of(dancer)} after figure {column}?",
      reasons: ["{grounds(memories)}, the only place left is the {place_name(couples, place)}."],
      move,
      column,
      memories,
    }
    :same_place(trial, dancer, place) => Hint {
      nudge: "Follow {name_of(dancer)} {heading(clues, trial)}.",
      reasons: ["Every figure that’s left leads to the {place_name(couples, place)}."],
      move,
      call: trial.call,
      column: trial.to(),
    }
    :rule_out(trial, objections) => Hint {
      nudge: "Try each call for figure {trial.call + 1}, working {heading(clues, trial)}."
        + (if step.looks_ahead() { " You’ll need to look one figure further." } else { "" }),
      reasons: objections.map(objection => why_not(sheet, objection)),
      walks: objections.map(objection => Walk.showing(objection)),
      move,
      call: trial.call,
      memories: memories_in(objections.flat_map(objection => citations_for(sheet, objection))),
    }
  }
}

fn heading(clues: Clues, trial: Trial) -> Text {
  "{trial.direction.name} from “{words.column_title(clues.call_count, trial.from())}”"
}

fn grounds(memories: [Memory]) -> Text {
  if memories.is_empty() { "Since nobody shares a place" } else { "Going by {testimony(memories)}" }
}

fn testimony(memories: [Memory]) -> Text {
  tellers = distinct(memories.map(memory => memory.teller))
  "what {words.list(tellers.map(name_of))} {if tellers.size == 1 { "remembers" } else { "remember" }}"
}

// A walk-through shows all that a step clashes with, but a hint cites just one thing. A misfit is a
// dancer who would land somewhere that the grid doesn't allow.
type Citation = misfit(Dancer) | against(Memory)

fn cite(sheet: Sheet, step: Step) -> Citation {
  if step.broken.first() is some(memory) { return :against(memory) }
  misfit = step.lineup.first_misfit(sheet.columns[step.trial.to()])
  :misfit(misfit else panic("a clash that breaks no memory has someone in the way"))
}

fn citations_for(sheet: Sheet, objection: Objection) -> List<Citation> {
  if objection.is_dead_end() { return objection.onward.map(step => cite(sheet, step)) }
  [cite(sheet, objection.step)]
}

fn Citation.dancers(self) -> List<Dancer> {
  match self {
    :misfit(dancer) => [dancer]
    :against(memory) => memory.dancers()
  }
}

fn why_not(sheet: Sheet, objection: Objection) -> Text {
  step = objection.step
  cited = citations_for(sheet, objection)
  verb = if step.trial.direction == :forward { "leave" } else { "need" }
  outcome = "{step.figure.title} would {verb} {whereabouts(step.lineup, cited)}"
  if objection.is_dead_end() {
    next = step.trial.next().call
    proviso = if sheet.calls[next] == Call {} { "" } else { " that’s still open" }
    return "{outcome}, and then no figure {next + 1}{proviso} fits {evidence(cited)}."
  }

  match cited[0] {
    :misfit(dancer) =>
      "{outcome}, but {words.obstacle(sheet.columns[step.trial.to()], step.lineup, dancer)}."
    :against(_) => "{outcome}, against {evidence(cited)}."
  }
}

// Says where a lineup has the first few dancers who are cited.
fn whereabouts(lineup: Lineup, cited: [Citation]) -> Text {
  involved = distinct(cited.flat_map(it => it.dancers())).filter_map(dancer => {
    "{name_of(dancer)} at {words.short_place_name(lineup.couples, try lineup.place_of(dancer))}"
  })

  if involved.is_empty() {
    panic("with no mistake on the sheet, a clash involves someone who moved")
  }

  words.list(involved[..min(involved.size, 2)])
}

fn evidence(cited: [Citation]) -> Text {
  memories = memories_in(cited)
  if memories.is_empty() { return "the grid" }
  if memories.size == cited.size {
    testimony(memories)
  } else {
    "both the grid and {testimony(memories)}"
  }
}

fn memories_in(cited: [Citation]) -> List<Memory> {
  cited.filter_map(it => if it is :against(memory) { some(memory) } else { none })
}

fn distinct(dancers: [Dancer]) -> List<Dancer> {
  var found = List<Dancer>()
  for dancer in Set.of(dancers) { found.push(dancer) }
  found
}
