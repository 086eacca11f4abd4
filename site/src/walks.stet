// A walk-through tries figures one after another, without writing them down. It holds only what the
// player has tried, and is judged by the clues and the sheet that it's given. It never sees the
// answer.
import ./clues { Clues }
import ./figures { Direction, Figure }
import ./objections { Trial }
import ./sheet { Sheet }
import ./steps { Step, take_step }

// `first` crosses the first call. If the sheet has changed, `figures` may go on past a clash.
pub type Walk { pub readonly first: Trial, figures: List<Figure> = [] }

pub fn Walk.new(first: Trial) -> Walk { Walk { first } }

// Returns the first call of a walk from a column, or none if the card doesn't go on that way.
pub fn leaving(sheet: Sheet, column: Int, direction: Direction) -> Trial? {
  call = if direction == :forward { column } else { column - 1 }
  if 0 <= call < sheet.calls.size { Trial { call, direction } } else { none }
}

// Judges the walk as far as its first clash.
pub fn Walk.steps(self, clues: Clues, sheet: Sheet) -> List<Step> {
  var steps = List<Step>(), trial = @first, start = sheet.columns[@first.from()]
  for figure in @figures {
    step = take_step(clues, sheet, trial, start, figure)
    steps.push(step)
    if step.clashes() { break }
    (trial, start) = (trial.next(), step.lineup)
  }

  steps
}

// Returns the call that a figure would be added for, or none after a clash or at the card's end.
pub fn Walk.next(self, clues: Clues, sheet: Sheet) -> Trial? {
  steps = @steps(clues, sheet)
  last = steps.last() else return @first
  if last.clashes() { none } else { leaving(sheet, last.trial.to(), @first.direction) }
}

pub fn Walk.add(edit self, clues: Clues, sheet: Sheet, figure: Figure) {
  if @next(clues, sheet) is not none { @figures.push(figure) }
}

// Takes back the last step on show, along with any figures that its clash was hiding.
pub fn Walk.take_back(edit self, clues: Clues, sheet: Sheet) {
  shown = @steps(clues, sheet).size
  if shown > 0 { @figures.truncate(shown - 1) }
}
