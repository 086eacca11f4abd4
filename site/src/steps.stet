// One step of a walk-through: a figure is followed into the next column, and judged there.
import ./clues { Clues }
import ./figures { Figure }
import ./lineup { Lineup }
import ./memories { Memory }
import ./objections { Trial }
import ./places { Dancer }
import ./sheet { Sheet }

pub data Step {
  trial: Trial,
  figure: Figure,
  start: Lineup,
  // The column's own dancers have joined this, unless one of them is in the way.
  lineup: Lineup,
  // These are the pencilled dancers whom the step puts elsewhere, or whose places it takes.
  in_the_way: List<Dancer> = [],
  broken: List<Memory> = [],
}

pub fn Step.clashes(self) -> Bool { not @in_the_way.is_empty() or not @broken.is_empty() }

pub fn take_step(clues: Clues, sheet: Sheet, trial: Trial, start: Lineup, figure: Figure) -> Step {
  pencilled = sheet.columns[trial.to()]
  arriving = start.through(figure, direction: trial.direction)
  in_the_way: List<Dancer> = pencilled.placed().filter(it => is_in_the_way(pencilled, arriving, it))
  if not in_the_way.is_empty() {
    return Step { trial, figure, start, lineup: arriving, in_the_way }
  }

  lineup = pencilled.overlaid(arriving)
  broken = clues.memories.filter(it => it.column == trial.to() and it.verdict(lineup) == false)
  Step { trial, figure, start, lineup, broken }
}

fn is_in_the_way(pencilled: Lineup, arriving: Lineup, dancer: Dancer) -> Bool {
  place = pencilled.place_of(dancer) else return false
  (arriving.place_of(dancer) else place) != place
    or (arriving.dancer_at(place) else dancer) != dancer
}
