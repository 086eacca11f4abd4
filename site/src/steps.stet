// One step: a figure is followed into the next column, and judged there. Hints and walk-throughs
// both go by this.
import ./accounts { Account, stay_true }
import ./clues { Clues }
import ./figures { Figure }
import ./lineup { Lineup }
import ./memories { Memory }
import ./places { Dancer }
import ./sheet { Sheet }
import ./trials { Trial }

pub data Step {
  trial: Trial,
  figure: Figure,
  start: Lineup,
  // The column's own dancers have joined this, unless one of them is in the way.
  lineup: Lineup,
  // These are the pencilled dancers whom the step puts elsewhere, or whose places it takes.
  in_the_way: List<Dancer> = [],
  broken: List<Memory> = [],
}

pub fn Step.clashes(self) -> Bool { not @in_the_way.is_empty() or not @broken.is_empty() }

// This is the whole rule for a step. It speaks only of the step's own column, and its memories.
pub spec fn Step.is_judged_by(self, clues: Clues, sheet: Sheet) -> Bool {
  pencilled = sheet.columns.get(@trial.to()) else return false
  arriving = @start.through(@figure, direction: @trial.direction)
  is_blocked = any dancer in 0..8 { arriving.is_misfit(pencilled, dancer) }
  (every dancer in 0..8 {
    @in_the_way.has(dancer) == pencilled.is_misfit(arriving, dancer)
      and @lineup.place_of(dancer)
        == (arriving.place_of(dancer)
          else if is_blocked { none } else { pencilled.place_of(dancer) })
  })
    and @in_the_way.is_empty() == not is_blocked
    and every memory: Memory {
      @broken.has(memory)
        == (not is_blocked
          and clues.memories.has(memory)
          and memory.column == @trial.to()
          and memory.verdict(@lineup) == false)
    }
}

pub fn take_step(clues: Clues, sheet: Sheet, trial: Trial, start: Lineup, figure: Figure) -> Step {
  claim result.trial == trial and result.figure == figure and result.start == start
  claim if start.couples == sheet.columns[0].couples {
    result.lineup.couples == start.couples and result.is_judged_by(clues, sheet)
  }

  // Dancers who are in their true places never clash in a true figure, and stay in true places.
  // What's chosen or crossed out makes no difference.
  claim every account: Account {
    if account.has_dancers_of(sheet)
        and trial.keeps_to_clues(account, clues)
        and trial.starts_from(account, start)
        and figure == account.card[trial.call] {
      not result.clashes() and trial.next().starts_from(account, result.lineup)
    }
  } by {
    stay_true(account, trial, start)
  }

  pencilled = sheet.columns[trial.to()]
  arriving = start.through(figure, direction: trial.direction)
  in_the_way = dancers_in_the_way(pencilled, arriving)
  if not in_the_way.is_empty() {
    return Step { trial, figure, start, lineup: arriving, in_the_way }
  }

  lineup = pencilled.overlaid(arriving)
  Step { trial, figure, start, lineup, broken: clues.broken_by(trial.to(), lineup) }
}

fn dancers_in_the_way(pencilled: Lineup, arriving: Lineup) -> List<Dancer> {
  claim every dancer in 0..8 { result.has(dancer) == pencilled.is_misfit(arriving, dancer) }
  claim result.is_empty() == not any dancer in 0..8 { arriving.is_misfit(pencilled, dancer) }
  claim every whole: Lineup {
    if pencilled.is_part_of(whole) and arriving.is_part_of(whole) { result.is_empty() }
  }

  var found = List<Dancer>()
  for dancer in 0..pencilled.size() {
    place = pencilled.place_of(dancer) else continue
    is_elsewhere = (arriving.place_of(dancer) else place) != place
    if is_elsewhere or (arriving.dancer_at(place) else dancer) != dancer { found.push(dancer) }
  }

  found
}
