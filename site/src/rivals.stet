// Searches for a rival to a call: another account of it that the player could still believe. The
// hints' reasoner looks two figures ahead, as a person would, but this looks as far as it takes.
import ./accounts { Account, is_plausible, stay_true }
import ./clues { Clues }
import ./doubts { has_true_side, is_believable, is_rival, rival_has_false_figure, shows_working }
import ./figures { Figure }
import ./lineup { Lineup, full_is_whole, going_back_undoes }
import ./memories { Memory }
import ./places { Dancer }
import ./puzzle { Puzzle }
import ./sheet { Sheet }
import ./trials { Trial }

part proofs/rivals

// This is all that's taken from the sheet to reason with. It doesn't say which figure was chosen.
pub data Evidence { crossed_out: List<Figure>, is_worked_out: Bool }

// A call is worked out if its figure leads from one full lineup to the next, and no memory goes
// against either. It needn't be right, and the player can see all of this for themselves.
pub fn is_worked_out(clues: Clues, sheet: Sheet, call: Int) -> Bool {
  claim result == shows_working(clues, sheet, call)

  figure = sheet.calls[call].chosen else return false
  (before, after) = (sheet.columns[call], sheet.columns[call + 1])
  before.is_full()
    and before.through(figure) == after
    and clues.is_remembered(call, before)
    and clues.is_remembered(call + 1, after)
}

pub fn evidence_on(puzzle: Puzzle, sheet: Sheet) -> List<Evidence> {
  claim result.size == puzzle.clues.call_count and every call, marks in result {
    call < sheet.calls.size
      and marks.crossed_out == sheet.calls[call].crossed_out
      and marks.is_worked_out == shows_working(puzzle.clues, sheet, call)
  }

  // The evidence has all that the player could reason from, and no more.
  claim every account: Account {
    if sheet.is_for(puzzle.clues) {
      heeds(account, puzzle, result) == is_believable(account, puzzle, sheet)
    }
  }

  List.filled_by(puzzle.clues.call_count, call => Evidence {
    crossed_out: sheet.calls[call].crossed_out,
    is_worked_out: is_worked_out(puzzle.clues, sheet, call),
  })
}

// This says of the evidence what `is_believable` says of the sheet.
pub spec fn heeds(account: Account, puzzle: Puzzle, evidence: [Evidence]) -> Bool {
  account.has_plausible_lineups(puzzle.clues)
    and evidence.size == puzzle.card.size
    and every call, marks in evidence {
      heeds_call(account, puzzle, call, marks.crossed_out, marks.is_worked_out)
    }
}

spec fn heeds_call(
  account: Account,
  puzzle: Puzzle,
  call: Int,
  crossed_out: [Figure],
  is_worked_out: Bool,
) -> Bool {
  figure = account.card.get(call) else return false
  (figure == puzzle.card.get(call) or not crossed_out.has(figure))
    and (not is_worked_out or (puzzle.clues.repertoire.has(figure) and account.is_danced(call)))
}

// Says of each call whether it's worked out, and the evidence leaves no rival to it.
pub fn unrivaled_calls(puzzle: Puzzle, evidence: [Evidence]) -> List<Bool> {
  proved require evidence.size == puzzle.card.size
  claim result.size == evidence.size
  claim every call, marks in evidence {
    result[call]
      == (marks.is_worked_out and not any account: Account {
        heeds(account, puzzle, evidence) and is_rival(account, puzzle, call)
      })
  }

  List.filled_by(
    evidence.size,
    call => evidence[call].is_worked_out and find_rival(puzzle, evidence, call) is none,
  )
}

// Says whether the evidence leaves a figure possible for a call, when the lineup on one side of
// that call is beyond doubt. A rival then needs a false figure, so this crosses out all but the
// one.
pub fn could_be_called(puzzle: Puzzle, evidence: [Evidence], call: Int, figure: Figure) -> Bool {
  proved require evidence.size == puzzle.card.size and evidence.get(call)?.is_worked_out == true

  spec is_anchored = every account: Account {
    not heeds(account, puzzle, evidence) or has_true_side(account, puzzle, call)
  }

  claim if is_anchored {
    result == any account: Account {
      heeds(account, puzzle, evidence) and account.card.get(call) == figure
    }
  }

  // Nothing rules out the truth.
  prove heeds(puzzle.answer(), puzzle, evidence)
  if figure == puzzle.card[call] { return true }
  var narrowed: List<Evidence> = copy evidence
  narrowed[call].crossed_out += puzzle.clues.repertoire.filter(other => other != figure)
  prove every account: Account {
    heeds(account, puzzle, narrowed)
      == (heeds(account, puzzle, evidence)
        and (account.card.get(call) == figure or account.card.get(call) == puzzle.card[call]))
  }

  prove every account: Account {
    if is_anchored and heeds(account, puzzle, evidence) {
      is_rival(account, puzzle, call) == (account.card[call] != puzzle.card[call])
    }
  } by {
    rival_has_false_figure(account, puzzle, call)
  }

  find_rival(puzzle, narrowed, call) is not none
}

// A call that isn't worked out rules nothing out, so only the run of worked-out calls around this
// one has to be searched. That's quickest from a given lineup, if the run reaches one.
fn find_rival(puzzle: Puzzle, evidence: [Evidence], call: Int) -> Account? {
  proved require evidence.size == puzzle.card.size and evidence.get(call)?.is_worked_out == true
  claim if result is some(rival) {
    heeds(rival, puzzle, evidence) and is_rival(rival, puzzle, call)
  }

  claim every account: Account {
    if heeds(account, puzzle, evidence) and is_rival(account, puzzle, call) { result is not none }
  }

  clues = puzzle.clues
  search = Search { puzzle, evidence, call }
  if evidence[call..].all(marks => marks.is_worked_out) {
    return search.dance_on(Trial { call: evidence.size - 1, direction: :backward }, clues.finish)
  }

  match evidence[..call].find_last_where(marks => not marks.is_worked_out) {
    none => search.dance_on(Trial { call: 0, direction: :forward }, clues.opening())
    some(gap) => search.fill_and_dance_on(
      Trial { call: gap + 1, direction: :forward },
      Lineup.empty(clues.finish.couples),
    )
  }
}

// `call` is the one in question. The terms of its methods' claims are in proofs/rivals.stet.
data Search { puzzle: read Puzzle, evidence: [Evidence], call: Int }

// In the middle of the card, the dancers could start anywhere. This places them one at a time, and
// backs out as soon as those who are placed can't dance on.
fn Search.fill_and_dance_on(self, trial: Trial, lineup: Lineup) -> Account? {
  proved require @can_start(trial, lineup)
  claim if result is some(account) { @accepts(account, trial) }
  claim every account: Account {
    if @wants(account, trial, lineup) { result is not none }
  }

  found = try @dance_on(trial, lineup)
  dancer = next_to_place(@puzzle.clues, lineup) else return found

  // The true place comes first, since a rival is usually just a swap away from the truth.
  truth = @puzzle.lineups[trial.from()].place_of(dancer) else panic("a true lineup has everyone")
  places = lineup.free_places().sorted_by(place => place != truth)
  prove every account: Account {
    if @wants(account, trial, lineup) {
      account.lineups[trial.from()].place_of(dancer) is some(place) and places.has(place)
    }
  } by {
    rival_has_free_place(self, account, trial, lineup, dancer)
  }

  for tried, place in places {
    invariant every account: Account {
      if @wants(account, trial, lineup) {
        every it in places[..tried] { account.lineups[trial.from()].place_of(dancer) != it }
      }
    }

    var fuller = copy lineup
    fuller.put(dancer, place)

    if @fill_and_dance_on(trial, fuller) is some(rival) { return rival }
  }

  none
}

// Those who are most remembered go first, so that a dead end shows early.
fn next_to_place(clues: Clues, lineup: Lineup) -> Dancer? {
  claim (result is none) == lineup.is_full()
  claim if result is some(dancer) { dancer < lineup.size() and lineup.place_of(dancer) is none }

  waiting = Lineup.opening(lineup.couples).placed().filter(it => lineup.place_of(it) is none)
  waiting.max_by(dancer => clues.memories.count(memory => memory.dancers().has(dancer)))
}

// Tries every way to dance on to the end of the run, except through the true call in question from
// its true lineup. The account that's returned has the truth everywhere else.
fn Search.dance_on(self, trial: Trial, lineup: Lineup) -> Account? {
  proved require @can_start(trial, lineup)
  claim if lineup.is_full() and result is some(account) {
    @accepts(account, trial) and account.lineups[trial.from()] == lineup
  }

  claim every account: Account {
    if @wants(account, trial, lineup) { result is not none }
  }

  column = trial.from()
  if not could_stand(@puzzle, column, lineup) { return none }
  if @evidence.get(trial.call)?.is_worked_out != true {
    var account = Account { card: copy @puzzle.card, lineups: copy @puzzle.lineups }
    account.lineups[column] = lineup
    return account
  }

  for tried, figure in @puzzle.clues.repertoire {
    invariant every account: Account {
      if @wants(account, trial, lineup) {
        not @puzzle.clues.repertoire[..tried].has(account.card[trial.call])
      }
    }

    prove every account: Account {
      if @wants(account, trial, lineup) and account.card[trial.call] == figure {
        @wants(account, trial.next(), lineup.through(figure, direction: trial.direction))
          and not (trial.call == @call
            and figure == @puzzle.card[trial.call]
            and lineup == @puzzle.lineups[column])
      }
    } by {
      rival_dances_on(self, account, trial, lineup)
    }

    is_true = figure == @puzzle.card[trial.call]
    if not is_true and @evidence[trial.call].crossed_out.has(figure) { continue }
    if is_true and trial.call == @call and lineup == @puzzle.lineups[column] { continue }
    reached = lineup.through(figure, direction: trial.direction)
    var account = @dance_on(trial.next(), reached) else continue
    spec rest = account
    account.card[trial.call] = figure
    account.lineups[column] = lineup
    prove if lineup.is_full() { @accepts(account, trial) } by {
      step_is_accepted(self, trial, lineup, figure, rest, account)
    }

    return account
  }

  none
}

// Says whether the dancers who are placed go against no memory, and no given lineup.
fn could_stand(puzzle: Puzzle, column: Int, lineup: Lineup) -> Bool {
  proved require 0 <= column <= puzzle.card.size and lineup.couples == puzzle.clues.finish.couples
  claim if result and lineup.is_full() {
    is_plausible(puzzle.clues, column, lineup)
      and (0 < column < puzzle.card.size or lineup == puzzle.lineups[column])
  }

  claim every account: Account {
    if account.has_plausible_lineups(puzzle.clues) and lineup.is_part_of(account.lineups[column]) {
      result
    }
  }

  prove every memory in puzzle.clues.memories {
    if memory.column == column and lineup.is_full() { memory.verdict(lineup) is not none }
  } by {
    full_has_verdict(puzzle, memory, lineup)
  }

  is_given = column == 0 or column == puzzle.card.size
  (not is_given or lineup.is_part_of(puzzle.lineups[column]))
    and puzzle.clues.broken_by(column, lineup).is_empty()
}
