// Finds the next step that a person could take, using only the clues and what's on the sheet. It
// never sees the answer.
import ./accounts { Account, stay_true }
import ./clues { Clues }
import ./figures { Direction, Figure }
import ./memories { Memory, verdict_stands }
import ./objections { Objection, is_blocked, objections_to }
import ./places { Dancer, Place }
import ./sheet { Move, Sheet }
import ./trials { Trial }

pub type Deduction =
  // Every other figure is crossed out.
  | last_figure(call: Int, figure: Figure)
  // The call is known, so the dancers can be followed through it.
  | carry(Trial)
  // Each of the dancer's other places is taken, or goes against one of these memories.
  | only_place(column: Int, dancer: Dancer, place: Place, memories: List<Memory>)
  // All of the figures that are left take the dancer to the same place.
  | same_place(trial: Trial, dancer: Dancer, place: Place)
  | rule_out(trial: Trial, objections: List<Objection>)

pub spec fn Deduction.holds_in(self, account: Account) -> Bool {
  match self {
    :last_figure(call, figure) => account.card.get(call) == figure
    :carry(trial) => account.is_danced(trial.call)
    :only_place(column, dancer, place, _) => account.lineups.get(column)?.place_of(dancer) == place
    :same_place(trial, dancer, place) => account.lineups.get(trial.to())?.place_of(dancer) == place
    :rule_out(trial, objections) => account.card.get(trial.call) is some(figure)
      and objections.all(it => it.step.figure != figure)
  }
}

pub fn Deduction.move(self) -> Move {
  claim every account: Account {
    if @holds_in(account) { account.bears_out(result) }
  }

  match self {
    :last_figure(call, figure) => :choose(call, figure)
    :carry(trial) => :carry(trial.call, trial.direction)
    :only_place(column, dancer, place, _) => :put(column, place, dancer)
    :same_place(trial, dancer, place) => :put(trial.to(), place, dancer)
    :rule_out(trial, objections) => :cross_out(trial.call, objections.map(it => it.step.figure))
  }
}

pub fn Deduction.looks_ahead(self) -> Bool {
  self is :rule_out(_, objections) and objections.any(it => it.is_dead_end())
}

pub data Reasoner { clues: Clues, sheet: Sheet, looks_ahead: Bool = true }

// Says whether an account could be the true one, for all that the reasoner is allowed to see.
pub spec fn Reasoner.allows(self, account: Account) -> Bool {
  account.is_possible(@clues) and account.agrees_with(@sheet)
}

// Says that none of the three plainest steps is left to take at a call.
pub spec fn Reasoner.has_exhausted(self, trial: Trial) -> Bool {
  @is_chosen_if_alone(trial.call) and @is_carried(trial) and @is_weeded(trial)
}

spec fn Reasoner.is_left(self, call: Int, figure: Figure) -> Bool {
  marks = @sheet.calls.get(call) else return false
  marks.chosen is none and @clues.repertoire.has(figure) and not marks.crossed_out.has(figure)
}

spec fn Reasoner.is_chosen_if_alone(self, call: Int) -> Bool {
  marks = @sheet.calls.get(call) else return true
  marks.chosen is not none or @clues.repertoire.count(it => not marks.crossed_out.has(it)) != 1
}

spec fn Reasoner.is_carried(self, trial: Trial) -> Bool {
  figure = @sheet.calls.get(trial.call)?.chosen else return true
  @sheet.columns[trial.from()].through(figure, direction: trial.direction)
    .is_part_of(@sheet.columns[trial.to()])
}

spec fn Reasoner.is_weeded(self, trial: Trial) -> Bool {
  every figure in @clues.repertoire {
    not (@is_left(trial.call, figure) and is_blocked(@clues, @sheet, trial, figure))
  }
}

pub spec fn Reasoner.is_done(self) -> Bool {
  every trial: Trial { not @has_call(trial.call) or @has_exhausted(trial) }
}

// The easier kinds of step come first, except for `same_place`, which seldom leads anywhere.
pub fn Reasoner.next_step(self) -> Deduction? {
  claim if result is none { @is_done() }

  // It never guesses: a step holds in every account that's still possible.
  claim every account: Account {
    if @allows(account) and result is some(step) { step.holds_in(account) }
  }

  easy = @last_figure() else @carry() else @only_place() else @rule_out(looks_ahead: false)
  easy else (if @looks_ahead { @rule_out(looks_ahead: true) } else { none }) else @same_place()
}

// Takes steps until none is left, and returns them.
pub fn Reasoner.work_through(edit self) -> List<Deduction> {
  claim identical(self, Reasoner { ..old self, sheet: @sheet })
  claim @is_done()
  claim every account: Account {
    if (old self).allows(account) {
      account.agrees_with(@sheet) and @sheet.keeps_marks_of(old @sheet)
    }
  }

  var steps = List<Deduction>()
  while @next_step() is some(step) {
    @sheet.apply(step.move())
    steps.push(step)
  }

  steps
}

pub fn Reasoner.conclusion(take self) -> Sheet {
  claim Reasoner { ..old self, sheet: result }.is_done()
  claim every account: Account {
    if (old self).allows(account) {
      account.agrees_with(result) and result.keeps_marks_of(old @sheet)
    }
  }

  _ = @work_through()
  @sheet
}

fn Reasoner.has_call(self, call: Int) -> Bool { 0 <= call < @clues.call_count }

fn Reasoner.options(self, call: Int) -> List<Figure> {
  @sheet.calls[call].options(@clues.repertoire)
}

fn Reasoner.trials(self) -> List<Trial> {
  claim every trial: Trial { result.has(trial) == @has_call(trial.call) }

  var trials = List<Trial>()
  for call in 0..@clues.call_count {
    invariant every trial: Trial { trials.has(trial) == (0 <= trial.call < call) }

    for direction in Direction.all { trials.push(Trial { call, direction }) }
  }

  trials
}

fn Reasoner.last_figure(self) -> Deduction? {
  claim if result is none {
    every call in 0..@sheet.calls.size { @is_chosen_if_alone(call) }
  }

  claim every account: Account {
    if @allows(account) and result is some(step) { step.holds_in(account) }
  }

  for call, marks in @sheet.calls {
    if marks.chosen is not none { continue }
    if @options(call) is [figure] { return :last_figure(call, figure) }
  }

  none
}

fn Reasoner.carry(self) -> Deduction? {
  claim if result is none {
    every trial: Trial { not @has_call(trial.call) or @is_carried(trial) }
  }

  claim every account: Account {
    if @allows(account) and result is some(step) { step.holds_in(account) }
  }

  for trial in @trials() {
    figure = @sheet.calls[trial.call].chosen else continue
    carried = @sheet.columns[trial.from()].through(figure, direction: trial.direction)
    if not carried.is_part_of(@sheet.columns[trial.to()]) { return :carry(trial) }
  }

  none
}

fn Reasoner.only_place(self) -> Deduction? {
  claim every account: Account {
    if @allows(account) and result is some(step) { step.holds_in(account) }
  }

  for column, lineup in @sheet.columns {
    for dancer in 0..lineup.size() {
      if lineup.place_of(dancer) is not none { continue }
      if @only_place_for(column, dancer) is some(step) { return step }
    }
  }

  none
}

fn Reasoner.only_place_for(self, column: Int, dancer: Dancer) -> Deduction? {
  proved require 0 <= column < @sheet.columns.size and dancer < @sheet.columns[column].size()
  proved require @sheet.columns[column].place_of(dancer) is none
  claim every account: Account {
    if @allows(account) and result is some(step) { step.holds_in(account) }
  }

  pencilled = @sheet.columns[column]
  var only: Place? = none
  var reasons = List<Memory>()
  for place in 0..pencilled.size() {
    invariant every account: Account {
      if @allows(account)
          and account.lineups[column].place_of(dancer) is some(truth)
          and truth < place {
        only == truth
      }
    }

    if pencilled.dancer_at(place) is not none { continue }
    var tried = copy pencilled
    tried.put(dancer, place)
    broken = @clues.broken_by(column, tried).first()
    prove every account: Account {
      if @allows(account) and account.lineups[column].place_of(dancer) == place { broken is none }
    } by {
      prove tried.is_part_of(account.lineups[column])
      if broken is some(memory) { verdict_stands(memory, tried, account.lineups[column]) }
    }

    if broken is some(memory) {
      if not reasons.has(memory) { reasons.push(memory) }
    } else if only is none {
      only = place
    } else {
      return none
    }
  }

  :only_place(column, dancer, try only, reasons)
}

fn Reasoner.same_place(self) -> Deduction? {
  claim every account: Account {
    if @allows(account) and result is some(step) { step.holds_in(account) }
  }

  for trial in @trials() {
    start = @sheet.columns[trial.from()]
    for dancer in 0..start.size() {
      if @sheet.columns[trial.to()].place_of(dancer) is not none { continue }
      place = start.place_of(dancer) else continue
      ends = @options(trial.call).map(it => it.follow(start.couples, place, trial.direction))
      end = ends.first() else continue
      if ends.all(other => other == end) {
        prove every account: Account {
          if @allows(account) { account.lineups[trial.to()].place_of(dancer) == end }
        } by {
          stay_true(account, trial, start)
          prove @options(trial.call).has(account.card[trial.call])
        }

        return :same_place(trial, dancer, end)
      }
    }
  }

  none
}

// Picks the trial that leaves the fewest figures standing.
fn Reasoner.rule_out(self, looks_ahead: Bool) -> Deduction? {
  claim if result is none and not looks_ahead {
    every trial: Trial { not @has_call(trial.call) or @is_weeded(trial) }
  }

  claim every account: Account {
    if @allows(account) and result is some(step) { step.holds_in(account) }
  }

  var best: Deduction? = none
  var fewest_left = Int.max_value()
  trials = @trials()
  for tried, trial in trials {
    invariant if best is none and not looks_ahead {
      fewest_left == Int.max_value() and every it in trials[..tried] { @is_weeded(it) }
    }

    if looks_ahead and not @has_call(trial.next().call) { continue }
    if @sheet.columns[trial.from()].is_empty() { continue }
    objections = objections_to(@clues, @sheet, trial, looks_ahead)
    left = @options(trial.call).size - objections.size
    if not objections.is_empty() and left < fewest_left {
      fewest_left = left
      best = :rule_out(trial, objections)
    }
  }

  best
}
