// A walk-through tries figures one after another, without writing them down. It holds only what the
// player has tried, and is judged by the clues and the sheet that it's given. It never sees the
// answer.
import ./accounts { Account }
import ./clues { Clues }
import ./figures { Figure }
import ./objections { Objection }
import ./sheet { Call, Move, Sheet }
import ./steps { Step, take_step }
import ./trials { Trial }

// A path is the figures that lead from the beginning of a walk to some point in it.
pub type Path = List<Figure>

// `first` crosses the first call. If the sheet has changed, `figures` may go on past a clash.
pub type Walk { pub readonly first: Trial, figures: Path = [], tried: Set<Path> = Set() }

// In a dead end, every figure that's open for the next call has been tried, and has failed. A
// provisional one wouldn't be a dead end if no figure were chosen for any later call.
pub type Failure = clash | dead_end | provisional_dead_end

pub fn Walk.new(first: Trial) -> Walk { Walk { first } }

// Returns a walk of a figure that's been ruled out, with the tries that rule it out already made.
pub fn Walk.showing(objection: Objection) -> Walk {
  figures: Path = [objection.step.figure]
  var tried = Set.of([figures])
  for next in objection.onward { tried.add([objection.step.figure, next.figure]) }
  Walk { first: objection.step.trial, figures, tried }
}

pub fn Walk.begins_like(self, other: Walk) -> Bool {
  @first == other.first and @figures.first() == other.figures.first()
}

spec fn Walk.call_at(self, depth: Int) -> Int {
  if @first.direction == :forward { @first.call + depth } else { @first.call - depth }
}

spec fn Walk.has_figures_of(self, account: Account, path: [Figure]) -> Bool {
  every depth, figure in path { account.card.get(@call_at(depth)) == figure }
}

// Says whether an account could be the true one, with no mistake on the sheet, and has a path's
// figures.
spec fn Walk.is_true_in(
  self,
  account: Account,
  clues: Clues,
  sheet: Sheet,
  path: [Figure],
) -> Bool {
  account.is_possible(clues) and account.agrees_with(sheet) and @has_figures_of(account, path)
}

// Says whether a path has a possible account's figures, in place of a wrong choice for its first
// call. Anything may be pencilled or chosen, so long as the walk begins with dancers in their true
// places, as it does from Start or Finish, and no true figure is crossed out.
spec fn Walk.corrects_a_guess(
  self,
  account: Account,
  clues: Clues,
  sheet: Sheet,
  path: [Figure],
) -> Bool {
  guess = sheet.calls.get(@first.call)?.chosen else return false
  account.is_possible(clues)
    and sheet.is_for(clues)
    and account.survives_crossings_out(sheet)
    and (sheet.is_given(@first.from()) or @first.starts_from(account, sheet.columns[@first.from()]))
    and account.card.get(@first.call) != guess
    and @has_figures_of(account, path)
}

pub fn Walk.is_of_rival(self, sheet: Sheet) -> Bool { @begins_with_rival(sheet, @figures) }

// Says whether a path begins with another figure than the one that's chosen for the first call.
fn Walk.begins_with_rival(self, sheet: Sheet, path: [Figure]) -> Bool {
  chosen = sheet.calls[@first.call].chosen else return false
  (path.first() else chosen) != chosen
}

// Returns as much of the sheet as a path is judged by. What's pencilled ahead of a rival may have
// come from the very choice that it's to test, and so may the other choices.
fn Walk.sheet_to_go_by(self, sheet: Sheet, path: [Figure]) -> Sheet {
  claim if path.size > 0 and sheet.calls[@first.call].chosen is some(it) and it != path[0] {
    result.calls == sheet.calls.map(marks => Call { crossed_out: marks.crossed_out })
      and every column, lineup in result.columns {
        is_kept = column == 0 or column == sheet.calls.size or column == @first.from()
        if is_kept { lineup == sheet.columns[column] } else { lineup.is_empty() }
      }
  } else {
    result == sheet
  }

  if not @begins_with_rival(sheet, path) { return sheet }
  sheet.pencilled_only_in(@first.from()).without_choices()
}

// Judges the walk as far as its first clash.
pub fn Walk.steps(self, clues: Clues, sheet: Sheet) -> List<Step> {
  // Each step takes the next figure through the next call, from where the last one left off.
  claim result.size <= @figures.size and every depth, step in result {
    step.figure == @figures[depth]
      and step.trial == Trial { call: @call_at(depth), direction: @first.direction }
      and step.start
        == (if depth == 0 { sheet.columns[@first.from()] } else { result[depth - 1].lineup })
      and step.is_judged_by(clues, @sheet_to_go_by(sheet, @figures))
  }

  // The walk stops at its first clash, and nowhere else.
  claim every depth, step in result { depth == result.size - 1 or not step.clashes() }
  claim result.size == @figures.size or result.last()?.clashes() == true

  // With no mistake in what it goes by, a walk of the true figures never clashes.
  claim every account: Account {
    if @is_true_in(account, clues, @sheet_to_go_by(sheet, @figures), @figures) {
      every step in result {
        not step.clashes() and step.trial.next().starts_from(account, step.lineup)
      }
    }
  }

  @follow(clues, @sheet_to_go_by(sheet, @figures), @figures)
}

// Takes a path's steps as far as the first clash. `sheet` is the one that the path goes by.
fn Walk.follow(self, clues: Clues, sheet: Sheet, path: [Figure]) -> List<Step> {
  // The true figures keep the dancers in their true places, whatever is chosen.
  claim every account: Account {
    if account.agrees_but_for_choices(clues, sheet) and @has_figures_of(account, path) {
      every step in result {
        not step.clashes() and step.trial.next().starts_from(account, step.lineup)
      }
    }
  }

  var steps = List<Step>(), trial = @first, start = sheet.columns[@first.from()]
  for depth, figure in path {
    invariant steps.size == depth and start.couples == sheet.columns[0].couples
    invariant trial == Trial { call: @call_at(depth), direction: @first.direction }
    invariant start
      == if depth == 0 { sheet.columns[@first.from()] } else { steps[depth - 1].lineup }
    invariant every account: Account {
      if account.agrees_but_for_choices(clues, sheet) and @has_figures_of(account, path) {
        trial.starts_from(account, start)
      }
    }

    step = take_step(clues, sheet, trial, start, figure)
    steps.push(step)
    if step.clashes() { break }
    (trial, start) = (trial.next(), step.lineup)
  }

  steps
}

// Returns the call that a figure would be added for, or none after a clash or at the card's end.
pub fn Walk.next(self, clues: Clues, sheet: Sheet) -> Trial? {
  steps = @steps(clues, sheet)
  last = steps.last() else return @first
  if last.clashes() { none } else { Trial.leaving(sheet, last.trial.to(), @first.direction) }
}

pub fn Walk.add(edit self, clues: Clues, sheet: Sheet, figure: Figure) {
  if @next(clues, sheet) is none { return }
  @figures.push(figure)
  @tried.add(@figures)
}

// Takes back the last step on show, along with any figures that its clash was hiding.
pub fn Walk.take_back(edit self, clues: Clues, sheet: Sheet) {
  shown = @steps(clues, sheet).size
  if shown > 0 { @figures.truncate(shown - 1) }
}

// Goes back to where the walk began, and keeps what has been tried.
pub fn Walk.rewind(edit self) { @figures.clear() }

// Returns the moves that pencil in the steps on show.
pub fn Walk.moves(self, clues: Clues, sheet: Sheet) -> List<Move> {
  claim if @steps(clues, sheet) returns shown {
    result.size == 2 * shown.size and every depth, step in shown {
      result[2 * depth] == :choose(step.trial.call, step.figure)
        and result[2 * depth + 1] == :carry(step.trial.call, step.trial.direction)
    }
  }

  @steps(clues, sheet).flat_map(it => [
    Move.choose(it.trial.call, it.figure),
    :carry(it.trial.call, it.trial.direction),
  ])
}

// Returns the first figures that have failed whatever is chosen after them, and are still to be
// crossed out. Once a walk is under way, only its own is offered.
pub fn Walk.to_cross_out(self, clues: Clues, sheet: Sheet) -> List<Figure> {
  // If the pencilled dancers and the crossings out are right, the true figure is never offered,
  // whichever figures are chosen.
  claim every account: Account {
    if account.agrees_but_for_choices(clues, sheet) {
      every figure in result { account.card.get(@first.call) != figure }
    }
  }

  clues.repertoire.filter(
    it => (@figures.first() else it) == it
      and not sheet.calls[@first.call].crossed_out.has(it)
      and @failure(clues, sheet, [it]) is some(:clash | :dead_end)
  )
}

// Says how the last figure of a path has failed. Returns none unless it was tried, and has.
pub fn Walk.failure(self, clues: Clues, sheet: Sheet, path: Path) -> Failure? {
  // No figure is tried for the player.
  claim result is none or @tried.has(path)

  // On a sheet with no mistake, a walk of the true figures never fails, whatever else was tried.
  claim every account: Account {
    if @is_true_in(account, clues, sheet, path) { result is none }
  }

  // Nor does it fail in place of a wrong choice, whatever is pencilled ahead of it.
  claim every account: Account {
    if @corrects_a_guess(account, clues, sheet, path) { result is none }
  }

  // If only the chosen figures are wrong, it can be no worse than a provisional dead end.
  claim every account: Account {
    if @is_true_in(account, clues, sheet.without_choices(), path) {
      result is none | some(:provisional_dead_end)
    }
  }

  basis = @sheet_to_go_by(sheet, path)
  steps = @follow(clues, basis, path)

  // A figure that comes after a clash is never reached, so it hasn't failed.
  if steps.size < path.size { return none }
  @failure_from(clues, basis, path, try steps.last())
}

// This is the rule for failing. `failure` has found the path's last step and the sheet that it goes
// by, so this can go on through the later tries without walking each from the beginning.
fn Walk.failure_from(self, clues: Clues, sheet: Sheet, path: Path, step: Step) -> Failure? {
  claim result is none or @tried.has(path)

  // If the step leaves the dancers in their true places, only a wrong choice can fail it.
  claim every account: Account {
    if account.agrees_but_for_choices(clues, sheet)
        and not step.clashes()
        and step.trial.next().starts_from(account, step.lineup) {
      result is none or (result == :provisional_dead_end and not account.agrees_with(sheet))
    }
  }

  if not @tried.has(path) { return none }
  if step.clashes() { return :clash }
  next = try Trial.leaving(sheet, step.trial.to(), step.trial.direction)
  marks = sheet.calls[next.call]
  var rests_on_choice = false
  for done, figure in clues.repertoire {
    invariant every account: Account {
      if account.agrees_but_for_choices(clues, sheet)
          and next.starts_from(account, step.lineup)
          and clues.repertoire[..done].has(account.card[next.call]) {
        rests_on_choice and not account.agrees_with(sheet)
      }
    }

    if marks.crossed_out.has(figure) { continue }
    onward = take_step(clues, sheet, next, step.lineup, figure)
    failure = @failure_from(clues, sheet, copy path + [figure], onward)

    // It's a dead end only if every figure that's open has failed.
    is_open = marks.chosen is none or marks.chosen == figure
    if is_open and failure is none { return none }

    // With nothing chosen, any figure that isn't crossed out would be open, and have to fail too.
    if failure is none | some(:provisional_dead_end) { rests_on_choice = true }
  }

  if rests_on_choice { :provisional_dead_end } else { :dead_end }
}
