part of rivals

// The search passes over no rival as it crosses a worked-out call.
proof fn rival_dances_on(search: Search, account: Account, trial: Trial, lineup: Lineup) {
  require search.can_start(trial, lineup) and search.wants(account, trial, lineup)
  require search.evidence.get(trial.call)?.is_worked_out == true

  spec figure = account.card[trial.call]
  spec puzzle = search.puzzle
  claim search.wants(account, trial.next(), lineup.through(figure, direction: trial.direction))
  claim trial.call != search.call
    or figure != puzzle.card[trial.call]
    or lineup != puzzle.lineups[trial.from()]

  prove account.is_danced(trial.call)
  stay_true(account, trial.call, trial.direction, lineup)
  if lineup.is_full() { full_is_whole(lineup, account.lineups[trial.from()]) }
  going_back_undoes(account.lineups[trial.call], figure)
  going_back_undoes(puzzle.lineups[trial.call], figure)
}

// An account that's accepted from the next call on can be given one more call in front.
proof fn step_is_accepted(
  search: Search,
  trial: Trial,
  lineup: Lineup,
  figure: Figure,
  rest: Account,
  whole: Account,
) {
  spec puzzle = search.puzzle

  require search.can_start(trial, lineup) and search.evidence.get(trial.call)?.is_worked_out == true
  require search.accepts(rest, trial.next())
  require rest.lineups[trial.to()] == lineup.through(figure, direction: trial.direction)
  require is_plausible(puzzle.clues, trial.from(), lineup)
  require 0 < trial.from() < puzzle.card.size or lineup == puzzle.lineups[trial.from()]
  require puzzle.clues.repertoire.has(figure)
  require figure == puzzle.card[trial.call]
    or not search.evidence[trial.call].crossed_out.has(figure)
  require trial.call != search.call
    or figure != puzzle.card[trial.call]
    or lineup != puzzle.lineups[trial.from()]
  require whole.card.size == rest.card.size and whole.lineups.size == rest.lineups.size
  require every call, it in whole.card {
    it == if call == trial.call { figure } else { rest.card[call] }
  }

  require every column, it in whole.lineups {
    it == if column == trial.from() { lineup } else { rest.lineups[column] }
  }

  claim search.accepts(whole, trial)

  going_back_undoes(lineup, figure)
}
