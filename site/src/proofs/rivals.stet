part of rivals

spec fn Search.can_start(self, trial: Trial, lineup: Lineup) -> Bool {
  @evidence.size == @puzzle.card.size
    and 0 <= @call < @evidence.size
    and 0 <= trial.from() <= @evidence.size
    and lineup.couples == @puzzle.clues.finish.couples
}

// Says whether an account is a rival that has these dancers where the trial starts.
spec fn Search.wants(self, account: Account, trial: Trial, lineup: Lineup) -> Bool {
  heeds(account, @puzzle, @evidence)
    and is_rival(account, @puzzle, @call)
    and account.lineups.get(trial.from()) is some(start)
    and lineup.is_part_of(start)
}

// Says whether an account heeds all but the call that's just behind a trial, and is a rival if the
// worked-out calls lead from there to the one in question.
spec fn Search.accepts(self, account: Account, trial: Trial) -> Bool {
  (first, last) = if trial.direction == :forward {
    (trial.call, @call)
  } else {
    (@call, trial.call)
  }

  is_reached = first <= last
    and every call in first..=last { @evidence.get(call)?.is_worked_out == true }
  account.has_plausible_lineups(@puzzle.clues)
    and (not is_reached or is_rival(account, @puzzle, @call))
    and every call, marks in @evidence {
      is_behind = call == trial.call - trial.direction.step
      heeds_call(account, @puzzle, call, marks.crossed_out, marks.is_worked_out and not is_behind)
    }
}

// A rival has each dancer who's still waiting in one of the places that are free.
proof fn rival_has_free_place(
  search: Search,
  account: Account,
  trial: Trial,
  lineup: Lineup,
  dancer: Dancer,
) {
  require search.can_start(trial, lineup) and search.wants(account, trial, lineup)
  require dancer < lineup.size() and lineup.place_of(dancer) is none
  claim account.lineups[trial.from()].place_of(dancer) is some(place)
    and place < lineup.size()
    and lineup.dancer_at(place) is none

  prove is_plausible(search.puzzle.clues, trial.from(), account.lineups[trial.from()])
}

// The search passes over no rival as it crosses a worked-out call.
proof fn rival_dances_on(search: Search, account: Account, trial: Trial, lineup: Lineup) {
  require search.can_start(trial, lineup) and search.wants(account, trial, lineup)
  require search.evidence.get(trial.call)?.is_worked_out == true

  spec figure = account.card[trial.call]
  spec puzzle = search.puzzle
  claim search.wants(account, trial.next(), lineup.through(figure, direction: trial.direction))
  claim trial.call != search.call
    or figure != puzzle.card[trial.call]
    or lineup != puzzle.lineups[trial.from()]

  stay_true(account, trial, lineup)
  if lineup.is_full() { full_is_whole(lineup, account.lineups[trial.from()]) }
  going_back_undoes(puzzle.lineups[trial.call], figure)
}

// An account that's accepted from the next call on can be given one more call in front.
proof fn step_is_accepted(
  search: Search,
  trial: Trial,
  lineup: Lineup,
  figure: Figure,
  rest: Account,
  whole: Account,
) {
  spec puzzle = search.puzzle

  require search.can_start(trial, lineup) and search.evidence.get(trial.call)?.is_worked_out == true
  require search.accepts(rest, trial.next())
  require rest.lineups[trial.to()] == lineup.through(figure, direction: trial.direction)
  require is_plausible(puzzle.clues, trial.from(), lineup)
  require 0 < trial.from() < puzzle.card.size or lineup == puzzle.lineups[trial.from()]
  require puzzle.clues.repertoire.has(figure)
  require figure == puzzle.card[trial.call]
    or not search.evidence[trial.call].crossed_out.has(figure)
  require trial.call != search.call
    or figure != puzzle.card[trial.call]
    or lineup != puzzle.lineups[trial.from()]
  require whole.card.size == rest.card.size and whole.lineups.size == rest.lineups.size
  require every call, it in whole.card {
    it == if call == trial.call { figure } else { rest.card[call] }
  }

  require every column, it in whole.lineups {
    it == if column == trial.from() { lineup } else { rest.lineups[column] }
  }

  claim search.accepts(whole, trial)

  going_back_undoes(lineup, figure)
}

// A puzzle's memories are true, so they're only about dancers who are in its set.
proof fn full_has_verdict(puzzle: Puzzle, memory: Memory, lineup: Lineup) {
  require puzzle.clues.memories.has(memory) and 0 <= memory.column <= puzzle.card.size
  require lineup.is_full() and lineup.couples == puzzle.clues.finish.couples
  claim memory.verdict(lineup) is not none

  spec truth = puzzle.lineups[memory.column]
  prove memory.verdict(truth) == true
}
