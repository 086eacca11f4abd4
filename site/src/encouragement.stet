// What the caller says between hints. It goes by the same evidence as the count of proved calls.
import ./cast
import ./naming { is_joined, rivals_left }
import ./puzzle { Puzzle }
import ./sheet { Sheet }
import ./words

pub fn encouragement(puzzle: Puzzle, sheet: Sheet, proved: [Bool]) -> Text {
  if puzzle.clues.memories.first_where(it => it.verdict(sheet.columns[it.column]) == false)
      is some(memory) {
    return "That’s not how {cast.name_of(memory.teller)} remembers it after figure {memory.column}."
  }

  for call in 0..sheet.calls.size {
    if sheet.is_at_odds(call) {
      return "Figure {call + 1} doesn’t fit the dancers on either side of it."
    }
  }

  for call, marks in sheet.calls {
    if marks.chosen is none or proved[call] { continue }
    if sheet.columns[call].is_full() and sheet.columns[call + 1].is_full() {
      return "Figure {call + 1} fits so far, but it isn’t proved. {way_to_prove(puzzle, sheet, proved, call)}"
    }

    return "To prove figure {call + 1}, fill the lineups on both sides of it. Its arrows carry the dancers through."
  }

  "Follow a dancer from one known place to the next. You can work backward from the finish, too."
}

// Crossing out a call's rivals is no use while the lineups on both sides of it are still guesses.
fn way_to_prove(puzzle: Puzzle, sheet: Sheet, proved: [Bool], call: Int) -> Text {
  if not is_joined(proved, call) {
    return "First prove the figures between it and the start, or the finish."
  }

  // An unproved call has no rival left only if its true figure is crossed out.
  rivals = rivals_left(puzzle, sheet, call)
  if rivals.is_empty() {
    "Look again at what you’ve crossed out for it."
  } else {
    "Work on from it, or rule out {words.list(rivals.map(figure => figure.title))}."
  }
}
