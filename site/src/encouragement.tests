import random { Rng }

import ./figures { Direction, Figure }
import ./programme { all_dances }
import ./stretches { proved_calls }
import ./trials { Trial }

// Works in from one end with figures that fit, right or not. It crosses some out along the way, and
// may leave a call unchosen or a lineup unfilled.
fn attempt(edit rng: Rng, puzzle: Puzzle) -> Sheet {
  clues = puzzle.clues
  direction = Direction.all[rng.below(2)]
  var sheet = Sheet.blank(clues)
  for step in 0..1 + rng.below(clues.call_count - 1) {
    call = if direction == :forward { step } else { clues.call_count - 1 - step }
    trial = Trial { call, direction }
    start = sheet.columns[trial.from()]
    fitting = clues.repertoire.filter(
      it => clues.is_remembered(trial.to(), start.through(it, direction: direction))
    )
    if fitting.is_empty() { break }
    crossed_in_two = rng.below(3)
    sheet.apply(:cross_out(call, clues.repertoire.filter(_ => rng.below(2) < crossed_in_two)))
    sheet.apply(:choose(call, fitting[rng.below(fitting.size)]))
    if rng.below(8) > 0 { sheet.apply(:carry(call, direction)) }
    if rng.below(8) == 0 { sheet.apply(:choose(call, none)) }
  }

  sheet
}

fn is_proved_without(puzzle: Puzzle, sheet: Sheet, call: Int, figures: [Figure]) -> Bool {
  var followed = copy sheet
  followed.apply(:cross_out(call, figures))
  proved_calls(puzzle, followed)[call]
}

// Checks what's said of one call against the sheet and the answer, and returns its kind.
fn follow_advice(puzzle: Puzzle, sheet: Sheet) -> Text {
  proved = proved_calls(puzzle, sheet)
  said = encouragement(puzzle, sheet, proved)
  for call, marks in sheet.calls {
    if said.starts_with("To prove figure {call + 1}, fill the lineups") {
      expect marks.chosen is not none and not sheet.columns[call..call + 2].all(it => it.is_full())
      return "fill"
    }

    advice = said.strip_prefix("Figure {call + 1} fits so far, but it isn’t proved. ") else continue
    figure = marks.chosen else panic("nothing is chosen")
    expect not proved[call] and sheet.columns[call].through(figure) == sheet.columns[call + 1]
    open = puzzle.clues.repertoire.filter(it => it != figure and not marks.crossed_out.has(it))
    if advice.strip_prefix("Work on from it, or rule out ") is some(list) {
      titles = list.replace(" and ", ", ").replace(".", "")
      named = open.filter(it => titles.contains(it.title))
      expect not named.is_empty() and titles == named.map(it => it.title).join(", ")
      expect is_proved_without(puzzle, sheet, call, named) == (figure == puzzle.card[call])
      for spared in named {
        expect not is_proved_without(puzzle, sheet, call, open.filter(it => it != spared))
      }

      return "rule out"
    }

    if advice.starts_with("Look again at what you’ve crossed out") {
      // The "isn't proved" has already told them so, since no rival is left.
      expect marks.crossed_out.has(puzzle.card[call])
      return if open.is_empty() { "look again" } else { "look again, with some still open" }
    }

    expect advice.starts_with("First prove the figures between")
    expect proved[..call].has(false) and proved[call + 1..].has(false)
    return "work in"
  }

  expect said.starts_with("Follow a dancer")
  expect every call, marks in sheet.calls { marks.chosen is none or proved[call] }
  "follow"
}

test "what the caller advises can always be done, and proves a call that's right" {
  set_time_limit(120s)
  var rng = random.new(0), heard = Set<Text>()
  for dance in all_dances {
    puzzle = dance.puzzle()
    for _ in 0..40 { heard.add(follow_advice(puzzle, attempt(edit rng, puzzle))) }
  }

  for kind in ["fill", "rule out", "look again", "work in", "follow"] { expect heard.has(kind) }
  expect heard.has("look again, with some still open")
}
