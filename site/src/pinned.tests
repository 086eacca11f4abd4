// Saved sheets, ticks and addresses all rely on the dances staying as they were published. If one
// of these tests fails, undo whatever changed the dances, and leave the files in golden/ alone.
import test_tabs { css, open_tab }

import ./cast { initial_of, name_of }
import ./helpers {
  read_column, read_repertoire, rows_of, says_work_is_unread, standings, store_text,
}
import ./memories { Memory }
import ./programme { Dance, all_dances }
import ./puzzle { Puzzle }
import ./words

const published_text: [u8] = embed "golden/dances.txt"

fn published() -> List<Text> {
  published_text.utf8_lossy().trim().split_text("\n\n").map(it => it)
}

fn shorthand(memory: Memory) -> Text {
  scrap = match memory.scrap {
    :stood(place) => "place {place}"
    :in_row(row) => "row {row}"
    :on_side(side) => side.name
    :opposite(other) => "opposite {initial_of(other)}"
    :held_hands(other) => "beside {initial_of(other)}"
  }

  "{memory.column} {initial_of(memory.teller)} {scrap}"
}

fn address_of(dance: Dance) -> Text { "?evening={dance.evening.name}&dance={dance.number}" }

fn describe(dance: Dance, puzzle: Puzzle) -> Text {
  [
    "{address_of(dance)} {dance.title()}",
    "figures: {puzzle.clues.repertoire.map(figure => figure.name).join(" ")}",
    "card: {puzzle.card.map(figure => figure.name).join(" ")}; finish: {rows_of(puzzle.clues.finish)}",
    "memories: {puzzle.clues.memories.map(shorthand).join(", ")}",
  ].join("\n")
}

expect published().size == 48 and all_dances.size == 48

test "every dance is as it was published" {
  set_time_limit(120s)
  index = each(0..48)
  expect describe(all_dances[index], all_dances[index].puzzle()) == published()[index]
}

// The browser sets its own puzzles, in JavaScript, which the test above doesn't run.
test "every address opens the dance that was published there" with test_tabs {
  set_time_limit(120s)
  index = each(0..48)
  dance = all_dances[index]
  puzzle = dance.puzzle()
  clues = puzzle.clues
  expect describe(dance, puzzle) == published()[index]

  tab = open_tab("/{address_of(dance)}")
  expect tab.texts(css(".lost-card h2")) == [dance.title()]
  expect read_repertoire(tab) == clues.repertoire.map(figure => copy figure.title)
  expect read_column(tab, clues.call_count) == rows_of(clues.finish)
  expect tab.texts(css(".scrap b")) == clues.memories.map(memory => name_of(memory.teller))
  expect tab.texts(css(".scrap q"))
    == clues.memories.map(it => words.quote(clues.finish.couples, it))
}

const first_release_save: [u8] = embed "golden/saved.json"

test "sheets and ticks that the first release saved still open" with test_tabs {
  tab = open_tab("/")
  store_text(tab, first_release_save.utf8_lossy())
  tab.reload()
  expect tab.is_visible("The Wedding, dance 3") and read_column(tab, 1) == ".. .. .. R."
  expect tab.texts(css("#call-1 .option.crossed")) == ["Arch"]
  expect not says_work_is_unread(tab)
  tab.click("Programme")
  expect tab.is_visible("1 of 48 cards recovered")
  tab.click("The Kitchen, dance 1, solved")
  expect read_column(tab, 2) == "IC MK DA" and standings(tab) == List<Text>.filled(4, "proved")
}
