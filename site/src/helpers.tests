// What the tests share. Most page tests play the first dance, which goes like this:
//
//     Start  corners  After 1  star  After 2  willow  After 3  reel  Finish
//      A M              K M            I C              M K            C I
//      C I              C I            M K              D A            D A
//      D K              D A            D A              C I            M K
import test_tabs { BrowserTab, css }

import ./cast { initial_of }
import ./clues { Clues }
import ./lineup { Lineup }
import ./sheet { Move }

// Reads a column from the top, as in "AM CI D.", where a dot is an empty place.
pub fn read_column(tab: BrowserTab, column: Int) -> Text {
  read_places(tab, "#column-{column} .cell")
}

pub fn read_places(tab: BrowserTab, selector: Str) -> Text {
  cells = tab.texts(css(selector)).map(text => if text == "" { "." } else { text })
  cells.chunks(2).map(pair => pair.join("")).join(" ")
}

// Writes a lineup in the same way.
pub fn rows_of(lineup: Lineup) -> Text {
  initials = List.filled_by(lineup.size(), it => lineup.dancer_at(it).map(initial_of) else ".")
  initials.chunks(2).map(pair => pair.join("")).join(" ")
}

pub fn put(tab: BrowserTab, column: Int, place: Int, name: Str) {
  tab.click(css("#cell-{column}-{place}"))
  tab.click(test_tabs.role(:menuitem, name))
}

pub fn choose(tab: BrowserTab, call: Int, figure: Str) {
  tab.click(css("#call-{call} .slot"))
  tab.click(css(".pick", text: figure))
}

pub fn carry(tab: BrowserTab, call: Int, direction: Str) {
  tab.click("Carry the dancers {direction} through figure {call + 1}")
}

pub fn work_out(tab: BrowserTab, call: Int, figure: Str, direction: Str) {
  choose(tab, call, figure)
  carry(tab, call, direction)
}

// Works out each figure in turn, from figure 1 on.
pub fn work_forward(tab: BrowserTab, figures: [Str]) {
  for call, figure in figures { work_out(tab, call, figure, "forward") }
}

pub fn cross_out(tab: BrowserTab, call: Int, figures: [Text]) {
  tab.click(css("#call-{call} .slot"))
  for figure in figures { tab.click("Cross out {figure}") }
  tab.press("escape")
}

// Lists the titles of the dance's figures.
pub fn read_repertoire(tab: BrowserTab) -> List<Text> { tab.texts(css(".repertoire h3")) }

// This is what the caller says. A hint has reasons in place of a remark.
pub data Speech { headline: Text, remark: Text = "", reasons: List<Text> = [] }

pub fn speech(tab: BrowserTab) -> Speech {
  Speech {
    headline: tab.texts(css(".speech h2")).join(""),
    remark: tab.texts(css(".speech p")).join(""),
    reasons: tab.texts(css(".speech li span")),
  }
}

// Pencils in some hints, and then asks for the next one and its reasons.
pub fn explain_hint(tab: BrowserTab, skipped: Int) {
  for _ in 0..skipped {
    for button in ["Hint", "Tell me more", "Pencil it in"] { tab.click(button) }
  }

  for button in ["Hint", "Tell me more"] { tab.click(button) }
}

pub fn begin_walk(tab: BrowserTab, direction: Str, column: Str) {
  tab.click(test_tabs.role(:button, "Walk through from {column}"))
  tab.click("Walk {direction} from {column}")
}

pub fn walk(tab: BrowserTab, figures: [Str]) {
  for figure in figures { tab.click(css(".offer", showing: figure)) }
}

// Reads the lineup that a walk-through begins with, and then each step's.
pub fn read_walk(tab: BrowserTab) -> List<Text> {
  List.filled_by(
    tab.count(css(".steps li")),
    index => read_places(tab, ".steps li:nth-child({index + 1}) .spot"),
  )
}

// Lists the figures on offer in a walk-through that are marked as failed, each with its mark.
pub fn failed_figures(tab: BrowserTab) -> List<Text> {
  marks = tab.texts(css(".offer.failed .mark"))
  titles = tab.texts(css(".offer.failed b"))
  List.filled_by(titles.size, it => "{titles[it]}: {marks[it]}")
}

// Returns what the card says of each call, which may be nothing.
pub fn standings(tab: BrowserTab) -> List<Text> {
  List.filled_by(
    tab.count(css(".call")),
    call => tab.texts(css("#call-{call} .standing b")).join(""),
  )
}

pub fn solve_first_dance(tab: BrowserTab) {
  work_forward(tab, ["Long corners", "Half star", "Strip the willow"])
  choose(tab, 3, "Half reel")
}

// This isn't taken from the code, so that a change which would lose people's work fails the tests.
const storage_key = "lost-card"

pub fn saved_text(tab: BrowserTab) -> Text? { tab.stored(:local, storage_key) }

// Returns the damaged text that the page has set aside, if any.
pub fn unread_text(tab: BrowserTab) -> Text? { tab.stored(:local, "{storage_key}.unread") }

pub fn says_work_is_unread(tab: BrowserTab) -> Bool {
  tab.is_visible("Some saved work couldn’t be read.")
}

// Replaces the saved text, as another tab would. A tab that's asleep doesn't hear of that.
pub fn store_text(tab: BrowserTab, text: Str?, is_heard: Bool = true) {
  tab.store(:local, storage_key, text, is_heard: is_heard)
}

// Says whether every match is wholly inside the window. Scrolling is rounded to a pixel.
pub fn is_in_sight(tab: BrowserTab, selector: Str, width: Int, height: Int) -> Bool {
  tab.bounding_boxes(css(selector)).all(
    it => it.x > -1.0
      and it.y > -1.0
      and it.x + it.width < F64(width + 1)
      and it.y + it.height < F64(height + 1)
  )
}

// Turns any three numbers into a move that the page could make.
pub fn some_move(clues: Clues, kind: Int, a: Int, b: Int) -> Move {
  (call, size) = (a % clues.call_count, clues.finish.size())
  figure = clues.repertoire[b % clues.repertoire.size]
  match kind % 4 {
    0 => :put(call, b % size, kind / 4 % size)
    1 => :choose(call, figure)
    2 => :cross_out(call, [figure])
    else => :carry(call, if b % 2 == 0 { :forward } else { :backward })
  }
}
