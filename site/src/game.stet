// The dance that's being solved, and the player's sheet for it.
import router

import ./programme { Dance, Evening, Number }
import ./saving
import ./sheet { Move, Sheet }
import ./stretches
import ./trail { Trail }

var trails = Map<Dance, Trail>()

// This is read once, so that playing in another tab doesn't change the dance in this one.
var resumed = saving.latest_dance()

pub live dance = dance_in_address() else @resumed
pub live puzzle = @dance.puzzle()
pub live clues = @puzzle.clues
pub live couples = @clues.finish.couples
pub live working = saving.sheet_for(@dance, @clues)
pub live is_blank = @working == Sheet.blank(@clues)
pub live proved = stretches.proved_calls(@puzzle, @working)
pub live is_solved = not @proved.has(false)
pub live can_undo = @trails.get(@dance)?.can_undo(@working) == true
pub live can_redo = @trails.get(@dance)?.can_redo(@working) == true

fn dance_in_address() -> Dance? {
  evening = try Evening.from_name(try router.query("evening"))
  Dance { evening, number: try Number.of(try (try router.query("dance")).to_int()) }
}

pub fn open(other: Dance) {
  router.push("?evening={other.evening.name}&dance={other.number}")
}

pub fn play(move: Move) { _ = play_all([move]) }

// The moves are one step for Undo. Returns false if they're refused.
pub fn play_all(moves: [Move]) -> Bool {
  var sheet = copy @working
  for move in moves { sheet.apply(move) }
  change_to(sheet)
}

pub fn start_over() { _ = change_to(Sheet.blank(@clues)) }

fn change_to(sheet: Sheet) -> Bool {
  before = copy @working
  if sheet == before { return true }
  if not keep(sheet) { return false }
  @trails.get_or_insert(@dance, Trail()).record(before, sheet)
  true
}

pub fn step_back() {
  var sheet = copy @working
  if edit @trails.get(@dance) is some(trail) and trail.undo(edit sheet) { _ = keep(sheet) }
}

pub fn step_forward() {
  var sheet = copy @working
  if edit @trails.get(@dance) is some(trail) and trail.redo(edit sheet) { _ = keep(sheet) }
}

// Returns false if the sheet is refused, as `saving.save` says.
fn keep(sheet: Sheet) -> Bool {
  is_finished = not stretches.proved_calls(@puzzle, sheet).has(false)
  saving.save(@dance, @clues, @working, sheet, is_finished)
}
