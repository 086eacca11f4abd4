// The dance that's being solved, and the player's sheet for it.
import router
import storage

import ./programme { Dance, Evening, Number }
import ./progress { Progress }
import ./salvage
import ./sheet { Move, Sheet }
import ./stretches
import ./trail { Trail }

const storage_key = "lost-card"

live saved = storage.slot(
  storage_key,
  Progress {},
  from_text: salvage.read,
  on.outside_change: _ = find_damage(),
)

pub var has_unread_work = false
var trails = Map<Dance, Trail>()

// This is read once, so that playing in another tab doesn't change the dance in this one.
var resumed = @saved.value.latest

pub live dance = dance_in_address() else @resumed
pub live puzzle = @dance.puzzle()
pub live clues = @puzzle.clues
pub live couples = @clues.finish.couples
pub live working = @saved.value.sheet_for(@dance, @clues)
pub live is_blank = @working == Sheet.blank(@clues)
pub live proved = stretches.proved_calls(@puzzle, @working)
pub live is_solved = not @proved.has(false)
pub live can_undo = @trails.get(@dance)?.can_undo(@working) == true
pub live can_redo = @trails.get(@dance)?.can_redo(@working) == true

task check_on_opening { _ = find_damage() }

// Returns the saved text if some of it can't be read, and has the page say so until it's reloaded.
fn find_damage() -> Text? {
  text = try Storage.get(:local, storage_key)
  if salvage.read_whole(text) is not none { return none }
  @has_unread_work = true
  text
}

fn dance_in_address() -> Dance? {
  evening = try Evening.from_name(try router.query("evening"))
  Dance { evening, number: try Number.of(try (try router.query("dance")).to_int()) }
}

pub fn open(other: Dance) {
  router.push("?evening={other.evening.name}&dance={other.number}")
}

pub fn has_solved(other: Dance) -> Bool { @saved.value.has_solved(other) }

pub fn play(move: Move) { _ = play_all([move]) }

// The moves are one step for Undo. Returns false if they're refused, as `keep` says.
pub fn play_all(moves: [Move]) -> Bool {
  var sheet = copy @working
  for move in moves { sheet.apply(move) }
  change_to(sheet)
}

pub fn start_over() { _ = change_to(Sheet.blank(@clues)) }

fn change_to(sheet: Sheet) -> Bool {
  before = copy @working
  if sheet == before { return true }
  if not keep(sheet) { return false }
  @trails.get_or_insert(@dance, Trail()).record(before, sheet)
  true
}

pub fn step_back() {
  var sheet = copy @working
  if edit @trails.get(@dance) is some(trail) and trail.undo(edit sheet) { _ = keep(sheet) }
}

pub fn step_forward() {
  var sheet = copy @working
  if edit @trails.get(@dance) is some(trail) and trail.redo(edit sheet) { _ = keep(sheet) }
}

// Returns false if another tab has changed the sheet unheard. This one then shows that change
// instead.
fn keep(sheet: Sheet) -> Bool {
  (current, given, seen) = (@dance, @clues, @working)
  is_finished = not stretches.proved_calls(@puzzle, sheet).has(false)

  // The slot can't tell that a text was salvaged, so it wouldn't set that aside by itself.
  if find_damage() is some(text) { _ = Storage.set(:local, "{storage_key}.unread", text) }
  @saved.change(it => it.save(current, given, seen, sheet, is_finished))
}
