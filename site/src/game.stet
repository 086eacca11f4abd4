// The dance that's being solved, and the player's sheet for it.
import router
import storage
import extra/undo

import ./programme { Dance, Evening, Number }
import ./progress { Progress }
import ./sheet { Move, Sheet }
import ./stretches

// Undo would erase what another tab has done, so its changes end the history.
live saved = storage.slot("lost-card", Progress {}, on.outside_change: @history.clear())

// This is read once, so that playing in another tab doesn't change the dance in this one.
var resumed = @saved.value.latest

pub live dance = dance_in_address() else @resumed
pub live puzzle = @dance.puzzle()
pub live clues = @puzzle.clues
pub live couples = @clues.finish.couples
pub live working = @saved.value.sheet_for(@dance, @clues)
pub live is_blank = @working == Sheet.blank(@clues)
pub live proved = stretches.proved_calls(@puzzle, @working)
pub live is_solved = not @proved.has(false)
pub var history = undo.History<Sheet>.new()

fn dance_in_address() -> Dance? {
  evening = try Evening.from_name(try router.query("evening"))
  Dance { evening, number: try Number.of(try (try router.query("dance")).to_int()) }
}

pub fn open(other: Dance) {
  router.push("?evening={other.evening.name}&dance={other.number}")
}

pub fn has_solved(other: Dance) -> Bool { @saved.value.has_solved(other) }

task forget_history {
  restart on @dance

  @history.clear()
}

pub fn play(move: Move) {
  var sheet = copy @working
  sheet.apply(move)
  change_to(sheet)
}

pub fn start_over() { change_to(Sheet.blank(@clues)) }

fn change_to(sheet: Sheet) {
  if sheet == @working { return }
  @history.record(@working)
  keep(sheet)
}

pub fn step_back() {
  var sheet = copy @working
  if @history.undo(edit sheet) { keep(sheet) }
}

pub fn step_forward() {
  var sheet = copy @working
  if @history.redo(edit sheet) { keep(sheet) }
}

fn keep(sheet: Sheet) {
  current = @dance
  is_finished = not stretches.proved_calls(@puzzle, sheet).has(false)
  @saved.change(it => it.save(current, sheet, is_finished))
}
