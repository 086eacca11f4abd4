// The walk-through that's open, if any. It's judged afresh whenever the sheet changes.
import ./figures { Figure }
import ./game
import ./programme { Dance }
import ./steps { Step }
import ./walks { Failure, Path, Walk }

data Session { dance: Dance, walk: Walk }

var latest: Session? = none

pub live walk: Walk? = if @latest?.dance == game.dance { @latest?.walk } else { none }
pub live shown: List<Step> = @walk?.steps(game.clues, game.working) else []
pub live next = @walk?.next(game.clues, game.working)
pub live path: Path = @shown.map(step => step.figure)
pub live to_cross_out: List<Figure> = @walk?.to_cross_out(game.clues, game.working) else []

pub fn failure(figures: Path) -> Failure? { (try @walk).failure(game.clues, game.working, figures) }

pub fn begin(fresh: Walk) { @latest = Session { dance: game.dance, walk: fresh } }

pub fn add(figure: Figure) {
  if edit @latest is some(it) { it.walk.add(game.clues, game.working, figure) }
}

pub fn take_back() {
  if edit @latest is some(it) { it.walk.take_back(game.clues, game.working) }
}

pub fn close() { @latest = none }

// If the moves are refused, the walk-through stays open, to be judged by the other tab's work.
pub fn pencil_in() {
  moves = @walk?.moves(game.clues, game.working) else return
  if game.play_all(moves) { close() }
}

pub fn cross_out(figure: Figure) {
  call = @walk?.first.call else return
  if game.play_all([:cross_out(call, [figure])]) and edit @latest is some(it) { it.walk.rewind() }
}

// A change of dance ends a walk-through, and Back doesn't bring it back.
task drop_stale {
  run while @latest is not none and @walk is none

  close()
}
