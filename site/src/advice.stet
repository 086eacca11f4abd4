// The hint that's on show. It lasts only as long as the sheet that it was about.
import ./game
import ./hints { Hint, hint_for }
import ./sheet { Sheet }

data Request { sheet: Sheet, is_explained: Bool = false }

var request: Request? = none

live is_wanted = @request?.sheet == game.working
pub live hint = if @is_wanted { hint_for(game.puzzle, game.working) } else { none }
pub live is_explained = @request?.is_explained == true
pub live is_lengthy = @is_explained and (@hint?.reasons.size else 0) > 2

pub fn ask() { @request = Request { sheet: game.working } }

pub fn explain() {
  @request = Request { sheet: game.working, is_explained: true }
}

pub fn dismiss() { @request = none }

task drop_stale {
  run while @request is not none and not @is_wanted

  dismiss()
}
