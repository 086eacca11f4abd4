// The card that the player fills in.
import icons { Icon }

import ./call_slots { CallSlot }
import ./game
import ./grid
import ./scraps { Scraps }

pub view Card() {
  <section class="lost-card paper" aria-label="The card">
    <header>
      <h2>{game.dance.title()}</h2>
      <small>"{game.dance.evening.title}, dance {game.dance.number}"</small>
      <Tools/>
    </header>
    <div class="timeline">
      for column in 0..=game.clues.call_count {
        <div class="moment" id="moment-{column}">
          <grid.RowNames/>
          <grid.Column column={column}/>
          <Scraps column={column}/>
        </div>
        if column < game.clues.call_count { <CallSlot call={column}/> }
      }
    </div>
  </section>
}

view Tools() {
  <div class="tools">
    <button class="ghost small" disabled={not game.can_undo} on.click={game.step_back()}>
      <Icon name={icons.undo_2}/>"Undo"
    </button>
    <button class="ghost small" disabled={not game.can_redo} on.click={game.step_forward()}>
      <Icon name={icons.redo_2}/>"Redo"
    </button>
    <button class="ghost small" disabled={game.is_blank} on.click={game.start_over()}>
      <Icon name={icons.eraser}/>"Start over"
    </button>
  </div>
}
