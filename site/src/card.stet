// The card that the player fills in.
import ./game
import ./grid
import ./scraps { Scraps }

pub view Card() {
  <section class="lost-card paper" aria-label="The card">
    <header>
      <h2>{game.dance.title()}</h2>
    </header>
    <div class="timeline">
      for column in 0..=game.clues.call_count {
        <div class="moment" id="moment-{column}">
          <grid.RowNames/>
          <grid.Column column={column}/>
          <Scraps column={column}/>
        </div>
      }
    </div>
  </section>
}
