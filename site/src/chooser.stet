// The programme, from which the player picks a dance.
import icons { Icon }
import widgets/dialog

import ./game
import ./programme { Dance, Evening, all_dances }
import ./saving

pub view Chooser(on.close) {
  <dialog.Dialog class="paper" aria-label="The programme" on.close={on.close()}>
    <h2>"The programme"</h2>
    <p>
      "{all_dances.count(dance => saving.has_solved(dance))} of {all_dances.size} cards recovered"
    </p>
    for evening in Evening.all {
      <section>
        <h3>{evening.title}</h3>
        <p>{evening.summary}</p>
        <div class="dances">
          for dance in evening.dances() key dance.number {
            <Ticket dance={dance} on.pick={on.close()}/>
          }
        </div>
      </section>
    }
    <footer><button on.click={on.close()}>"Close"</button></footer>
  </dialog.Dialog>
}

view Ticket(dance: Dance, on.pick) {
  live is_solved = saving.has_solved(dance)

  <button
    class="ticket plain"
    class.solved={@is_solved}
    aria-label="{dance.evening.title}, dance {dance.number}{if @is_solved { ", solved" } else { "" }}"
    aria-current={if dance == game.dance { "true" }}
    autofocus={dance == game.dance}
    on.click={
      game.open(dance)
      on.pick()
    }
  >
    if @is_solved { <Icon name={icons.check}/> } else { "{dance.number}" }
  </button>
}
