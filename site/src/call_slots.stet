// The slot between two columns, where the player chooses a call and carries the dancers through it.
import icons { Icon }
import widgets/floating
import widgets/menus

import ./advice
import ./diagrams { Diagram }
import ./figures { Direction, Figure }
import ./game
import ./performance
import ./trials { Trial }

pub view CallSlot(call: Int) {
  live marks = game.working.calls[call]
  live is_at_odds = game.working.is_at_odds(call)

  <div
    class="call"
    class.hinted={advice.hint?.call == call}
    class.on-floor={performance.is_dancing and performance.column == call}
    id="call-{call}"
    class.proved={game.proved[call]}
    class.at-odds={@is_at_odds}
  >
    <small class="standing">
      "Figure {call + 1}"
      if game.proved[call] { <b>"proved"</b> } else if @is_at_odds { <b>"doesn’t fit"</b> }
    </small>
    <menus.Popover
      class="slot plain"
      aria-label="Figure {call + 1}: {@marks.chosen?.title else "choose"}"
      placement={floating.Placement { side: :top, align: :center }}
      popup_label="Choose figure {call + 1}"
    >
      view label() {
        if @marks.chosen is some(figure) {
          <Diagram figure={figure}/>
          <strong>{figure.title}</strong>
        } else {
          for figure in game.clues.repertoire {
            <span class="option" class.crossed={@marks.crossed_out.has(figure)}>
              {figure.short_title}
            </span>
          }
        }
      }
      for figure in game.clues.repertoire { <Choice call={call} figure={figure}/> }
      if @marks.chosen is not none {
        <button class="ghost small" on.click={choose(call, none)}>
          <Icon name={icons.eraser}/>"Rub out"
        </button>
      }
    </menus.Popover>
    <div class="carries">
      <Carry call={call} direction={:backward}/>
      <Carry call={call} direction={:forward}/>
    </div>
  </div>
}

fn choose(call: Int, figure: Figure?) {
  game.play(:choose(call, figure))
  menus.close_popover()
}

view Choice(call: Int, figure: Figure) {
  live marks = game.working.calls[call]
  live is_crossed = @marks.crossed_out.has(figure)

  <div class="choice" class.chosen={@marks.chosen == figure}>
    <button class="pick plain" class.crossed={@is_crossed} on.click={choose(call, figure)}>
      <Diagram figure={figure}/>
      {figure.title}
    </button>
    <button
      class="icon ghost"
      aria-label="Cross out {figure.title}"
      aria-pressed={@is_crossed}
      data-tip={if @is_crossed { "Bring it back" } else { "Cross it out" }}
      on.click={game.play(
        if @is_crossed { :restore(call, figure) } else { :cross_out(call, [figure]) }
      )}
    >
      <Icon name={icons.x}/>
    </button>
  </div>
}

view Carry(call: Int, direction: Direction) {
  live label = "Carry the dancers {direction.name} through figure {call + 1}"
  live trial = Trial { call, direction }

  if game.working.calls[call].chosen is not none and not game.working.is_given(@trial.to()) {
    <button
      class="icon small"
      aria-label={@label}
      data-tip={@label}
      disabled={game.working.columns[@trial.from()].is_empty()}
      on.click={game.play(:carry(call, direction))}
    >
      <Icon name={if direction == :forward { icons.arrow_right } else { icons.arrow_left }}/>
    </button>
  }
}
