// The walk-through's panel, and the buttons that open it.
import icons { Icon }
import widgets/menus

import ./advice
import ./cast { name_of }
import ./diagrams { Diagram }
import ./figures { Direction, Figure }
import ./game
import ./lineup { Lineup }
import ./places { Dancer }
import ./portraits { Counter, Portrait }
import ./rehearsal
import ./steps { Step }
import ./trials { Trial }
import ./walking
import ./walks { Failure, Walk }
import ./words

fn title_of(column: Int) -> Text { words.column_title(game.clues.call_count, column) }

pub view Footprints(column: Int) {
  live label = "Walk through from {title_of(column)}"

  <menus.Menu id="walk-from-{column}" class="footprints icon" aria-label={@label} data-tip={@label}>
    view label() { <Icon name={icons.footprints}/> }
    for direction in Direction.all {
      if Trial.leaving(game.working, column, direction) is some(first) {
        <menus.MenuItem on.click={open(Walk(first))}>
          "Walk {direction.name} from {title_of(column)}"
        </menus.MenuItem>
      }
    }
  </menus.Menu>
}

// Every mark and tick is kept in storage, which walking never writes to.
pub fn open(walk: Walk) {
  claim never uses Storage.set

  walking.begin(walk)
  rehearsal.walk_newest()
  Window.scroll_into_view("hall")
  keep_place(game.clues.repertoire[0])
}

fn add(figure: Figure) {
  claim never uses Storage.set

  walking.add(figure)
  rehearsal.walk_newest()
  keep_place(figure)
}

fn take_back() {
  claim never uses Storage.set

  last = copy walking.shown.last() else return
  walking.take_back()
  rehearsal.stand()
  keep_place(last.figure)
}

fn cross_out(figure: Figure) {
  walking.cross_out(figure)
  rehearsal.stand()
  keep_place(figure)
}

// The button that was pressed may have gone, so the focus goes to the likeliest one to press next.
// In a window that's too short for the whole panel, the newest step comes first.
fn keep_place(figure: Figure) {
  Window.focus(if walking.next is none { "walk-back" } else { "walk-{figure.name}" })
  Window.scroll_into_view("walk")
  Window.scroll_into_view("walk-so-far")
}

// The focus goes back to the hint if it gives this walk as a reason, and otherwise to the column.
fn close(walk: Walk) {
  claim never uses Storage.set

  reason = advice.hint?.walks.find_where(it => it.begins_like(walk))
  walking.close()
  Window.focus(
    if advice.is_explained and reason is some(index) {
      "show-{index}"
    } else {
      "walk-from-{walk.first.from()}"
    }
  )
}

fn pencil_in(column: Int) {
  walking.pencil_in()
  if walking.walk is none { Window.focus("walk-from-{column}") }
}

table mark_for(failure: Failure) -> Str {
  :clash                             => "failed"
  :dead_end or :provisional_dead_end => "dead end"
}

pub view WalkThrough() {
  walk = walking.walk else return
  from = walk.first.from()

  <section id="walk" class="paper" aria-label="The walk-through" tabindex="-1">
    <h2>"Walk-through " <small>"{walk.first.direction.name} from {title_of(from)}"</small></h2>
    <div id="walk-so-far">
      <ol class="steps">
        <li>
          <small>{title_of(from)}</small>
          <Plan lineup={game.working.columns[from]}/>
        </li>
        for depth, step in walking.shown key depth {
          <Stride step={step} failure={walking.failure(walking.path[..=depth])}/>
        }
      </ol>
      <div class="verdicts">
        <div class="outcome" role="status">
          <Outcome/>
          if walk.is_of_rival(game.working) {
            <div class="set-aside">
              "Your pencilling is set aside: the dancers ahead, and every chosen figure."
            </div>
          }
        </div>
        if not walking.to_cross_out.is_empty() { <Failures call={walk.first.call}/> }
      </div>
    </div>
    <div class="figures" class.blocked={walking.shown.last()?.clashes() == true}>
      for figure in game.clues.repertoire { <Offer figure={figure}/> }
    </div>
    <div class="actions">
      <button
        id="walk-back"
        class="small"
        disabled={walking.shown.is_empty()}
        on.click={take_back()}
      >
        "Take it back"
      </button>
      <button class="small" disabled={walking.shown.is_empty()} on.click={pencil_in(from)}>
        <Icon name={icons.pencil}/>"Pencil in the walk"
      </button>
    </div>
    <button
      class="close icon ghost small"
      aria-label="Close the walk-through"
      on.click={close(walk)}
    >
      <Icon name={icons.x}/>
    </button>
  </section>
}

view Stride(step: Step, failure: Failure?) {
  <li class="step" class.failed={failure is not none}>
    <small>{title_of(step.trial.to())}</small>
    <Plan lineup={step.lineup}/>
    <b>{step.figure.short_title}</b>
    <small class="mark">{failure.map(it => mark_for(it)) else ""}</small>
  </li>
}

// A small picture of a lineup, with rings on some of the dancers.
view Plan(lineup: Lineup, ringed: [Dancer] = []) {
  <div class="plan" role="img" aria-label={words.rows(lineup)}>
    for place in 0..lineup.size() {
      occupant = lineup.dancer_at(place)
      <div class="spot" class.ringed={occupant is some(dancer) and ringed.has(dancer)}>
        if occupant is some(dancer) { <Counter dancer={dancer}/> }
      </div>
    }
  </div>
}

view Outcome() {
  match walking.shown.last() {
    none => <p>"Pick a figure to walk. Nothing goes on the card until you say so."</p>
    some(step) if not step.in_the_way.is_empty() => {
      pencilled = game.working.columns[step.trial.to()]
      <div class="in-the-way">
        <div>
          <small>"On the card"</small>
          <Plan lineup={pencilled} ringed={step.in_the_way}/>
        </div>
        <p>
          <strong>"{step.figure.title} clashes with {title_of(step.trial.to())}."</strong>
          " {words.collision(pencilled, step.lineup)}"
        </p>
      </div>
    }
    some(step) if not step.broken.is_empty() => {
      <p>
        <strong>"{step.figure.title} clashes."</strong>
        " It breaks {step.broken.size.with_noun("memory", "memories")}:"
      </p>
      for index, memory in step.broken key index {
        <p class="memory">
          <Portrait dancer={memory.teller}/>
          <span><b>{name_of(memory.teller)}</b>" "<q>{words.quote(game.couples, memory)}</q></span>
        </p>
      }
    }
    some(step) if walking.failure(walking.path) == :dead_end => <p>
      <strong>"{step.figure.title} is a dead end."</strong>
      " Nothing that’s still open for figure {step.trial.next().call + 1} can follow it."
    </p>
    some(step) if walking.failure(walking.path) == :provisional_dead_end => <p>
      <strong>
        "{step.figure.title} is a dead end only if the figures you’ve chosen are right."
      </strong>
    </p>
    some(step) => <p>
      <strong>"{step.figure.title} has no clash."</strong>
      if walking.next is some(next) {
        " Pick one to walk as figure {next.call + 1}."
      } else {
        " The card goes no further."
      }
    </p>
  }
}

view Failures(call: Int) {
  <div class="failures">
    <span>"Failed as figure {call + 1}:"</span>
    for figure in walking.to_cross_out {
      <span class="failure">
        <b>{figure.title}</b>
        <button
          class="small"
          aria-label="Cross it out: {figure.title}"
          on.click={cross_out(figure)}
        >
          "Cross it out"
        </button>
      </span>
    }
  </div>
}

view Offer(figure: Figure) {
  live marks = walking.next.map(it => game.working.calls[it.call])
  live is_crossed = @marks?.crossed_out.has(figure) == true
  live failure = if walking.next is none { none } else { walking.failure(walking.path + [figure]) }
  live note: Text? = match @failure {
    some(failure) => mark_for(failure)
    none if @marks?.chosen == figure => "chosen"
    none => none
  }

  <button
    id="walk-{figure.name}"
    class="offer plain"
    class.crossed={@is_crossed}
    class.failed={@failure is not none}
    aria-label="Walk {figure.title}{if @is_crossed { ", crossed out" } else { "" }}{@note.map(it => ", {it}") else ""}"
    disabled={walking.next is none}
    on.click={add(figure)}
  >
    <Diagram figure={figure}/>
    <span>
      <b>{figure.title}</b>
      if @note is some(note) { <small class="mark">{note}</small> }
    </span>
  </button>
}
