// The caller, who says how things stand and gives hints.
import icons { Icon }

import ./advice
import ./encouragement { encouragement }
import ./game
import ./walk_through
import ./walking
import ./walks { Walk }

live proved_count = game.proved.count(is_proved => is_proved)

// Beside the hall, a walk-through and a hint's reasons need the masthead's room too, or they would
// push the memories out of sight.
task make_room {
  run while advice.is_explained and walking.walk is not none

  if Window.matches_media("(min-width: 62.5em)") { Window.scroll_to("hall") }
}

pub view Caller() {
  <section
    class="caller paper"
    class.hinting={advice.hint is not none}
    class.lengthy={advice.is_lengthy}
    class.crowded={walking.walk is not none}
    class.solved={game.is_solved}
    aria-label="The caller"
  >
    <CallersPortrait/>
    <div class="speech" role="status" tabindex="0"><Speech/></div>
    <div class="replies" tabindex="-1"><Replies/></div>
  </section>
}

view Speech() {
  if advice.hint is some(hint) {
    <h2>{hint.nudge}</h2>
    if advice.is_explained {
      <ul>
        for index, reason in hint.reasons key index {
          <li>
            <span id="reason-{index}">{reason}</span>
            if hint.walks.get(index) is some(walk) {
              " "
              <button
                id="show-{index}"
                class="link"
                aria-describedby="reason-{index}"
                on.click={show(index, walk)}
              >
                "Show me"
              </button>
            }
          </li>
        }
      </ul>
      <small class="more" aria-hidden="true">
        "Scroll for more"<Icon name={icons.chevron_down}/>
      </small>
      <div class="last-line"></div>
    }
  } else if game.is_solved {
    <h2>"That’s my card! Take your partners for {game.dance.title()}."</h2>
    <p>"{game.puzzle.card.map(figure => figure.title).join(", ")}."</p>
  } else if game.is_blank {
    <h2>"I’ve lost my card! What did I call?"</h2>
    <p>
      "There were {game.clues.call_count} calls, all from these figures, though I may have repeated"
      " some and skipped others. Pick a square to pencil in a dancer, or a dotted box to choose a call."
      " The footprints let you walk figures through first."
    </p>
  } else {
    <h2>"{@proved_count} of {game.clues.call_count} calls proved"</h2>
    <p>{encouragement(game.puzzle, game.working, game.proved)}</p>
  }
}

view Replies() {
  if not game.is_solved {
    // One button goes through all of a hint's stages, so that it keeps the focus.
    <button class="primary" on.click={reply()}>
      if advice.hint is none {
        <Icon name={icons.lightbulb}/>"Hint"
      } else if advice.is_explained {
        "Pencil it in"
      } else {
        "Tell me more"
      }
    </button>
  } else if game.dance.next() is some(next) {
    <button class="primary" on.click={game.open(next)}>"Next dance"</button>
  }
  if advice.hint is not none {
    <button class="ghost" on.click={advice.dismiss()}>"Got it"</button>
  }
}

fn reply() {
  match advice.hint {
    none => advice.ask()
    some(hint) if advice.is_explained => game.play(hint.move)
    some(_) => advice.explain()
  }
}

// The hint has less room beside a walk-through, so the reason that's being shown is kept in sight.
fn show(index: Int, walk: Walk) {
  Window.scroll_into_view("reason-{index}")
  walk_through.open(walk)
}

view CallersPortrait() {
  <svg class="likeness" viewBox="-20 -20 40 40" aria-hidden="true">
    <circle r="20" fill="#22383c"/>
    <path d="M-14 14q14-11 28 0a20 20 0 0 1-28 0z" fill="#2c7a3f"/>
    <ellipse cy="-1" rx="11" ry="7" fill="#e4e0da"/>
    <circle r="9" fill="#f1c6a4"/>
    <path d="M-10-5q-6-7 8-9q16-1 12 7z" fill="#b5342a"/>
    <circle cx="-1" cy="-15" r="2.3" fill="#eebb4d"/>
    for x in [-4, 4] {
      <circle cx={x} cy="-1" r="3" fill="#fff8" stroke="#2a1c16" stroke-width="0.7"/>
      <circle cx={x} cy="-1" r="1" fill="#2a1c16"/>
    }
    <path
      d={if game.is_blank { "M-1.5 5a1.5 1.7 0 1 0 0-.1z" } else { "M-3.5 4q3.5 5 7 0z" }}
      fill="#8c2f28"
    />
  </svg>
}
