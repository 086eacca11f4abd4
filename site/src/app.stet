import icons { Icon }
import widgets/shortcuts
import widgets/tooltips

import ./caller { Caller }
import ./card { Card }
import ./chooser { Chooser }
import ./diagrams { Arrowhead, Repertoire }
import ./game
import ./hall { Hall }
import ./help { Help }
import ./music
import ./saving
import ./walk_through { WalkThrough }

type Shortcut = undo | redo

const commands = [
  shortcuts.Command { id: Shortcut.undo, label: "Undo", keys: "mod+z" },
  shortcuts.Command { id: Shortcut.redo, label: "Redo", keys: "mod+shift+z" },
]

var listener = shortcuts.Listener()

fn press(event: KeyEvent) {
  shortcut = @listener.press(event, commands) else return
  match shortcut {
    :undo => game.step_back()
    :redo => game.step_forward()
  }
}

view Page() {
  <div class="page light" on.keydown={press(event)}>
    <Masthead/>
    <main>
      <Hall/>
      <WalkThrough/>
      <Caller/>
      <Repertoire/>
      <Card/>
    </main>
    <Arrowhead/>
    <tooltips.Tooltips/>
  </div>
}

view Masthead() {
  var is_choosing = false
  var is_reading = false

  <header class="masthead">
    <h1>"The Caller’s Lost Card"</h1>
    if saving.has_unread_work {
      <p class="alert warning" role="alert">"Some saved work couldn’t be read."</p>
    }
    <button on.click={@is_choosing = true}><Icon name={icons.list_music}/>"Programme"</button>
    <button on.click={@is_reading = true}><Icon name={icons.book_open}/>"How to play"</button>
    <music.Switch/>
  </header>
  if @is_choosing { <Chooser on.close={@is_choosing = false}/> }
  if @is_reading { <Help on.close={@is_reading = false}/> }
}
