import widgets/shortcuts
import widgets/tooltips

import ./caller { Caller }
import ./card { Card }
import ./diagrams { Repertoire }
import ./game
import ./hall { Hall }

type Shortcut = undo | redo

const commands = [
  shortcuts.Command { id: Shortcut.undo, label: "Undo", keys: "mod+z" },
  shortcuts.Command { id: Shortcut.redo, label: "Redo", keys: "mod+shift+z" },
]

var listener = shortcuts.Listener()

fn press(event: KeyEvent) {
  shortcut = @listener.press(event, commands) else return
  match shortcut {
    :undo => game.step_back()
    :redo => game.step_forward()
  }
}

view Page() {
  <div class="page light" on.keydown={press(event)}>
    <header class="masthead">
      <h1>"The Caller’s Lost Card"</h1>
    </header>
    <main>
      <Hall/>
      <Repertoire/>
      <Caller/>
      <Card/>
    </main>
    <tooltips.Tooltips/>
  </div>
}
