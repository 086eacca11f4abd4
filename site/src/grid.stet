// The grid of places. Each column is laid out as the set stands.
import icons { Icon }
import extra/data_table/cells
import widgets/menus

import ./advice
import ./cast { initial_of, name_of }
import ./game
import ./places { Dancer, Place, row_of }
import ./portraits { Counter, Portrait }
import ./walk_through { Footprints }
import ./words

data Spot { column: Size, place: Place }

// Whoever is in the square that was last pointed at or focused is ringed in every column, to show
// their path through the dance. A change of dance may have taken that square away.
var trace_spot: Spot? = none

live traced = if @trace_spot is some(spot) {
  game.working.columns.get(spot.column)?.dancer_at(spot.place)
} else {
  none
}

fn stop_tracing(spot: Spot) {
  if @trace_spot == spot { @trace_spot = none }
}

pub view Column(column: Int) {
  var menu_spot: Spot? = none

  <div class="column" class.hinted={advice.hint?.column == column} id="column-{column}">
    <div class="heading">
      <h3>{words.column_title(game.clues.call_count, column)}</h3>
      <Footprints column={column}/>
    </div>
    <small aria-hidden="true">"window"</small>
    <small aria-hidden="true">"door"</small>
    for place in 0..game.couples * 2 {
      spot = Spot { column, place }
      <Cell spot={spot} is_open={@menu_spot == spot} on.open={@menu_spot = spot}/>
    }
  </div>
  if @menu_spot is some(spot) { <DancerMenu spot={spot} on.close={@menu_spot = none}/> }
}

pub view RowNames() {
  <div class="row-names" aria-hidden="true">
    for row in 0..game.couples { <small>{words.row_name(game.couples, row)}</small> }
  </div>
}

view Cell(spot: Spot, is_open: Bool, on.open) {
  live occupant = game.working.columns[spot.column].dancer_at(spot.place)
  live is_given = game.working.is_given(spot.column)

  // Tab stops once in each column, and the arrow keys reach the rest.
  <button
    id="cell-{spot.column}-{spot.place}"
    class="cell plain"
    class.given={@is_given}
    class.traced={@occupant is not none and @occupant == @traced}
    class.open={is_open}
    tabindex={if spot.place == 0 { 0 } else { -1 }}
    aria-label="{spot.label()}: {@occupant.map(name_of) else "empty"}"
    aria-haspopup={if not @is_given { "menu" }}
    on.click={if not @is_given { on.open() }}
    on.keydown={press(spot, event)}
    on.pointerenter={@trace_spot = spot}
    on.pointerleave={stop_tracing(spot)}
    on.focus={@trace_spot = spot}
    on.blur={stop_tracing(spot)}
  >
    if @occupant is some(dancer) { <Counter dancer={dancer}/> }
  </button>
}

view DancerMenu(spot: Spot, on.close) {
  live lineup = game.working.columns[spot.column]

  <menus.ContextMenu
    anchor={:element("#{spot.id()}")}
    popup_label={spot.label()}
    on.close={on.close()}
  >
    for dancer in 0..@lineup.size() {
      <menus.MenuItem
        aria-keyshortcuts={initial_of(dancer)}
        on.click={game.play(:put(spot.column, spot.place, dancer))}
      >
        <Portrait dancer={dancer}/>
        <span class.placed={@lineup.place_of(dancer) is not none}>{name_of(dancer)}</span>
      </menus.MenuItem>
    }
    if @lineup.dancer_at(spot.place) is not none {
      <menus.MenuItem on.click={game.play(:vacate(spot.column, [spot.place]))}>
        <Icon name={icons.eraser}/>"Rub out"
      </menus.MenuItem>
    }
    if not @lineup.is_empty() {
      <menus.MenuItem
        on.click={game.play(:vacate(spot.column, List.filled_by(@lineup.size(), it => it)))}
      >
        <Icon name={icons.eraser}/>"Rub out the column"
      </menus.MenuItem>
    }
  </menus.ContextMenu>
}

fn Spot.id(self) -> Text { "cell-{@column}-{@place}" }

fn Spot.label(self) -> Text {
  "{words.column_title(game.clues.call_count, @column)}, {words.place_name(game.couples, @place)}"
}

// To the arrow keys, the columns are one wide table.
fn Spot.cell(self) -> cells.Cell {
  cells.Cell { line: row_of(@place), column: @column * 2 + @place % 2 }
}

fn Spot.after(self, move: cells.Move) -> Spot {
  last = Spot { column: game.clues.call_count, place: game.couples * 2 - 1 }
  cell = @cell().after(move, last.cell(), game.couples)
  Spot { column: cell.column / 2, place: cell.line * 2 + cell.column % 2 }
}

fn press(spot: Spot, event: KeyEvent) {
  if event.ctrl or event.meta or event.alt { return }
  if cells.move_for(event.key, false, false) is some(move) {
    Window.focus(spot.after(move).id())
  } else if event.key is "Backspace" | "Delete" {
    game.play(:vacate(spot.column, [spot.place]))
  } else if cast.with_initial(game.couples, event.key) is some(dancer) {
    game.play(:put(spot.column, spot.place, dancer))
  } else {
    return
  }

  event.prevent_default()
}
