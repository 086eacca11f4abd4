// One column of the grid, laid out as the set stands.
import ./game
import ./portraits { Counter }
import ./words

pub view Column(column: Int) {
  <div class="column" id="column-{column}">
    <h3>{words.column_title(game.clues.call_count, column)}</h3>
    <small aria-hidden="true">"window"</small>
    <small aria-hidden="true">"door"</small>
    for place in 0..game.couples * 2 {
      <span class="cell" class.given={game.working.is_given(column)}>
        if game.working.columns[column].dancer_at(place) is some(dancer) {
          <Counter dancer={dancer}/>
        }
      </span>
    }
  </div>
}

pub view RowNames() {
  <div class="row-names" aria-hidden="true">
    for row in 0..game.couples { <small>{words.row_name(game.couples, row)}</small> }
  </div>
}
