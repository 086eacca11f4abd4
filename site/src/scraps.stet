// The memories that are pinned to one column, each judged against what the player has put there.
import icons { Icon }

import ./advice
import ./cast { name_of }
import ./game
import ./memories { Memory }
import ./portraits { Portrait }
import ./words

pub view Scraps(column: Int) {
  <div class="scraps">
    for index, memory in game.clues.memories key index {
      if memory.column == column { <Scrap memory={memory}/> }
    }
  </div>
}

view Scrap(memory: Memory) {
  live verdict = memory.verdict(game.working.columns[memory.column])

  <figure
    class="scrap"
    class.hinted={advice.hint?.memories.has(memory) == true}
    class.kept={@verdict == true}
    class.broken={@verdict == false}
  >
    <figcaption>
      <Portrait dancer={memory.teller}/>
      <b>{name_of(memory.teller)}</b>
      match @verdict {
        some(true) => <span class="verdict"><Icon name={icons.check}/>"fits"</span>
        some(false) => <span class="verdict"><Icon name={icons.x}/>"no"</span>
        none => {}
      }
    </figcaption>
    <q>{words.quote(game.couples, memory)}</q>
  </figure>
}
