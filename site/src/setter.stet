// Makes puzzles. The setter writes a card, loses it, and then gathers just enough memories.
import random { Rng }

import ./clues { Card, Clues }
import ./deductions { Reasoner }
import ./figures { Figure }
import ./lineup { Lineup, dance_through }
import ./memories { Memory, Scrap }
import ./places { Couples }
import ./puzzle { Puzzle }
import ./sheet { Sheet }

const fewest_memories = 4

pub data Recipe {
  couples: Couples,
  call_count: Size,
  figure_count: Size,
  // The reasoner thinks through two figures at once this often at least, though there may be a
  // longer way round. If it's 0, nobody ever has to.
  hard_steps: Size,
}

// The same recipe and seed always give the same puzzle.
pub fn set_puzzle(recipe: Recipe, seed: Int) -> Puzzle {
  var rng = random.new(seed)
  loop {
    clues = draft_clues(edit rng, recipe)
    if count_hard_steps(clues) >= recipe.hard_steps {
      return Puzzle.of(clues) else panic("the setter left more than one card that fits")
    }
  }
}

fn draft_clues(edit rng: Rng, recipe: Recipe) -> Clues {
  repertoire = rng.sample(Figure.all, recipe.figure_count).sorted_by(figure => Int(figure))
  card = write_card(edit rng, recipe, repertoire)
  lineups = dance_through(recipe.couples, card)
  scraps = gather_memories(edit rng, lineups)

  var clues = Clues { call_count: card.size, repertoire, finish: lineups[card.size] }
  tell_rivals_apart(edit clues, card, scraps)
  bridge_gaps(edit clues, recipe, scraps)
  forget_spares(edit clues, recipe)
  top_up(edit clues, scraps)
  clues.memories.sort_by(memory => memory.column)
  clues
}

// No lineup comes round twice, so no figures just undo each other.
fn write_card(edit rng: Rng, recipe: Recipe, repertoire: [Figure]) -> Card {
  loop {
    pool = repertoire + rng.sample(repertoire, 2)
    card = rng.sample(pool, recipe.call_count)
    stutters = any call in 1..card.size { card[call] == card[call - 1] }
    lineups = dance_through(recipe.couples, card)
    if not stutters and Set.of(lineups).size == lineups.size { return card }
  }
}

// Vague memories are a little rarer than those about other people.
table weight_of(scrap: Scrap) -> F64 {
  :opposite(_)   => 4.0
  :stood(_)      => 3.0
  :held_hands(_) => 3.0
  :in_row(_)     => 1.5
  :on_side(_)    => 1.0
}

// Returns every true memory from between the first and last lineups, in the order to offer them.
fn gather_memories(edit rng: Rng, lineups: [Lineup]) -> List<Memory> {
  var drawn = List<(F64, Memory)>()
  for column in 1..lineups.size - 1 {
    for memory in memories.all_about(lineups[column], column) {
      drawn.push((rng.float() / weight_of(memory.scrap), memory))
    }
  }

  drawn.sort_with((a, b) => a.0 < b.0)
  drawn.map(((_, memory)) => memory)
}

// Where another card would end alike, this adds a memory from between that's false of that card.
fn tell_rivals_apart(edit clues: Clues, card: Card, scraps: [Memory]) {
  rivals = clues.fitting_cards().filter(rival => rival != card)
  for rival in rivals {
    lineups = dance_through(clues.finish.couples, rival)
    if clues.memories.any(memory => is_false_of(memory, lineups)) { continue }
    add_one(edit clues, scraps.filter(memory => is_false_of(memory, lineups)))
  }
}

fn is_false_of(memory: Memory, lineups: [Lineup]) -> Bool {
  memory.verdict(lineups[memory.column]) == false
}

// Adds a memory wherever reasoning runs dry, so that nobody has to guess.
fn bridge_gaps(edit clues: Clues, recipe: Recipe, scraps: [Memory]) {
  loop {
    sheet = reasoned(clues, recipe)
    if sheet.is_complete() { return }
    add_one(edit clues, scraps.filter(it => it.verdict(sheet.columns[it.column]) is none))
  }
}

fn forget_spares(edit clues: Clues, recipe: Recipe) {
  for memory in copy clues.memories {
    fewer = Clues { ..clues, memories: clues.memories.filter(other => other != memory) }
    if reasoned(fewer, recipe).is_complete() { clues = fewer }
  }
}

fn top_up(edit clues: Clues, scraps: [Memory]) {
  while clues.memories.size < fewest_memories {
    fresh = scraps.filter(memory => not clues.memories.any(told => overlap(memory, told)))
    add_one(edit clues, fresh)
  }
}

fn overlap(a: Memory, b: Memory) -> Bool {
  a.column == b.column and a.dancers().any(dancer => b.dancers().has(dancer))
}

// Prefers a moment that's little remembered, and then a dancer who has said little.
fn add_one(edit clues: Clues, choices: [Memory]) {
  untold = choices.filter(memory => not clues.memories.has(memory))
  best = untold.min_by(
    memory => (
      clues.memories.count(told => told.column == memory.column),
      clues.memories.count(told => told.teller == memory.teller),
    )
  )
  clues.memories.push(best else panic("no memory would help"))
}

fn reasoned(clues: Clues, recipe: Recipe) -> Sheet {
  Reasoner { clues, sheet: Sheet.blank(clues), looks_ahead: recipe.hard_steps > 0 }.conclusion()
}

fn count_hard_steps(clues: Clues) -> Int {
  var reasoner = Reasoner { clues, sheet: Sheet.blank(clues) }
  reasoner.work_through().count(step => step.looks_ahead())
}
