// The dances on offer: four evenings, each harder than the last.
import json { Json }

import ./puzzle { Puzzle }
import ./setter { Recipe, set_puzzle }

pub const dances_an_evening = 12

pub type Number = Int where 1 <= it <= dances_an_evening

pub table Evening | title: Str         | summary: Str {
  kitchen         | "The Kitchen"      | "Three couples and four calls, which fall one at a time."
  hall            | "The Village Hall" | "Three couples and five calls. You may have to think two figures ahead."
  wedding         | "The Wedding"      | "Four couples and five calls, with hazier memories."
  hogmanay        | "Hogmanay"         | "Four couples and six calls, and little falls without a fight."
}

pub Evening is Json

pub table recipe_for(evening: Evening) -> Recipe {
  :kitchen  => Recipe { couples: 3, call_count: 4, figure_count: 4, hard_steps: 0 }
  :hall     => Recipe { couples: 3, call_count: 5, figure_count: 4, hard_steps: 1 }
  :wedding  => Recipe { couples: 4, call_count: 5, figure_count: 5, hard_steps: 2 }
  :hogmanay => Recipe { couples: 4, call_count: 6, figure_count: 6, hard_steps: 3 }
}

pub data Dance { evening: Evening = :kitchen, number: Number = 1 }
pub Dance is Json

pub fn Evening.dances(self) -> List<Dance> {
  List.filled_by(dances_an_evening, index => Dance { evening: self, number: index + 1 })
}

pub const all_dances: List<Dance> = Evening.all.flat_map(evening => evening.dances())

fn Dance.index(self) -> Int { Int(@evening) * dances_an_evening + @number - 1 }

pub fn Dance.puzzle(self) -> Puzzle { set_puzzle(recipe_for(@evening), @index()) }

pub fn Dance.next(self) -> Dance? { all_dances.get(@index() + 1) }

// The sizes of these two lists have no common factor, so no title comes round twice.
const owners: List<Text> = [
  "The Postie’s", "Granny Munro’s", "The Ferryman’s", "The Minister’s", "Miss Baird’s",
  "The Selkie’s", "The Piper’s", "Wee Hamish’s", "The Laird’s", "The Crofter’s", "Auntie Jean’s",
]

const occasions: List<Text> = ["Fancy", "Farewell", "Rant", "Delight", "Muddle", "Return", "Frolic"]

pub fn Dance.title(self) -> Text {
  "{owners[@index() % owners.size]} {occasions[@index() % occasions.size]}"
}
