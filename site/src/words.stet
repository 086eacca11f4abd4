// Puts places and memories into English.
import ./cast { name_of }
import ./lineup { Lineup }
import ./memories { Memory }
import ./places { Couples, Dancer, Place, row_of, side_of }
import ./stretches { Stretch }

const ordinals: List<Text> = ["first", "second", "third", "fourth", "fifth", "sixth"]

pub fn row_name(couples: Couples, row: Int) -> Text {
  if row == 0 { return "top" }
  if row == couples - 1 { return "bottom" }
  if couples == 3 { "middle" } else { ordinals[row] }
}

pub fn place_name(couples: Couples, place: Place) -> Text {
  "{row_name(couples, row_of(place))} row, {side_of(place).name} side"
}

pub fn short_place_name(couples: Couples, place: Place) -> Text {
  "{row_name(couples, row_of(place))} {side_of(place).name}"
}

// Says what keeps a dancer who is arriving in a column from joining those who are pencilled there.
pub fn obstacle(pencilled: Lineup, arriving: Lineup, dancer: Dancer) -> Text {
  if blocker(pencilled, arriving, dancer) is some(other) { return "{name_of(other)} is in the way" }
  place = pencilled.place_of(dancer) else panic("a misfit whose place is free is somewhere else")
  "{name_of(dancer)} is already at {short_place_name(pencilled.couples, place)}"
}

// Says how a step of a walk-through runs into those who are pencilled in its column.
pub fn collision(pencilled: Lineup, arriving: Lineup) -> Text {
  bumped: List<Dancer> =
    arriving.placed().filter(it => blocker(pencilled, arriving, it) is not none)
  dancer = bumped.first() else arriving.first_misfit(pencilled) else panic("somebody should clash")
  place = short_place_name(arriving.couples, arriving.place_of(dancer) else panic("they arrive"))
  sentence = "It puts {name_of(dancer)} at {place}, but {obstacle(pencilled, arriving, dancer)}."
  if bumped.size < 2 { return sentence }
  others = bumped[1..].filter_map(it => blocker(pencilled, arriving, it)).map(name_of)
  ending = if others.size == 1 { "is in the way of another" } else { "are in the way of others" }
  "{sentence} {list(others)} {ending}."
}

fn blocker(pencilled: Lineup, arriving: Lineup, dancer: Dancer) -> Dancer? {
  other = try pencilled.dancer_at(try arriving.place_of(dancer))
  if other == dancer { none } else { other }
}

// Reads a lineup aloud, by rows from the top.
pub fn rows(lineup: Lineup) -> Text {
  names = List.filled_by(lineup.size(), place => lineup.dancer_at(place).map(name_of) else "a gap")
  names.chunks(2).map(pair => pair.join(" and ")).join(", ")
}

pub fn list(items: [Text]) -> Text {
  last = items.size - 1
  if last < 1 { items.join("") } else { "{items[..last].join(", ")} and {items[last]}" }
}

pub fn column_title(call_count: Int, column: Int) -> Text {
  if column == 0 { "Start" } else if column == call_count { "Finish" } else { "After {column}" }
}

pub fn stretch_name(call_count: Int, stretch: Stretch) -> Text {
  length = stretch.to - stretch.from
  if length == call_count { return "it all" }
  if length == 1 { "figure {stretch.to}" } else { "figures {stretch.from + 1}–{stretch.to}" }
}

pub fn quote(couples: Couples, memory: Memory) -> Text {
  scrap = match memory.scrap {
    :stood(place) => "I stood in the {place_name(couples, place)},"
    :in_row(row) => "I was in the {row_name(couples, row)} row"
    :on_side(side) => "I was on the {side.name} side"
    :opposite(other) => "I was opposite {name_of(other)}"
    :held_hands(other) => "I was beside {name_of(other)}, holding hands,"
  }

  "{scrap} after the {ordinals[memory.column - 1]} figure."
}
