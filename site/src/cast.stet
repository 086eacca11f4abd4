// The people in the set. No two share an initial, since the grid shows only that.
import ./places { Couples, Dancer }

pub type Hair = cropped | bearded | curly | bald | long | bun | plaits | bob

pub table Person | title: Str | color: Literal | skin: Literal | hair: Hair | hair_color: Literal {
  angus          | "Angus"    | "#b5342a"      | "#f3c9a5"     | :bearded   | "#c2571a"
  morag          | "Morag"    | "#1f66b0"      | "#f5d3b8"     | :bun       | "#cfcac4"
  callum         | "Callum"   | "#2c7a3f"      | "#a9714b"     | :curly     | "#241a16"
  isla           | "Isla"     | "#a86400"      | "#f8dcc4"     | :long      | "#b23c17"
  dougal         | "Dougal"   | "#6847a8"      | "#eebd9b"     | :bald      | "#8f8a84"
  kirsty         | "Kirsty"   | "#bb2f7d"      | "#f5d0b0"     | :plaits    | "#e0b040"
  fergus         | "Fergus"   | "#46505c"      | "#f1cba9"     | :cropped   | "#5a3820"
  rhona          | "Rhona"    | "#067c85"      | "#c68e62"     | :bob       | "#1d1715"
}

pub fn person(dancer: Dancer) -> Person { Person.all[dancer] }

pub fn name_of(dancer: Dancer) -> Text { person(dancer).title }

pub fn initial_of(dancer: Dancer) -> Text { name_of(dancer).first_bytes(1) }

pub fn with_initial(couples: Couples, letter: Str) -> Dancer? {
  for dancer in 0..couples * 2 {
    if initial_of(dancer) == letter.upper_ascii() { return dancer }
  }

  none
}
