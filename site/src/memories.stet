// The scraps that the dancers remember.
import ./lineup { Lineup }
import ./places { Dancer, Place, Side, across_from, are_neighbors, row_of, side_of }

pub type Scrap = stood(Place) | in_row(Int) | on_side(Side) | opposite(Dancer) | held_hands(Dancer)

// `column` counts the figures that had been danced, so column 0 is the opening lineup.
pub data Memory { column: Int, teller: Dancer, scrap: Scrap }

pub fn Memory.dancers(self) -> List<Dancer> {
  claim every dancer in 0..8 {
    result.has(dancer)
      == (dancer == @teller or @scrap == :opposite(dancer) or @scrap == :held_hands(dancer))
  }

  match @scrap {
    :opposite(other) | :held_hands(other) => [@teller, other]
    :stood(_) | :in_row(_) | :on_side(_) => [@teller]
  }
}

// This is what each kind of memory means, by rows and sides. It uses none of the arithmetic in
// places.stet, so that a slip there can't change it.
pub spec fn Memory.is_true_of(self, lineup: Lineup) -> Bool {
  match @scrap {
    :stood(place) => lineup.dancer_at(place) == @teller
    :in_row(row) => stands(lineup, @teller, row, :window) or stands(lineup, @teller, row, :door)
    :on_side(side) => any row in 0..4 { stands(lineup, @teller, row, side) }
    :opposite(other) => any row in 0..4 {
      (stands(lineup, @teller, row, :window) and stands(lineup, other, row, :door))
        or (stands(lineup, @teller, row, :door) and stands(lineup, other, row, :window))
    }
    :held_hands(other) => any row in 0..4 {
      any side: Side {
        stands(lineup, @teller, row, side)
          and (stands(lineup, other, row - 1, side) or stands(lineup, other, row + 1, side))
      }
    }
  }
}

spec fn stands(lineup: Lineup, dancer: Dancer, row: Int, side: Side) -> Bool {
  lineup.place_of(dancer) is some(place) and place == row * 2 + (if side == :door { 1 } else { 0 })
}

// Says whether the memory is true of a lineup. Returns none if it's about someone who isn't placed.
pub fn Memory.verdict(self, lineup: Lineup) -> Bool? {
  claim (result is none) == any dancer in @dancers() { lineup.place_of(dancer) is none }
  claim (result == true) == @is_true_of(lineup)

  place = try lineup.place_of(@teller)
  match @scrap {
    :stood(remembered) => place == remembered
    :in_row(row) => row_of(place) == row
    :on_side(side) => side_of(place) == side
    :opposite(other) => across_from(place) == try lineup.place_of(other)
    :held_hands(other) => are_neighbors(place, try lineup.place_of(other))
  }
}

// Placing more dancers never overturns a verdict, so a true memory is never marked "no".
pub proof fn verdict_stands(memory: Memory, part: Lineup, whole: Lineup) {
  require part.is_part_of(whole)
  claim memory.verdict(part) is none or memory.verdict(part) == memory.verdict(whole)
}

// Two dancers always agree about each other, and nobody holds hands across the set.
pub proof fn partners_agree(lineup: Lineup, column: Int, a: Dancer, b: Dancer) {
  spec faces = Memory { column, teller: a, scrap: :opposite(b) }.verdict(lineup)
  spec holds = Memory { column, teller: a, scrap: :held_hands(b) }.verdict(lineup)
  claim faces == Memory { column, teller: b, scrap: :opposite(a) }.verdict(lineup)
  claim holds == Memory { column, teller: b, scrap: :held_hands(a) }.verdict(lineup)
  claim faces != true or holds == false
}

// Lists everything that someone could truthfully remember of a lineup.
pub fn all_about(lineup: Lineup, column: Int) -> List<Memory> {
  var found = List<Memory>()
  for teller in 0..lineup.size() {
    place = lineup.place_of(teller) else continue
    var scraps: List<Scrap> = [:stood(place), :in_row(row_of(place)), :on_side(side_of(place))]
    for other in 0..lineup.size() { scraps.extend([:opposite(other), :held_hands(other)]) }
    found.append(scraps.map(scrap => Memory { column, teller, scrap }))
  }

  found.filter(memory => memory.verdict(lineup) == true)
}
