// The scraps that the dancers remember.
import ./lineup { Lineup }
import ./places { Dancer, Place, Side, across_from, are_neighbors, row_of, side_of }

pub type Scrap = stood(Place) | in_row(Int) | on_side(Side) | opposite(Dancer) | held_hands(Dancer)

// `column` counts the figures that had been danced, so column 0 is the opening lineup.
pub data Memory { column: Int, teller: Dancer, scrap: Scrap }

pub fn Memory.dancers(self) -> List<Dancer> {
  match @scrap {
    :opposite(other) | :held_hands(other) => [@teller, other]
    :stood(_) | :in_row(_) | :on_side(_) => [@teller]
  }
}

// Says whether the memory is true of a lineup. Returns none if it's about someone who isn't placed.
pub fn Memory.verdict(self, lineup: Lineup) -> Bool? {
  place = try lineup.place_of(@teller)
  match @scrap {
    :stood(remembered) => place == remembered
    :in_row(row) => row_of(place) == row
    :on_side(side) => side_of(place) == side
    :opposite(other) => across_from(place) == try lineup.place_of(other)
    :held_hands(other) => are_neighbors(place, try lineup.place_of(other))
  }
}

// Lists everything that someone could truthfully remember of a lineup.
pub fn all_about(lineup: Lineup, column: Int) -> List<Memory> {
  var found = List<Memory>()
  for teller in 0..lineup.size() {
    place = lineup.place_of(teller) else continue
    var scraps: List<Scrap> = [:stood(place), :in_row(row_of(place)), :on_side(side_of(place))]
    for other in 0..lineup.size() { scraps.extend([:opposite(other), :held_hands(other)]) }
    found.append(scraps.map(scrap => Memory { column, teller, scrap }))
  }

  found.filter(memory => memory.verdict(lineup) == true)
}
