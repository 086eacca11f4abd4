// A set is two facing lines. Its places are numbered across and then down, from the band's end.
//
//     window side   0  1   door side
//                   2  3
//                   4  5

pub type Couples = Int where 3 <= it <= 4
pub type Place = Int where 0 <= it < 8
pub type Side = window | door

// A dancer is known by the place in which they begin the dance.
pub type Dancer = Int where 0 <= it < 8

pub fn row_of(place: Place) -> Int { place / 2 }

pub fn side_of(place: Place) -> Side {
  if place % 2 == 0 { :window } else { :door }
}

pub fn across_from(place: Place) -> Place {
  claim row_of(result) == row_of(place) and side_of(result) != side_of(place)

  if side_of(place) == :window { place + 1 } else { place - 1 }
}

// Dancers hold hands along their own line, and never across the set.
pub fn are_neighbors(a: Place, b: Place) -> Bool {
  claim result == (side_of(a) == side_of(b) and (row_of(a) - row_of(b)).abs() == 1)

  a == b + 2 or b == a + 2
}
