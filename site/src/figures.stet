// The figures that a caller can call. Each is one fixed rearrangement of the whole set.
import json { Json }

import ./places { Couples, Place, across_from, row_of, side_of }

pub table Figure | title: Str         | short_title: Str | summary: Str {
  cross          | "Cross over"       | "Cross"          | "Everyone changes sides."
  cast           | "Cast off"         | "Cast"           | "Top pair to the bottom. The rest move up."
  willow         | "Strip the willow" | "Willow"         | "Top pair cross to the bottom. The rest move up."
  arch           | "Under the arch"   | "Arch"           | "Bottom pair to the top. The rest move down."
  circle         | "Circle left"      | "Circle"         | "Everyone goes one place clockwise."
  star           | "Half star"        | "Star"           | "The top four swap diagonally."
  reel           | "Half reel"        | "Reel"           | "Each line turns end for end."
  corners        | "Long corners"     | "Corners"        | "Top window swaps with bottom door."
  poussette      | "Poussette"        | "Poussette"      | "The bottom two pairs swap rows."
  petronella     | "Petronella"       | "Petronella"     | "The bottom four go one place anticlockwise."
}

pub Figure is Json

pub table Direction | step: Int {
  forward           | 1
  backward          | -1
}

// Returns where the figure takes whoever stands in a place.
pub fn Figure.destination(self, couples: Couples, place: Place) -> Place {
  require place < couples * 2
  claim result < couples * 2

  row = row_of(place)
  bottom = couples - 1
  match self {
    :cross => across_from(place)
    :cast => if row == 0 { place + bottom * 2 } else { place - 2 }
    :willow => if row == 0 { across_from(place) + bottom * 2 } else { place - 2 }
    :arch => if row == bottom { place % 2 } else { place + 2 }
    :circle => round_ring(place, 0, bottom, :window)
    :star => if row < 2 { 3 - place } else { place }
    :reel => (bottom - row) * 2 + place % 2
    :corners => if place == 0 or place == bottom * 2 + 1 { bottom * 2 + 1 - place } else { place }
    :poussette => if row == bottom {
      place - 2
    } else if row == bottom - 1 {
      place + 2
    } else {
      place
    }
    :petronella => if row < bottom - 1 {
      place
    } else {
      round_ring(place, bottom - 1, bottom, :door)
    }
  }
}

// Returns the next place in a ring of rows, in which one side moves up and the other moves down.
fn round_ring(place: Place, top: Int, bottom: Int, rising: places.Side) -> Int {
  if side_of(place) == rising {
    if row_of(place) == top { across_from(place) } else { place - 2 }
  } else {
    if row_of(place) == bottom { across_from(place) } else { place + 2 }
  }
}

// Returns where whoever ends the figure in a place must have begun it.
pub fn Figure.origin(self, couples: Couples, place: Place) -> Place {
  require place < couples * 2
  claim result < couples * 2 and @destination(couples, result) == place

  row = row_of(place)
  bottom = couples - 1
  match self {
    :cast => Figure.arch.destination(couples, place)
    :arch => Figure.cast.destination(couples, place)
    :willow => if row == bottom { across_from(place) % 2 } else { place + 2 }
    :circle => round_ring(place, 0, bottom, :door)
    :petronella => if row < bottom - 1 {
      place
    } else {
      round_ring(place, bottom - 1, bottom, :window)
    }
    :cross | :star | :reel | :corners | :poussette => @destination(couples, place)
  }
}

pub fn Figure.follow(self, couples: Couples, place: Place, direction: Direction) -> Place {
  require place < couples * 2
  claim result < couples * 2

  match direction {
    :forward => @destination(couples, place)
    :backward => @origin(couples, place)
  }
}

// No figure brings two dancers to one place, whichever way it's followed.
pub proof fn keeps_apart(
  figure: Figure,
  couples: Couples,
  a: Place,
  b: Place,
  direction: Direction,
) {
  require a < couples * 2 and b < couples * 2
  claim (figure.follow(couples, a, direction) == figure.follow(couples, b, direction)) == (a == b)
}
