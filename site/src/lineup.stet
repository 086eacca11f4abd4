// Who stands where at one moment of the dance, as far as that's known.
import ./figures { Direction, Figure }
import ./places { Couples, Dancer, Place }

pub type Lineup { pub readonly couples: Couples, places: [Place?; 8] }
  // Only the set's own dancers stand in it, and only in its own places.
  claim every dancer in 0..8 {
    if @places[dancer] is some(place) { dancer < @couples * 2 and place < @couples * 2 }
  }
  // Nobody shares a place.
  claim every a in 0..8 {
    every b in 0..8 { a == b or @places[a] is none or @places[a] != @places[b] }
  }

pub fn Lineup.empty(couples: Couples) -> Lineup { Lineup { couples, places: [none; 8] } }

pub fn Lineup.opening(couples: Couples) -> Lineup {
  claim result.couples == couples
  claim every dancer in 0..couples * 2 { result.place_of(dancer) == dancer }

  if couples == 3 {
    Lineup { couples, places: [0, 1, 2, 3, 4, 5, none, none] }
  } else {
    Lineup { couples, places: [0, 1, 2, 3, 4, 5, 6, 7] }
  }
}

// This is the number of places, and also the number of dancers.
pub fn Lineup.size(self) -> Int { @couples * 2 }

pub fn Lineup.place_of(self, dancer: Dancer) -> Place? { @places[dancer] }

pub fn Lineup.dancer_at(self, place: Place) -> Dancer? {
  claim every dancer in 0..8 { (result == dancer) == (@place_of(dancer) == place) }

  for dancer in 0..8 {
    if @places[dancer] == place { return dancer }
  }

  none
}

pub fn Lineup.is_full(self) -> Bool {
  claim result == every dancer in 0..@size() { @place_of(dancer) is not none }

  @places[..@size()].all(place => place is not none)
}

pub fn Lineup.placed(self) -> List<Dancer> {
  claim every dancer in 0..8 { result.has(dancer) == (@place_of(dancer) is not none) }

  @places.filter_map(place => @dancer_at(try place))
}

pub fn Lineup.free_places(self) -> List<Place> {
  claim every place in 0..8 {
    result.has(place) == (place < @size() and @dancer_at(place) is none)
  }

  var free = List<Place>()
  for place in 0..@size() {
    if @dancer_at(place) is none { free.push(place) }
  }

  free
}

pub fn Lineup.is_empty(self) -> Bool { @places.all(place => place is none) }

// Says whether everyone who is placed here has the same place in `whole`.
pub fn Lineup.is_part_of(self, whole: Lineup) -> Bool {
  every dancer in 0..8 {
    @places[dancer] is none or @places[dancer] == whole.places[dancer]
  }
}

// Many claims rest on `is_part_of`, so this says what it means again, a place at a time.
pub proof fn part_has_same_places(part: Lineup, whole: Lineup) {
  claim part.is_part_of(whole) == every place in 0..8 {
    part.dancer_at(place) is none or part.dancer_at(place) == whole.dancer_at(place)
  }
}

// A full lineup is part of no other lineup of its set.
pub proof fn full_is_whole(part: Lineup, whole: Lineup) {
  require part.is_full() and part.couples == whole.couples and part.is_part_of(whole)
  claim part == whole
}

// Puts a dancer in a place. They leave the place that they had, and whoever was there steps out.
pub fn Lineup.put(edit self, dancer: Dancer, place: Place) {
  require dancer < @size() and place < @size()
  claim @couples == old @couples and @place_of(dancer) == place
  claim every other in 0..8 {
    was = (old self).place_of(other)
    other == dancer or @place_of(other) == if was == place { none } else { was }
  }

  @vacate(place)
  @places[dancer] = place
}

pub fn Lineup.vacate(edit self, place: Place) {
  claim @couples == old @couples
  claim every dancer in 0..8 {
    was = (old self).place_of(dancer)
    @place_of(dancer) == if was == place { none } else { was }
  }

  if @dancer_at(place) is some(dancer) { @places[dancer] = none }
}

pub fn Lineup.vacate_all(edit self, places: [Place]) {
  claim @couples == old @couples
  claim every dancer in 0..8 {
    was = (old self).place_of(dancer)
    @place_of(dancer) == if was is some(place) and places.has(place) { none } else { was }
  }

  for place in places { @vacate(place) }
}

// Returns this lineup with everyone in `other` put where that has them.
pub fn Lineup.overlaid(self, other: Lineup) -> Lineup {
  claim result.couples == @couples
  claim if other.couples == @couples {
    every dancer in 0..8 { result.place_of(dancer) == @place_under(other, dancer) }
  }

  claim every whole: Lineup {
    if @is_part_of(whole) and other.is_part_of(whole) { result.is_part_of(whole) }
  }

  var both = self
  for dancer in 0..@size() {
    invariant every it in 0..8 {
      is_taken = any taker in 0..dancer { other.place_of(taker) == @place_of(it) }
      both.place_of(it)
        == if it < dancer and other.place_of(it) is not none {
          other.place_of(it)
        } else if is_taken {
          none
        } else {
          @place_of(it)
        }
    }

    if other.place_of(dancer) is some(place) { both.put(dancer, place) }
  }

  both
}

// A dancer whom `other` leaves out stays where they are, unless it gives their place away.
pub spec fn Lineup.place_under(self, other: Lineup, dancer: Dancer) -> Place? {
  if other.place_of(dancer) is some(place) { return place }
  is_taken = any taker in 0..8 { other.place_of(taker) == @place_of(dancer) }
  if is_taken { none } else { @place_of(dancer) }
}

// Finds someone whom `other` has in a different place, since they make for the clearest hint.
// Failing that, it finds someone whose place `other` gives to another dancer.
pub fn Lineup.first_misfit(self, other: Lineup) -> Dancer? {
  claim every dancer in 0..8 {
    if result == dancer { @is_misfit(other, dancer) }
  }

  claim if result is none {
    not any dancer in 0..8 { @is_misfit(other, dancer) }
  }

  for dancer in 0..@size() {
    place = @place_of(dancer) else continue
    if (other.place_of(dancer) else place) != place { return dancer }
  }

  for dancer in 0..@size() {
    place = @place_of(dancer) else continue
    if (other.dancer_at(place) else dancer) != dancer { return dancer }
  }

  none
}

pub spec fn Lineup.is_misfit(self, other: Lineup, dancer: Dancer) -> Bool {
  place = @place_of(dancer) else return false
  other.place_of(dancer) != place
    and (other.place_of(dancer) is not none or other.dancer_at(place) is not none)
}

// Returns the lineup after the figure, or going backward, the lineup before it.
pub fn Lineup.through(self, figure: Figure, direction: Direction = :forward) -> Lineup {
  claim result.couples == @couples
  claim every dancer in 0..8 {
    result.place_of(dancer)
      == @place_of(dancer).map(place => figure.follow(@couples, place, direction))
  }

  var places: [Place?; 8] = [none; 8]
  for dancer in 0..8 {
    places[dancer] = @places[dancer].map(place => figure.follow(@couples, place, direction))
  }

  Lineup { couples: @couples, places }
}

// Following a figure one way and then the other leaves everyone where they were.
pub proof fn going_back_undoes(lineup: Lineup, figure: Figure) {
  claim lineup.through(figure).through(figure, direction: :backward) == lineup
  claim lineup.through(figure, direction: :backward).through(figure) == lineup
}

// Returns the opening lineup, and then the lineup after each call.
pub fn dance_through(couples: Couples, calls: [Figure]) -> List<Lineup> {
  claim result.size == calls.size + 1 and result[0] == Lineup.opening(couples)
  claim every call, figure in calls { result[call + 1] == result[call].through(figure) }

  var lineups: List<Lineup> = [Lineup.opening(couples)]
  for call, figure in calls { lineups.push(lineups[call].through(figure)) }
  lineups
}
