// A plain model of the floor, by which the listener checks hints and the walker checks
// walk-throughs. It shares only the figures with the code, and has its own names for everything
// else.
import ./figures { Figure }
import ./lineup { Lineup }
import ./memories { Memory }

// A floor lists who is in each place.
pub type Floor = List<Int?>

pub fn floor_of(lineup: Lineup) -> Floor {
  List.filled_by(lineup.size(), place => lineup.dancer_at(place).map(it => Int(it)))
}

// A leg goes through one call, from one column to the next or the one before.
pub data Leg { from: Int, to: Int }

pub fn Leg.call(self) -> Int { min(@from, @to) }
pub fn Leg.is_forward(self) -> Bool { @to > @from }
pub fn Leg.onward(self) -> Leg { Leg { from: @to, to: @to * 2 - @from } }

pub fn Leg.follow(self, figure: Figure, floor: Floor) -> Floor {
  var moved = List<Int?>.filled(floor.size, none)
  for place in 0..floor.size {
    goal = figure.destination(floor.size / 2, place)
    if @is_forward() { moved[goal] = floor[place] } else { moved[place] = floor[goal] }
  }

  moved
}

pub fn place_in(floor: Floor, dancer: Int) -> Int? { floor.find_where(it => it == dancer) }

pub fn is_broken(memory: Memory, floor: Floor) -> Bool {
  at = place_in(floor, memory.teller) else return false
  match memory.scrap {
    :stood(place) => at != place
    :in_row(row) => at / 2 != row
    :on_side(side) => (at % 2 == 0) != (side == :window)
    :opposite(other) => place_in(floor, other) is some(there) and there != at ^ 1
    :held_hands(other) => place_in(floor, other) is some(there) and (there - at).abs() != 2
  }
}

// Returns none if that would put someone in two places, or two people in one.
pub fn merged(a: Floor, b: Floor) -> Floor? {
  var both = copy a
  for place, occupant in b {
    dancer = occupant else continue
    if a[place] == dancer { continue }
    if a[place] is not none or place_in(a, dancer) is not none { return none }
    both[place] = dancer
  }

  both
}
