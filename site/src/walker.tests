// A walker does by hand what README.md says that a walk-through does, on the plain model of the
// floor. Of the code, it shares only the figures and the sheet's own moves.
import random

import ./clues { Clues }
import ./figures { Direction, Figure }
import ./helpers { some_move }
import ./memories { Memory }
import ./plain_floor { Floor, Leg, floor_of, is_broken, merged, place_in }
import ./programme { all_dances }
import ./sheet { Sheet }
import ./trials { Trial }
import ./walks { Failure, Walk }

data Seen { floor: Floor, in_the_way: List<Int> = [], broken: List<Memory> = [] }

fn Seen.clashes(self) -> Bool { @in_the_way.size + @broken.size > 0 }

// `way` is 1 or -1.
data Walker {
  clues: Clues,
  sheet: Sheet,
  from: Int,
  way: Int,
  walked: List<Figure> = [],
  tries: List<List<Figure>> = [],
}

fn Walker.leg(self, depth: Int) -> Leg {
  Leg { from: @from + depth * @way, to: @from + (depth + 1) * @way }
}

fn Walker.goes_on(self, depth: Int) -> Bool { 0 <= @leg(depth).to <= @clues.call_count }

fn Walker.sets_aside(self, path: [Figure]) -> Bool {
  chosen = @sheet.calls[@leg(0).call()].chosen
  chosen is not none and path.size > 0 and chosen != path[0]
}

fn Walker.card_ahead(self, path: [Figure], column: Int) -> Floor {
  card = floor_of(@sheet.columns[column])
  if @sets_aside(path) and 0 < column < @clues.call_count { card.map(_ => none) } else { card }
}

fn Walker.look(self, path: [Figure]) -> List<Seen> {
  var seen = List<Seen>(), floor = floor_of(@sheet.columns[@from])
  for depth, figure in path {
    column = @leg(depth).to
    (moved, card) = (@leg(depth).follow(figure, floor), @card_ahead(path, column))
    if merged(card, moved) is some(both) {
      floor = both
      broken = @clues.memories.filter(it => it.column == column and is_broken(it, both))
      seen.push(Seen { floor, broken })
    } else {
      in_the_way = List
        .filled_by(card.size, it => it)
        .filter(
          it => place_in(card, it) is some(place)
            and moved[place] != it
            and (moved[place] is not none or place_in(moved, it) is not none)
        )
      seen.push(Seen { floor: moved, in_the_way })
    }

    if seen[depth].clashes() { break }
  }

  seen
}

fn Walker.has_failed(self, path: List<Figure>, trusts_choices: Bool) -> Bool {
  if not @tries.has(path) { return false }
  if @look(path).any(it => it.clashes()) { return true }
  if not @goes_on(path.size) { return false }
  marks = @sheet.calls[@leg(path.size).call()]
  @clues.repertoire.all(figure => {
    is_open = if marks.chosen is none or not trusts_choices or @sets_aside(path) {
      not marks.crossed_out.has(figure)
    } else {
      marks.chosen == figure
    }

    not is_open or @has_failed(copy path + [figure], trusts_choices)
  })
}

fn Walker.verdict(self, path: List<Figure>) -> Failure? {
  if not @has_failed(path, true) { return none }
  if @look(path).any(it => it.clashes()) { return :clash }
  if @has_failed(path, false) { :dead_end } else { :provisional_dead_end }
}

fn Walker.can_add(self) -> Bool {
  @goes_on(@walked.size) and not @look(@walked).any(it => it.clashes())
}

fn Walker.expect_same(self, walk: Walk) {
  seen = @look(@walked)
  expect seen == walk.steps(@clues, @sheet).map(step => Seen {
    floor: floor_of(step.lineup),
    in_the_way: step.in_the_way.map(it => Int(it)),
    broken: step.broken,
  })

  expect walk.is_of_rival(@sheet) == @sets_aside(@walked)
  expect (walk.next(@clues, @sheet) is not none) == @can_add()

  // The page asks about each step on show, and about each figure that could come next.
  for depth in 0..seen.size + (if @can_add() { 1 } else { 0 }) {
    for figure in @clues.repertoire {
      path = @walked[..depth] + [figure]
      expect walk.failure(@clues, @sheet, path) == @verdict(path)
    }
  }

  crossed = @sheet.calls[@leg(0).call()].crossed_out
  expect walk.to_cross_out(@clues, @sheet) == @clues.repertoire.filter(
    it => @has_failed([it], false)
      and not crossed.has(it)
      and (@walked.is_empty() or @walked[0] == it)
  )

  var by_hand = copy @sheet, pencilled = copy @sheet
  for depth in 0..seen.size {
    by_hand.apply(:choose(@leg(depth).call(), @walked[depth]))
    by_hand.apply(:carry(@leg(depth).call(), if @way == 1 { :forward } else { :backward }))
  }

  for move in walk.moves(@clues, @sheet) { pencilled.apply(move) }
  expect pencilled == by_hand
}

test "a walk-through agrees with the walker, as it and the card change" (seed: Int) {
  set_time_limit(120s)
  var rng = random.new(seed)
  clues = all_dances[rng.below(all_dances.size)].puzzle().clues
  (blank, direction) = (Sheet.blank(clues), Direction.all[rng.below(2)])
  from = rng.below(clues.call_count) + (if direction == :backward { 1 } else { 0 })
  var walker = Walker { clues, sheet: blank, from, way: direction.step }
  var walk = Walk(Trial.leaving(blank, from, direction) else panic("the card should go on"))

  // Half of the sessions begin with a guess for the first call, worked through.
  if rng.below(2) == 0 {
    walker.sheet.apply(:choose(walk.first.call, clues.repertoire[rng.below(clues.repertoire.size)]))
    walker.sheet.apply(:carry(walk.first.call, direction))
  }

  for _ in 0..150 {
    match rng.below(20) {
      0..=9 => {
        figure = clues.repertoire[rng.below(clues.repertoire.size)]
        walk.add(clues, walker.sheet, figure)
        if walker.can_add() {
          walker.walked.push(figure)
          walker.tries.push(walker.walked)
        }
      }
      10..=16 => {
        walk.take_back(clues, walker.sheet)
        walker.walked.truncate(max(walker.look(walker.walked).size - 1, 0))
      }
      17 | 18 => walker.sheet.apply(some_move(clues, rng.below(32), rng.below(30), rng.below(120)))
      else => if rng.below(2) == 0 {
        walker.sheet = copy blank
      } else {
        walk.rewind()
        walker.walked = []
      }
    }

    walker.expect_same(walk)
  }
}
