fn scraps_of(teller: Dancer) -> List<Scrap> {
  // The rows are now 2 3, then 4 5, then 1 0.
  lineup = Lineup.opening(3).through(:willow)
  all_about(lineup, 1).filter(memory => memory.teller == teller).map(memory => memory.scrap)
}

test "someone in the middle of a line holds two hands, and someone at its end holds one" {
  expect scraps_of(4)
    == [:stood(2), :in_row(1), :on_side(:window), :held_hands(1), :held_hands(2), :opposite(5)]
  expect scraps_of(0) == [:stood(5), :in_row(2), :on_side(:door), :opposite(1), :held_hands(5)]
}

test "a memory isn't judged until everyone in it is placed" {
  memory = Memory { column: 1, teller: 0, scrap: :opposite(3) }
  var lineup = Lineup.empty(3)
  expect memory.verdict(lineup) is none
  lineup.put(0, 2)
  expect memory.verdict(lineup) is none
  lineup.put(3, 1)
  expect memory.verdict(lineup) == false
  lineup.put(3, 3)
  expect memory.verdict(lineup) == true
}
