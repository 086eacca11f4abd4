fn occupants(lineup: Lineup) -> List<Dancer?> {
  List.filled_by(lineup.size(), place => lineup.dancer_at(place))
}

test "a dancer who is put somewhere leaves their old place, and turns out whoever was there" {
  var lineup = Lineup.opening(3)
  expect lineup.is_full()
  lineup.put(0, 5)
  expect occupants(lineup) == [none, 1, 2, 3, 4, 0]
  expect not lineup.is_full()
}

test "calls are danced in order" {
  lineups = dance_through(3, [:cast, :star])
  expect occupants(lineups[1]) == [2, 3, 4, 5, 0, 1]
  expect occupants(lineups[2]) == [5, 4, 3, 2, 0, 1]
}

test "going backward undoes a figure, even when some dancers aren't known" (
  figure: Figure,
  gap: Place,
) {
  var lineup = Lineup.opening(each(3, 4))
  lineup.vacate(gap)
  expect lineup.through(figure).through(figure, direction: :backward) == lineup
}
