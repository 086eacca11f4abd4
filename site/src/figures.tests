// Shows who stands in each place after a figure, if the dancers began in alphabetical order.
fn danced(figure: Figure, couples: Couples) -> Text {
  var letters = List.filled(couples * 2, u8('?'))
  for place in 0..couples * 2 {
    letters[figure.destination(couples, place)] = "abcdefgh"[place]
  }

  letters.chunks(2).map(pair => pair.utf8_lossy()).join(" ")
}

test "each figure does what its summary says" {
  expected: List<(Figure, Text, Text)> = [
    (:cross, "ba dc fe", "ba dc fe hg"),
    (:cast, "cd ef ab", "cd ef gh ab"),
    (:willow, "cd ef ba", "cd ef gh ba"),
    (:arch, "ef ab cd", "gh ab cd ef"),
    (:circle, "ca eb fd", "ca eb gd hf"),
    (:star, "dc ba ef", "dc ba ef gh"),
    (:reel, "ef cd ab", "gh ef cd ab"),
    (:corners, "fb cd ea", "hb cd ef ga"),
    (:poussette, "ab ef cd", "ab cd gh ef"),
    (:petronella, "ab df ce", "ab cd fh eg"),
  ]
  expect Figure.all.map(figure => (figure, danced(figure, 3), danced(figure, 4))) == expected
}

// If two were alike, no memory could tell them apart.
test "no two figures are the same rearrangement" {
  couples = each(3, 4)
  expect Set.of(Figure.all.map(figure => danced(figure, couples))).size == Figure.all.size
}
