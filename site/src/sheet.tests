import ./lineup { dance_through }

fn blank() -> Sheet {
  finish = dance_through(3, [:cast, :star, :cross])[3]
  Sheet.blank(Clues { call_count: 3, repertoire: [:cross, :cast, :star], finish })
}

test "dancers are carried forward from the opening lineup, and backward from the final one" {
  var sheet = blank()
  sheet.apply(:carry(0, :forward))
  expect sheet == blank()
  sheet.apply(:choose(0, :cast))
  sheet.apply(:carry(0, :forward))
  sheet.apply(:choose(2, :cross))
  sheet.apply(:carry(2, :backward))
  expect sheet.columns == dance_through(3, [:cast, :star, :cross])
}

test "carrying one dancer leaves the others where they were pencilled" {
  var sheet = blank()
  sheet.apply(:put(1, 0, 4))
  sheet.apply(:put(2, 5, 2))
  sheet.apply(:choose(1, :star))
  sheet.apply(:carry(1, :forward))
  expect sheet.columns[2].place_of(4) == 3 and sheet.columns[2].place_of(2) == 5
}

test "a figure is never both chosen and crossed out" {
  var sheet = blank()
  sheet.apply(:choose(1, :star))
  sheet.apply(:cross_out(1, [:star, :cast, :star]))
  expect sheet.calls[1] == Call { crossed_out: [:star, :cast] }
  sheet.apply(:choose(1, :star))
  expect sheet.calls[1] == Call { chosen: :star, crossed_out: [:cast] }
  sheet.apply(:restore(1, :cast))
  expect sheet.calls[1] == Call { chosen: :star }
}

test "a call is at odds with a dancer who is elsewhere, or whose place is taken" {
  (place, dancer, is_at_odds) = each((3, 4, false), (2, 4, true), (3, 5, true), (2, 5, false))
  var sheet = blank()
  sheet.apply(:put(1, 0, 4))
  sheet.apply(:choose(1, :star))
  sheet.apply(:put(2, place, dancer))
  expect sheet.is_at_odds(1) == is_at_odds
}
