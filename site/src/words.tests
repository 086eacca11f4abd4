import ./memories { Scrap }

expect List.filled_by(3, row => row_name(3, row)) == ["top", "middle", "bottom"]
expect List.filled_by(4, row => row_name(4, row)) == ["top", "second", "third", "bottom"]

expect stretch_name(4, Stretch { from: 0, to: 4 }) == "it all"
expect stretch_name(4, Stretch { from: 0, to: 3 }) == "figures 1–3"
expect stretch_name(4, Stretch { from: 3, to: 4 }) == "figure 4"

fn said(scrap: Scrap) -> Text { quote(4, Memory { column: 3, teller: 0, scrap }) }

expect said(:opposite(1)) == "I was opposite Morag after the third figure."
expect said(:held_hands(7)) == "I was beside Rhona, holding hands, after the third figure."
expect said(:stood(4)) == "I stood in the third row, window side, after the third figure."
expect said(:in_row(1)) == "I was in the second row after the third figure."
expect said(:on_side(:door)) == "I was on the door side after the third figure."
