// What the browser keeps between visits.
import json { Json }

import ./clues { Clues }
import ./lineup { Lineup }
import ./places { Dancer }
import ./programme { Dance }
import ./sheet { Call, Sheet }

// Each column lists who is in each of its places.
pub data SavedSheet { columns: List<List<Dancer?>>, calls: List<Call>, was_solved: Bool }
pub SavedSheet is Json

pub data Progress { sheets: Map<Text, SavedSheet> = Map(), latest: Dance = Dance {} }
pub Progress is Json

pub fn key_of(dance: Dance) -> Text { "{dance.evening.name}-{dance.number}" }

pub fn occupants_of(lineup: Lineup) -> List<Dancer?> {
  List.filled_by(lineup.size(), place => lineup.dancer_at(place))
}

// A dance stays solved even if its sheet is wiped for another go.
pub fn Progress.has_solved(self, dance: Dance) -> Bool {
  @sheets.get(key_of(dance))?.was_solved == true
}

// Puts `sheet` in place of `seen`. Returns false if another tab has saved something else since.
pub fn Progress.save(
  edit self,
  dance: Dance,
  clues: Clues,
  seen: Sheet,
  sheet: Sheet,
  is_solved: Bool,
) -> Bool {
  // A save never replaces work that the player hasn't seen, and is refused for no other reason.
  claim if (old self).sheet_for(dance, clues) returns newest { result == (newest == seen) }
  claim result or identical(self, old self)

  // Saving one dance never touches another's sheet, and never takes a tick away.
  claim every other: Dance {
    other == dance or @sheets.get(key_of(other)) == (old @sheets).get(key_of(other))
  }

  claim every other: Dance {
    @has_solved(other)
      == ((old self).has_solved(other) or (result and other == dance and is_solved))
  }

  if @sheet_for(dance, clues) != seen { return false }
  columns = sheet.columns.map(occupants_of)
  was_solved = is_solved or @has_solved(dance)
  @sheets[key_of(dance)] = SavedSheet { columns, calls: sheet.calls, was_solved }
  @latest = dance
  true
}

// Saved text may have been changed by hand, so only the marks that belong on this sheet are copied.
pub fn Progress.sheet_for(self, dance: Dance, clues: Clues) -> Sheet {
  claim clues.call_count == 0 or result.is_for(clues)

  var sheet = Sheet.blank(clues)
  saved = @sheets.get(key_of(dance)) else return sheet
  for call, marks in saved.calls[..min(saved.calls.size, clues.call_count)] {
    sheet.apply(:cross_out(call, marks.crossed_out.filter(it => clues.repertoire.has(it))))
    sheet.apply(:choose(call, clues.repertoire.first_where(it => it == marks.chosen)))
  }

  for column, occupants in saved.columns[..min(saved.columns.size, clues.call_count)] {
    for place, occupant in occupants {
      if occupant is some(dancer) and max(dancer, place) < clues.finish.size() {
        sheet.apply(:put(column, place, dancer))
      }
    }
  }

  sheet
}
