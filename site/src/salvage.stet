// Reads the saved text, or as much as can be read of one that's been damaged.
import json { Json }

import ./programme { Dance, all_dances }
import ./progress { Progress, SavedSheet, key_of, occupants_of }

pub fn is_damaged(text: Str) -> Bool { read_whole(text) is none }

// Returns none unless every word of the text is understood. Even a strict decoder lets two kinds of
// damage through, so those are looked for here.
fn read_whole(text: Str) -> Progress? {
  whole = json.decode_strict<Progress>(text) catch _ { return none }

  // The page always writes this field. But it has a default, so `{}` would pass for a new game.
  if not text.contains(`"sheets"`) { return none }

  // A Map takes any key, so a sheet with a misspelled name would be lost without a word.
  known = all_dances.count(dance => whole.sheets.has(key_of(dance)))
  if known == whole.sheets.size { whole } else { none }
}

// Damaged text may not be JSON any more. So each sheet is found by its dance's name and read by
// itself, and nothing around it matters. This is optional to suit the slot, but is never none.
pub fn read(text: Str) -> Progress? {
  if read_whole(text) is some(whole) { return whole }
  var sheets = Map<Text, SavedSheet>()
  for dance in all_dances {
    if sheet_in(text, dance) is some(sheet) { sheets[key_of(dance)] = sheet }
  }

  Progress { sheets, latest: objects_named<Dance>(text, "latest").first() else Dance {} }
}

// A slip in another sheet's name can give it this one's, but it won't have this dance's finish.
fn sheet_in(text: Str, dance: Dance) -> SavedSheet? {
  found = objects_named<SavedSheet>(text, key_of(dance))
  if found.size < 2 { return found.first() }
  finish = occupants_of(dance.puzzle().clues.finish)
  found.first_where(sheet => sheet.columns.last() == finish)
}

fn objects_named<T: Json + Owned>(text: Str, name: Str) -> List<T> {
  text.split_text(json.quote(name))[1..].filter_map(rest => {
    json.try_decode<T>(try first_object(try rest.trim().strip_prefix(":")))
  })
}

// Returns the text as far as the brace that closes its first. No saved word has a brace in it.
fn first_object(text: Str) -> Str? {
  var depth = 0
  for at, byte in text.bytes {
    if byte == '{' { depth += 1 }
    if byte != '}' { continue }
    depth -= 1
    if depth == 0 { return text[..=at] }
  }

  none
}
