// The dance that's being solved, and the player's sheet for it.
import ./programme { Dance }
import ./sheet { Sheet }

pub var dance = Dance {}
pub live puzzle = @dance.puzzle()
pub live clues = @puzzle.clues
pub live couples = @clues.finish.couples
pub var working = Sheet.blank(Dance {}.puzzle().clues)
