// The puzzle that's on the table, and what the player has done to it.
import ./ornaments { Ornament }

pub var ornament = Ornament.pineapple
pub var number: u32 = 1

live puzzle = @ornament.puzzle(@number)
pub live clues = @puzzle.clues

pub var marked = @puzzle.blank()
