// The ornaments on the garland, from the easiest to the hardest.
import colors { Color }
import ./clues { Clue }
import ./inks { hex }
import ./puzzle { Puzzle }
import ./setter { Recipe, set_puzzle }
import ./stack { Extent }

// The tissue is dyed from one color at the `top` to another at the `foot`.
pub table Ornament | title: Str        | gaps: Extent | cells: Extent | top: Color    | foot: Color {
  pineapple        | "Pineapple"       | 4            | 8             | hex(0xffd83d) | hex(0xf79a1e)
  strawberry       | "Strawberry"      | 5            | 8             | hex(0xff9a94) | hex(0xf2384f)
  lantern          | "Lantern"         | 5            | 10            | hex(0xffb347) | hex(0xff5e8a)
  bell             | "Bell"            | 6            | 10            | hex(0xf3dcff) | hex(0xb287f0)
  balloon          | "Balloon"         | 7            | 11            | hex(0xb8f4ff) | hex(0x45c4ee)
  queen            | "Queen pineapple" | 8            | 12            | hex(0xffd04d) | hex(0xff6f91)
}

// Each ornament has an endless series of puzzles, which are the same for everyone. They depend on
// its place in the table, so a new ornament has to go last.
pub fn Ornament.puzzle(self, number: u32) -> Puzzle {
  neighbor_share = 0.4 + 0.07 * F64(Int(self))
  seed = Int(number) * 100 + Int(self)
  set_puzzle(Recipe { gaps: @gaps, cells: @cells, neighbor_share }, seed)
}

// Any file may have the clues, though only the game may have the puzzle, with its answer.
pub fn Ornament.clues(self, number: u32) -> List<Clue> { @puzzle(number).clues }
