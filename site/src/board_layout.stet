// Where things are on the board, in the units that it's drawn in.
import ./stack { Spot, Stack }

const cell_width = 60.0
const gap_height = 64.0
const margin = 8.0

// What the player is pointing at: a spot to mark, and a cell beside it whose pocket is measured.
pub data Cursor { spot: Spot, cell: Int }

pub fn board_width(stack: Stack) -> F64 { x_of(F64(stack.cells)) + margin }
pub fn board_height(stack: Stack) -> F64 { y_of(F64(stack.gaps)) + margin }

pub fn x_of(cells_across: F64) -> F64 { margin + cells_across * cell_width }
pub fn y_of(gaps_down: F64) -> F64 { margin + gaps_down * gap_height }

// The cursor that's nearest to a point, which is given as shares of the board's width and height.
pub fn cursor_near(stack: Stack, x_share: F64, y_share: F64) -> Cursor {
  across = (x_share * board_width(stack) - margin) / cell_width
  down = (y_share * board_height(stack) - margin) / gap_height
  gap = down.floor().to_int_clamped(0, stack.gaps - 1)
  joint = across.round().to_int_clamped(1, stack.cells - 1)
  Cursor { spot: Spot { gap, joint }, cell: across.floor().to_int_clamped(0, stack.cells - 1) }
}

// A step sideways measures the cell ahead, so that the keys can reach the cells at both ends.
pub fn Cursor.stepped(self, stack: Stack, down: Int, right: Int) -> Cursor {
  gap = (@spot.gap + down).clamp(0, stack.gaps - 1)
  joint = (@spot.joint + right).clamp(1, stack.cells - 1)
  Cursor { spot: Spot { gap, joint }, cell: if right == 0 { @cell } else { joint + min(right, 0) } }
}
