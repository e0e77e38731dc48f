// Where things are on the board, in the units that it's drawn in.
import ./stack { Stack }

const cell_width = 60.0
const gap_height = 64.0
const margin_x = 8.0

// The outer sheets never bend outward, so the margin only has to hold a line.
const margin_y = 8.0

pub fn board_width(stack: Stack) -> F64 { x_of(F64(stack.cells)) + margin_x }
pub fn board_height(stack: Stack) -> F64 { y_of(F64(stack.gaps)) + margin_y }

pub fn x_of(cells_across: F64) -> F64 { margin_x + cells_across * cell_width }
pub fn y_of(gaps_down: F64) -> F64 { margin_y + gaps_down * gap_height }
