// A stack of tissue sheets seen edge on, and the marks that have been made between them.
//
// Each gap between two sheets is a row of cells. Joint n is the line to the left of cell n, and
// glue goes only on the joints between two cells, so every pocket is a whole number of cells long.

// A dry mark is a note that a spot has no glue. The paper treats it just like a blank.
pub type Mark = blank | glue | dry

pub data Spot { gap: Int, joint: Int }

// No stack has more gaps or cells than this, since a larger one wouldn't fit on a screen.
const max_extent = 16

pub type Extent = Int where 1 <= it <= max_extent
pub type Position = Int where 0 <= it <= max_extent

pub type Stack { pub readonly gaps: Extent, pub readonly cells: Extent, rows: List<List<Mark>> }
  claim @rows.size == @gaps and every row in @rows { row.size == @cells }
  // Glue never sits directly above glue.
  claim every gap in 1..@gaps {
    every joint in 0..@cells { @rows[gap - 1][joint] != :glue or @rows[gap][joint] != :glue }
  }

pub fn Stack.new(gaps: Extent, cells: Extent) -> Stack {
  claim result.gaps == gaps and result.cells == cells
  claim every gap: Int {
    every joint: Int { result.mark(gap, joint) == :blank }
  }

  Stack { gaps, cells, rows: List.filled(gaps, List.filled(cells, Mark.blank)) }
}

pub fn Stack.has_spot(self, gap: Int, joint: Int) -> Bool {
  0 <= gap < @gaps and 0 < joint < @cells
}

// Everything outside the stack is blank, so that the outer gaps need no cases of their own.
pub fn Stack.mark(self, gap: Int, joint: Int) -> Mark {
  if @has_spot(gap, joint) { @rows[gap][joint] } else { :blank }
}

pub fn Stack.is_glued(self, gap: Int, joint: Int) -> Bool { @mark(gap, joint) == :glue }

// Whether there's glue directly above or below a spot.
pub fn Stack.is_blocked(self, gap: Int, joint: Int) -> Bool {
  claim not (result and @is_glued(gap, joint))

  @has_spot(gap, joint) and (@is_glued(gap - 1, joint) or @is_glued(gap + 1, joint))
}

// Whether a spot could still go either way.
pub fn Stack.is_undecided(self, gap: Int, joint: Int) -> Bool {
  @has_spot(gap, joint) and @mark(gap, joint) == :blank and not @is_blocked(gap, joint)
}

// Returns false, and changes nothing, if there's no such spot or if glue would sit above glue.
pub fn Stack.put(edit self, spot: Spot, mark: Mark) -> Bool {
  spec is_stacked = mark == :glue and old @is_blocked(spot.gap, spot.joint)
  claim result == (@has_spot(spot.gap, spot.joint) and not is_stacked)
  claim @gaps == old @gaps and @cells == old @cells
  claim every gap: Int {
    every joint: Int {
      is_target = result and gap == spot.gap and joint == spot.joint
      @mark(gap, joint) == if is_target { mark } else { (old self).mark(gap, joint) }
    }
  }

  if not @has_spot(spot.gap, spot.joint) { return false }
  if mark == :glue and @is_blocked(spot.gap, spot.joint) { return false }
  @rows[spot.gap][spot.joint] = mark
  true
}

// Every spot, in reading order.
pub fn Stack.spots(self) -> List<Spot> {
  claim every spot: Spot { result.has(spot) == @has_spot(spot.gap, spot.joint) }

  var spots = List<Spot>()
  for gap in 0..@gaps {
    for joint in 1..@cells { spots.push(Spot { gap, joint }) }
  }

  spots
}

table symbol(mark: Mark) -> Str {
  :blank => "."
  :glue  => "o"
  :dry   => "x"
}

// Writes a word for each gap and a letter for each spot, as in "o.xo .o..".
pub fn Stack.written(self) -> Text { @rows.map(row => row[1..].map(symbol).join("")).join(" ") }

// Reads what `written` wrote. It's none for any other text, and if glue sits above glue.
pub fn Stack.parse(text: Str) -> Stack? {
  words = text.split(' ').list()
  var stack = Stack(try Extent.of(words.size), try Extent.of((try words.first()).size + 1))
  for gap, word in words {
    if word.size != stack.cells - 1 { return none }
    for i, letter in word.bytes {
      mark = try Mark.all.first_where(it => symbol(it)[0] == letter)
      if not stack.put(Spot { gap, joint: i + 1 }, mark) { return none }
    }
  }

  stack
}
