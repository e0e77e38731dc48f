// Stacks for other tests to share.
import ./stack { Mark, Spot, Stack }

pub fn stack_of(text: Str) -> Stack { Stack.parse(text) else panic("that isn't a stack") }

// Turns generated values into a stack of four gaps and seven cells.
pub fn scribbled(marks: [(u8, u8, Mark)]) -> Stack {
  var stack = Stack(4, 7)
  for (gap, joint, mark) in marks {
    _ = stack.put(Spot { gap: gap % 4, joint: 1 + joint % 6 }, mark)
  }

  stack
}
