// What the page saved before it had a book. It's only read now, to be taken onto the shelf.
import json { Json }
import ./ornaments { Ornament }
import ./stack { Stack }

// Stacks are kept as `Stack.written` gives them. `hung` is the latest one that was finished.
pub data Work { number: u32 = 1, marks: Text = "", hung: Text = "" }
Work is Json

// Ornaments are kept by name, so that adding one at the end loses nothing else.
pub data Progress { latest: Text = "", works: Map<Text, Work> = Map() }
Progress is Json

pub fn Progress.work_on(self, ornament: Ornament) -> Work { @works.get(ornament.name) else Work {} }

// Saved text that isn't a stack of the right size counts as nothing.
pub fn read_stack(ornament: Ornament, text: Str) -> Stack? {
  claim if result is some(stack) {
    stack.gaps == ornament.gaps and stack.cells == ornament.cells
  }

  parsed = try Stack.parse(text)
  if parsed.gaps == ornament.gaps and parsed.cells == ornament.cells { parsed } else { none }
}
