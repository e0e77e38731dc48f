// What's kept in the browser from one visit to the next.
import json { Json }
import ./ornaments { Ornament }
import ./stack { Stack }

// Stacks are kept as `Stack.written` gives them. `hung` is the latest one that was finished.
pub data Work { number: u32 = 1, marks: Text = "", hung: Text = "" }
Work is Json

// Ornaments are kept by name, so that adding one at the end loses nothing else.
pub data Progress { latest: Text = "", works: Map<Text, Work> = Map() }
Progress is Json

pub fn Progress.work_on(self, ornament: Ornament) -> Work { @works.get(ornament.name) else Work {} }

pub fn Progress.hung(self, ornament: Ornament) -> Stack? {
  read_stack(ornament, @work_on(ornament).hung)
}

// Another tab may have finished the ornament unheard, so this leaves what's hung as it finds it.
pub fn Progress.keep_marks(edit self, ornament: Ornament, number: u32, marks: Str) {
  claim @work_on(ornament) == Work { number, marks, hung: old @work_on(ornament).hung }
  claim every other: Ornament { other == ornament or @work_on(other) == old @work_on(other) }

  @works[ornament.name] = Work { ..@work_on(ornament), number, marks }
}

pub fn Progress.hang(edit self, ornament: Ornament, finished: Str) {
  claim @work_on(ornament) == Work { ..old @work_on(ornament), hung: finished }
  claim every other: Ornament { other == ornament or @work_on(other) == old @work_on(other) }

  @works[ornament.name] = Work { ..@work_on(ornament), hung: finished }
}

// Saved text that isn't a stack of the right size counts as nothing.
pub fn read_stack(ornament: Ornament, text: Str) -> Stack? {
  claim if result is some(stack) {
    stack.gaps == ornament.gaps and stack.cells == ornament.cells
  }

  parsed = try Stack.parse(text)
  if parsed.gaps == ornament.gaps and parsed.cells == ornament.cells { parsed } else { none }
}
