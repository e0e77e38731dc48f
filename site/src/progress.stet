// What's kept in the browser from one visit to the next.
import json { Json }
import ./ornaments { Ornament }
import ./stack { Stack }

// Stacks are kept as `Stack.written` gives them. `hung` is the latest one that was finished.
pub data Work { number: u32 = 1, marks: Text = "", hung: Text = "" }
Work is Json

// The part of an ornament's work that's on the table: which puzzle it is, and the marks on it.
pub data Draft { number: u32, marks: Text }

// Ornaments are kept by name, so that adding one at the end loses nothing else.
pub data Progress { latest: Text = "", works: Map<Text, Work> = Map() }
Progress is Json

pub fn Progress.work_on(self, ornament: Ornament) -> Work { @works.get(ornament.name) else Work {} }

pub fn Progress.draft_of(self, ornament: Ornament) -> Draft {
  work = @work_on(ornament)
  Draft { number: work.number, marks: work.marks }
}

pub fn Progress.hung(self, ornament: Ornament) -> Stack? {
  read_stack(ornament, @work_on(ornament).hung)
}

// `seen` is what the player was looking at. Another tab may have saved since, unheard.
pub fn Progress.keep_draft(edit self, ornament: Ornament, seen: Draft, next: Draft) {
  // Marks that the player hasn't seen are never replaced, and those that they have always are.
  spec found = old @draft_of(ornament)
  claim @draft_of(ornament) == if found == seen { next } else { found }
  claim @work_on(ornament).hung == old @work_on(ornament).hung
  claim every other: Ornament { other == ornament or @work_on(other) == old @work_on(other) }

  if @draft_of(ornament) != seen { return }
  @works[ornament.name] = Work { ..@work_on(ornament), number: next.number, marks: next.marks }
}

pub fn Progress.hang(edit self, ornament: Ornament, finished: Str) {
  claim @work_on(ornament) == Work { ..old @work_on(ornament), hung: finished }
  claim every other: Ornament { other == ornament or @work_on(other) == old @work_on(other) }

  @works[ornament.name] = Work { ..@work_on(ornament), hung: finished }
}

// Saved text that isn't a stack of the right size counts as nothing.
pub fn read_stack(ornament: Ornament, text: Str) -> Stack? {
  claim if result is some(stack) {
    stack.gaps == ornament.gaps and stack.cells == ornament.cells
  }

  parsed = try Stack.parse(text)
  if parsed.gaps == ornament.gaps and parsed.cells == ornament.cells { parsed } else { none }
}
