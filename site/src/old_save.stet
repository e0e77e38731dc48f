// What the page saved before it had a book. It's only read now, to be taken onto the shelf.
import json { Json }
import ./ornaments { Ornament }

// Stacks are kept as `Stack.written` gives them. `hung` is the latest one that was finished.
pub data Work { number: u32 = 1, marks: Text = "", hung: Text = "" }
Work is Json

// Ornaments are kept by name, so that adding one at the end loses nothing else.
pub data OldSave { latest: Text = "", works: Map<Text, Work> = Map() }
OldSave is Json

pub fn OldSave.work_on(self, ornament: Ornament) -> Work { @works.get(ornament.name) else Work {} }
