import json
import ./samples { scattered }

test "marks of every size come back from a save as they went in" (ornament: Ornament, seed: u32) {
  (marked, finished) = (scattered(ornament, seed), scattered(ornament, seed +% 1))
  var progress = Progress {}
  progress.hang(ornament, finished.written())
  progress.keep_draft(ornament, progress.draft_of(ornament), Draft {
    number: seed,
    marks: marked.written(),
  })

  loaded = json.decode<Progress>(json.encode(progress))
  expect read_stack(ornament, loaded.work_on(ornament).marks) == marked
  expect loaded.work_on(ornament).number == seed and loaded.hung(ornament) == finished
}
