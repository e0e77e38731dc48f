// The sentence under the board that says how things stand.
import ./clues { Fault, Flaw }
import ./game

pub view Status() {
  <p id="status" role="status">
    if game.is_finished {
      <strong>"Every pocket holds."</strong>
      " Your {game.ornament.title.lower_ascii()} is finished."
      if game.next_ornament is none { " The whole garland is up!" }
    } else if game.refused is not none {
      "Glue never sits directly above or below other glue."
    } else if game.flawed.first() is some(fault) {
      <Tally flaw={:gaping}/>
      <Tally flaw={:pinched}/>
      {explain_fault(fault)}
    } else {
      "Press a dot to glue it. Drag along a gap to cross out spots that can't have glue."
    }
  </p>
}

view Tally(flaw: Flaw) {
  live count = game.flawed.count(fault => fault.flaw == flaw)

  if @count > 0 {
    <strong class="tally {flaw.name}">"{@count} {flaw.name}"</strong>
    " "
  }
}

fn explain_fault(fault: Fault) -> Text {
  gap = fault.pocket.gap + 1
  :clue(clue) = fault.rule else return "Gap {gap} needs at least two spots of glue."
  found = match clue.what {
    :length => "is {fault.found.with_noun("cell", "cells")} long"
    :neighbors => "borders {fault.found.with_noun("pocket", "pockets")}"
  }

  "A pocket in gap {gap} {found}, but its clue says {clue.number}."
}
