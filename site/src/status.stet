// The sentence under the board that says how things stand.
import ./clues { Fault, Flaw, Rule }
import ./game
import ./hints { Hint, new_marks }
import ./stack { Stack }

pub view Status() {
  <p id="status" role="status">
    if game.is_finished {
      <strong>"Every pocket holds."</strong>
      " Your {game.ornament.title.lower_ascii()} is finished."
      if game.next_ornament is none { " The whole garland is up!" }
    } else if game.hint is some(hint) {
      {explain_hint(hint, game.marked)}
    } else if game.is_link_bad {
      <strong>"That link doesn't name a puzzle."</strong>
    } else if game.refused is not none {
      "Glue never sits directly above or below other glue."
    } else if game.flawed.first() is some(fault) {
      <Tally flaw={:gaping}/>
      <Tally flaw={:pinched}/>
      {explain_fault(fault)}
    } else {
      "Press a dot to glue it. Drag along a gap to cross out spots that can't have glue."
    }
  </p>
}

view Tally(flaw: Flaw) {
  live count = game.flawed.count(fault => fault.flaw == flaw)

  if @count > 0 {
    <strong class="tally {flaw.name}">"{@count} {flaw.name}"</strong>
    " "
  }
}

fn explain_fault(fault: Fault) -> Text {
  gap = fault.pocket.gap + 1
  :clue(clue) = fault.rule else return "Gap {gap} needs at least two spots of glue."
  found = match clue.what {
    :length => "is {fault.found.with_noun("cell", "cells")} long"
    :neighbors => "borders {fault.found.with_noun("pocket", "pockets")}"
  }

  "A pocket in gap {gap} {found}, but its clue says {clue.number}."
}

fn explain_hint(hint: Hint, marked: Stack) -> Text {
  match hint {
    :all_found => "That's all the glue. Fan it open!"
    :mistake(spot) if marked.is_glued(spot.gap, spot.joint) => "The ringed glue doesn't belong."
    :mistake(_) => "The ringed spot shouldn't be crossed out."
    :step(rule, marks) => "{premise(rule)} Every way to do that {conclusion(marked, marks)}."
  }
}

fn premise(rule: Rule) -> Text {
  match rule {
    :enough_glue(gap) => "Gap {gap + 1} has to get at least two spots of glue."
    :clue(clue) => {
      need = match clue.what {
        :length => "be {clue.number.with_noun("cell", "cells")} long"
        :neighbors => "border {clue.number.with_noun("pocket", "pockets")}"
      }

      "The glowing clue's pocket has to {need}, and suit any other clue in it."
    }
  }
}

fn conclusion(before: Stack, after: Stack) -> Text {
  added = new_marks(before, after)
  glued = added.count(spot => after.is_glued(spot.gap, spot.joint))
  crossed = added.size - glued
  var parts = List<Text>()
  if glued > 0 {
    parts.push("needs glue at the red {if glued == 1 { "ring" } else { "rings" }}")
  }

  if crossed > 0 {
    parts.push("leaves the red {if crossed == 1 { "cross" } else { "crosses" }} dry")
  }

  parts.join(" and ")
}
