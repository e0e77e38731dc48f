// The sentence under the board that says how things stand.
import ./game

pub view Status() {
  <p id="status" role="status">
    if game.refused is not none {
      "Glue never sits directly above or below other glue."
    } else {
      "Press a dot to glue it. Drag along a gap to cross out spots that can't have glue."
    }
  </p>
}
