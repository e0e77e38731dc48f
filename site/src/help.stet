// The rules: a short key that's always on show, and a dialog with a worked example.
import browser
import widgets/dialog
import widgets/shortcuts
import ./board_layout { Cursor, board_height, board_width }
import ./board_picture { BoardScene }
import ./clues { Clue }
import ./controls { commands }
import ./honeycomb { sheets_of }
import ./painter { painter }
import ./stack { Spot, Stack }

const example = Stack.parse("..o..o o...o. .o.o..") else panic("the example is a stack")

const example_clues: List<Clue> = [
  Clue { gap: 1, cell: 1, what: :length, number: 4 },
  Clue { gap: 1, cell: 4, what: :neighbors, number: 5 },
]

pub view Key() {
  var is_explaining = false

  <div class="key">
    <ul>
      <li><span class="clue length" aria-hidden="true">"3"</span>"Its pocket's length"</li>
      <li><span class="clue neighbors" aria-hidden="true">"4"</span>"Pockets above and below"</li>
      <li><span class="clue glue" aria-hidden="true"></span>"Two or more in each gap"</li>
    </ul>
    <button class="link" on.click={@is_explaining = true}>"How to play"</button>
  </div>
  if @is_explaining { <Help on.close={@is_explaining = false}/> }
}

view Help(on.close) {
  live picture = painter(example_scene(), BoardScene.draw)

  <dialog.Dialog class="help" aria-label="The rules" on.close={on.close()}>
    <h2 tabindex="-1" autofocus>"How the paper works"</h2>
    <p>
      "This is a stack of tissue seen edge on, with a row for each gap between sheets. "
      "Spots of glue divide each gap into pockets, and your job is to find them all."
    </p>
    <canvas
      role="img"
      aria-label="A pocket that's 4 cells long, with 2 pockets above it and 3 below"
      style.aspect-ratio="{board_width(example)} / {board_height(example)}"
      on.mount={@picture.attach(element)}
    ></canvas>
    <ul>
      <li>
        <b>"A light tag"</b> " gives its pocket's length in cells. The pale pocket here is 4 long."
      </li>
      <li>
        <b>"A dark diamond"</b>
        " counts the pockets that border its own. Here that's 2 above and 3 below."
      </li>
      <li>"A pocket ends at glue or at the paper's edge. It may hold several clues, or none."</li>
      <li>"Every gap has at least two spots, and glue never sits directly above glue."</li>
      <li>"There's just one answer, and you never have to guess."</li>
    </ul>
    <p>
      "To measure a pocket, point at it, or hold a finger still on it for half a second. "
      "You can then slide that finger to other pockets, and it won't mark anything."
    </p>
    <p>
      "Fan it open to see how you did. A pocket is "
      <strong class="tally gaping">"gaping"</strong>
      " if it's over its clue or its gap is short of glue, and "
      <strong class="tally pinched">"pinched"</strong>
      " if it's under its clue."
    </p>
    <p>
      "Every puzzle keeps its own marks, so you can skip one and come back. "
      <b>"Book"</b>
      " lists the ones of this ornament that you've started or finished, and goes to any number. "
      "Press a finished one to see its ornament fanned open and spin it, "
      "without changing what hangs on the garland."
    </p>
    <p>
      "Each puzzle has its own address, so Back and Forward retrace your steps. "
      <b>"Copy link"</b>
      ", beside Book, copies it to send to a friend, who won't see your marks."
    </p>
    <details>
      <summary>"Mouse and keys"</summary>
      <p>
        "A right click crosses out. On the board, the arrows move, Space marks and X crosses out."
      </p>
      <shortcuts.Sheet commands={commands}/>
    </details>
    <footer><button class="primary" on.click={on.close()}>"Got it"</button></footer>
  </dialog.Dialog>
}

fn example_scene() -> BoardScene {
  BoardScene {
    ornament: :pineapple,
    marked: example,
    clues: example_clues,
    sheets: sheets_of(example, 0.0),
    cursor: Cursor { spot: Spot { gap: 1, joint: 1 }, cell: 1 },
  }
}
