// Checks which glue an ornament was drawn from, by finding its sheets' edges in the pixels.
import math { pi, tau }
import test_tabs { BrowserTab, css, role, wait }
import ./clues { Fault }
import ./honeycomb { sheets_of, warped }
import ./inks { mix, paper }
import ./ornaments { Ornament }
import ./outlines { outline_of }
import ./playing { Player, first_answer, second_answer }
import ./ring { levels_per_cell, ring_of }
import ./samples { stack_of }

// How much of a turn the sheets are spread over, in radians.
pub table Spread | sweep: F64 {
  folded         | 1.5
  fanned         | tau
}

// An ornament that's still, and hasn't been spun.
pub data Picture { tab: BrowserTab, canvas: Text, ornament: Ornament, spread: Spread = :fanned }

// Each of these waits for the picture to be drawn.
pub fn on_stage(
  player: Player,
  ornament: Ornament = :pineapple,
  spread: Spread = :fanned,
) -> Picture {
  wait(1s)
  Picture { tab: player.tab, canvas: css("#stage"), ornament, spread }
}

pub fn on_garland(player: Player, ornament: Ornament = :pineapple) -> Picture {
  wait(1s)
  Picture {
    tab: player.tab,
    canvas: css("[role=tab]:nth-of-type({Int(ornament) + 1}) canvas"),
    ornament,
  }
}

// Entries count from 1. Their pictures take a frame each, so this waits longer.
pub fn in_book(player: Player, entry: Int, ornament: Ornament = :pineapple) -> Picture {
  wait(4s)
  Picture { tab: player.tab, canvas: css(".entries li:nth-child({entry}) canvas"), ornament }
}

// On the garland an edge is under a pixel wide, and blurs to as much as 150 from its own color. The
// inside of a pocket is 280 or more from it.
const most_blur = 210

// Whether the sheets' edges cross each joint just where this glue and these faults would put them.
pub fn Picture.is_made_from(self, marks: Str, flawed: [Fault] = []) -> Bool {
  @misfit(marks, flawed) <= most_blur
}

// Which of the first two pineapples' glue it's made from.
pub fn Picture.sources(self) -> List<Int> {
  [1, 2].filter(number => @is_made_from([first_answer, second_answer][number - 1]))
}

// Looks at enough of the front sheets to take in every gap.
fn Picture.misfit(self, marks: Str, flawed: [Fault]) -> Int {
  ring = ring_of(warped(sheets_of(stack_of(marks), 1.0), flawed, 1.0))
  scale = @tab.bounding_box(@canvas).width / 460.0
  (reach, cells) = (@ornament.gaps - 1, @ornament.cells)
  front = if @spread == :fanned { ring.gaps.size / 4 } else { ring.gaps.size - reach }
  var worst = 0
  for places in ring.sheets[front - reach..front + reach + 1] {
    for joint in 1..cells {
      // Each joint shows twice. A band hides the lantern's foot, and leaves hide other tops.
      down = if @ornament == :lantern { joint } else { 2 * cells - joint }
      (x, y) = @rim_point(F64(down) / F64(2 * cells), places[down * levels_per_cell])
      near = [-0.2, 0.0, 0.2].map(nudge => @distance_from_edge_color(x * scale + nudge, y * scale))
      worst = max(worst, near.sorted()[0])
    }
  }

  worst
}

// Reads the color inside each cell of a fanned pineapple, at the front and below the waist. It has
// a word for each gap, with "g" for a gaping cell, "p" for a pinched one and "." for plain tissue.
pub fn Picture.tints(self, marks: Str, flawed: [Fault]) -> Text {
  ring = ring_of(warped(sheets_of(stack_of(marks), 1.0), flawed, 1.0))
  scale = @tab.bounding_box(@canvas).width / 460.0
  last_level = ring.cells.size - 1
  words = List.filled_by(@ornament.gaps, gap => {
    sheet = 6 + gap  // The front is at sheet 9, and the gaps start again from 0 at sheet 6.
    List
      .filled_by(@ornament.cells, cell => {
        level = last_level - cell * levels_per_cell - 2
        middle = (ring.sheets[sheet][level] + ring.sheets[sheet + 1][level]) / 2.0
        (x, y) = @rim_point(F64(level) / F64(last_level), middle)
        pixel = @tab.color_at(@canvas, x * scale, y * scale)
        if pixel.b <= pixel.g { "." } else if pixel.r > pixel.g { "g" } else { "p" }
      })
      .join("")
  })

  words.join(" ")
}

fn Picture.rim_point(self, share: F64, place: F64) -> (F64, F64) {
  outline = outline_of(@ornament)
  (radius, angle) = (outline.radius(share), pi / 2.0 - place * @spread.sweep)
  (
    230.0 + radius * angle.sin(),
    outline.headroom + outline.height * share + 0.1 * radius * angle.cos(),
  )
}

fn Picture.distance_from_edge_color(self, x: F64, y: F64) -> Int {
  pixel = @tab.color_at(@canvas, x, y)
  edge = mix(@ornament.top, paper, 0.55)
  (pixel.r - edge.red()).abs() + (pixel.g - edge.green()).abs() + (pixel.b - edge.blue()).abs()
}
