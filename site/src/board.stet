// The board, where the player marks the glue.
import browser
import ./animation
import ./board_layout { Cursor, board_height, board_width, cursor_near }
import ./board_picture { BoardScene }
import ./edits
import ./game
import ./honeycomb { sheets_of, warped }
import ./painter { painter }
import ./readout { Readout }
import ./stack { Spot }
import ./strokes { Tool, is_within_slack }
import ./stroking

const hold_ms = 500

var pointed: Cursor? = none

// A cursor that's left over from a larger puzzle points at nothing.
live cursor = match @pointed {
  some(at) if game.marked.has_spot(at.spot.gap, at.spot.joint) => some(at)
  else => none
}

// The pockets have moved in an open stack, so none is lit or measured there.
live lit = if game.is_open { none } else { @cursor }

// The press that began the stroke. If a second finger lands, it starts a stroke of its own, and the
// first is ignored.
var stroke_press = PointerEvent {}
live stroking_pointer = @stroke_press.id

// For each finger that's on the shut stack and isn't dragging, the time from which it's a hold.
//
// The stroke's gesture keeps a hold from marking, and this keeps it from scrolling the page. It
// takes both, since a finger may go on holding after its stroke has gone: a second finger replaces
// that, and another tab's save drops it. This also says when the gesture is due to become a hold.
var holds_from = Map<Int, F64>()

live scene = BoardScene {
  ornament: game.ornament,
  marked: game.marked,
  clues: game.clues,
  sheets: warped(sheets_of(game.marked, animation.fan), game.flawed, animation.severity),
  flawed: game.flawed,
  stretch: animation.fan,
  cursor: @lit,
  refused: game.refused,
  hint: game.hint,
}

fn point(event: PointerEvent) -> Spot {
  near = cursor_near(game.marked, event.x / event.width, event.y / event.height)
  @pointed = near
  near.spot
}

fn press(event: PointerEvent) {
  if event.button is not 0 | 2 { return }
  @stroke_press = event
  stroking.begin(if event.button == 2 or event.ctrl { :cross } else { stroking.tool }, point(event))
  if not event.touch or game.is_open { return }
  due = event.time_stamp + F64(hold_ms)
  @holds_from[event.id] = due
  await_hold(due)
}

action await_hold(due: F64) {
  restart if running

  await sleep(Duration.from_ms(hold_ms))
  notice_hold(due)
}

// A busy page's timer can be late, so a move and a lift check the time for themselves too.
fn notice_hold(now: F64) {
  if @holds_from.get(@stroking_pointer) is some(due) and now >= due { stroking.linger() }
}

fn move(event: PointerEvent) {
  spot = point(event)
  if event.id != @stroking_pointer { return }
  notice_hold(event.time_stamp)
  (right, down) = (event.client_x - @stroke_press.client_x, event.client_y - @stroke_press.client_y)
  stroking.extend(spot, event.touch and is_within_slack(right, down))
  if stroking.gesture == :drag { _ = @holds_from.swap_remove(event.id) }
}

fn lift(event: PointerEvent) {
  notice_hold(event.time_stamp)
  _ = @holds_from.swap_remove(event.id)
  if event.id != @stroking_pointer { return }

  // A tap that wobbled leaves the cursor on the spot that it marks.
  if event.touch and stroking.gesture == :press { _ = point(@stroke_press) }
  edits.end_stroke()
}

fn cancel(event: PointerEvent) {
  _ = @holds_from.swap_remove(event.id)
  edits.drop_stroke()
}

// Otherwise the browser would end a hold that slides up or down, and scroll the page.
fn keep_holds(canvas: HTMLCanvasElement) {
  canvas.on_touchmove(event => {
    if @holds_from.any((_, due) => event.time_stamp >= due) { event.prevent_default() }
  })
}

fn press_key(event: KeyEvent) {
  if event.ctrl or event.meta or event.alt { return }
  match event.key {
    "ArrowUp" => step(-1, 0)
    "ArrowDown" => step(1, 0)
    "ArrowLeft" => step(0, -1)
    "ArrowRight" => step(0, 1)
    " " | "Enter" => if not event.repeat { mark_cursor(stroking.tool) }
    "x" | "X" => if not event.repeat { mark_cursor(:cross) }
    "Escape" => edits.drop_stroke()
    else => return
  }

  event.prevent_default()
}

// The first key only brings the cursor into sight.
fn step(down: Int, right: Int) {
  @pointed = @cursor?.stepped(game.marked, down, right) else cursor_near(game.marked, 0.0, 0.0)
}

fn mark_cursor(tool: Tool) {
  at = @cursor else return step(0, 0)
  stroking.begin(tool, at.spot)
  edits.end_stroke()
}

pub view Board() {
  live picture = painter(@scene, BoardScene.draw)

  <canvas
    id="board"
    tabindex="0"
    role="application"
    aria-label="The stack, edge on. The arrow keys move, Space marks and X crosses out."
    style.--shape={board_width(game.marked) / board_height(game.marked)}
    on.mount={
      keep_holds(element)
      @picture.attach(element)
    }
    on.pointerdown={press(event)}
    on.pointermove={move(event)}
    on.pointerup={lift(event)}
    on.pointercancel={cancel(event)}
    on.pointerleave={if not event.touch { @pointed = none }}
    on.contextmenu={event.prevent_default()}
    on.keydown={press_key(event)}
    on.blur={@pointed = none}
  ></canvas>
  <Readout cursor={@cursor} lit={@lit}/>
}
