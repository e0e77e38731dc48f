// Tells whether a press is the second half of a double one whose first half must only count once.
import browser
import page
import ./game

// A press repeats an earlier one if it's within this much time, and this many CSS pixels.
const repeat_ms = 500
const repeat_reach = 30.0

// The player's latest input, unless it was a key, and the situation that it found.
var latest: (Press, Situation)? = none

// The last press that mustn't be repeated.
var guarded: Press? = none

// Whether a press has been let go so lately that a repeat of it could still come.
pub var has_just_lifted = false

// Where a press was on the screen, and when.
pub data Press { x: F64 = 0.0, y: F64 = 0.0, time: F64 = 0.0 }

pub fn press_of(event: browser.PointerEvent) -> Press {
  // The view may be of just a part of the window, after a pinch.
  view = window.visual_viewport
  Press {
    x: event.client_x - (view?.offset_left else 0.0),
    y: event.client_y - (view?.offset_top else 0.0),
    time: time_of(event),
  }
}

// A busy page hears an event late. This is its time stamp, but on the clock that tests can move.
fn time_of(event: Event) -> F64 {
  age = Event("now").time_stamp - event.time_stamp
  window.performance.now() - age
}

fn Press.repeats(self, first: Press) -> Bool {
  (right, down) = (@x - first.x, @y - first.y)
  @time - first.time <= F64(repeat_ms)
    and right * right + down * down <= repeat_reach * repeat_reach
}

expect Press { x: 18.0, y: -24.0, time: 500.0 }.repeats(Press {})
expect not Press { x: 18.0, y: -25.0 }.repeats(Press {})
expect not Press { time: 501.0 }.repeats(Press {})

// The parts of the page's state that tell whether a press has to be guarded.
data Situation { has_dialog: Bool, is_finished: Bool, is_looking: Bool }

fn current_situation() -> Situation {
  Situation {
    has_dialog: page.exists("dialog[open]"),
    is_finished: game.is_finished,
    is_looking: game.is_looking,
  }
}

// Whether a dialog has shut, a puzzle has been finished or a look has ended.
fn Situation.has_turned_since(self, before: Situation) -> Bool {
  (before.has_dialog and not @has_dialog)
    or (@is_finished and not before.is_finished)
    or (before.is_looking and not @is_looking)
}

// The press has to be recorded first, since that's when the one before it may come to be guarded.
pub fn is_repeat(press: Press) -> Bool { @guarded is some(first) and press.repeats(first) }

pub fn record_press(press: Press) { record(press) }

pub fn record_lift(press: Press) {
  record(press)
  @has_just_lifted = true
}

pub fn record_key() { record(none) }

// What has happened since the last input is put down to it.
fn record(input: Press?) {
  situation = current_situation()
  if @latest is some((_, before)) and situation.has_turned_since(before) { guard_latest() }
  @latest = input.map(press => (press, situation))
}

// Call this from a control that mustn't be pressed twice, if the situation doesn't show that.
pub fn guard_latest() {
  if @latest is some((press, _)) { @guarded = press }
}

task wait_out_repeats {
  run while @has_just_lifted
  restart on @latest

  await sleep(Duration.from_ms(repeat_ms))
  @has_just_lifted = false
}
