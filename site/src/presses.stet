// Keeps stray presses from the page. It hears each press first, so no view has to check for them.
import browser
import page
import ./game

// A press repeats an earlier one if it's within this much time, and this many CSS pixels.
const repeat_ms = 500
const repeat_reach = 30.0

// A page can't ask whether it's gliding, so it counts as that until it's been still for this long.
const glide_pause = 100ms

// Where a press was on the screen, and when.
data Press { x: F64 = 0.0, y: F64 = 0.0, time: F64 = 0.0 }

fn press_of(event: browser.PointerEvent) -> Press {
  // The view may be of just a part of the window, after a pinch.
  view = window.visual_viewport
  Press {
    x: event.client_x - (view?.offset_left else 0.0),
    y: event.client_y - (view?.offset_top else 0.0),
    time: time_of(event),
  }
}

// A busy page hears an event late. This is its time stamp, but on the clock that tests can move.
fn time_of(event: Event) -> F64 {
  age = Event("now").time_stamp - event.time_stamp
  window.performance.now() - age
}

fn Press.repeats(self, first: Press) -> Bool {
  (right, down) = (@x - first.x, @y - first.y)
  @time - first.time <= F64(repeat_ms)
    and right * right + down * down <= repeat_reach * repeat_reach
}

expect Press { x: 18.0, y: -24.0, time: 500.0 }.repeats(Press {})
expect not Press { x: 18.0, y: -25.0 }.repeats(Press {})
expect not Press { time: 501.0 }.repeats(Press {})

data Scene { has_dialog: Bool, is_finished: Bool, is_looking: Bool }

fn current_scene() -> Scene {
  Scene {
    has_dialog: page.exists("dialog[open]"),
    is_finished: game.is_finished,
    is_looking: game.is_looking,
  }
}

// Whether a dialog has shut, a puzzle has been finished or a look has ended.
fn Scene.has_turned_since(self, before: Scene) -> Bool {
  (before.has_dialog and not @has_dialog)
    or (@is_finished and not before.is_finished)
    or (before.is_looking and not @is_looking)
}

// The player's latest input, unless it was a key, and the scene that it found.
var latest: (Press, Scene)? = none

// The last press that mustn't be repeated.
var guarded: Press? = none

// The pointers that are down for a stray press.
var strays = Set<Int>()

// A touch that stops a glide may go on to scroll the page, but a repeat does nothing at all.
type Landing = counts | repeat | stops_glide

// The browser follows a press with mouse and touch events, which don't say whose they are.
var landing = Landing.counts

// Call this from a control that mustn't be pressed twice, if the scene doesn't show that.
pub fn guard_latest() {
  if @latest is some((press, _)) { @guarded = press }
}

// What has happened since the last input is put down to it.
fn note(input: Press?) {
  scene = current_scene()
  if @latest is some((_, before)) and scene.has_turned_since(before) { guard_latest() }
  @latest = input.map(press => (press, scene))
}

// Notes a press, and returns whether it's a repeat that mustn't act.
fn note_press(event: browser.PointerEvent) -> Bool {
  press = press_of(event)
  note(press)
  @guarded is some(first) and press.repeats(first)
}

pub fn drop_strays() {
  window.on_scroll(_ => glide())
  if window.visual_viewport is some(view) { view.on_scroll(_ => glide()) }
  window.on_keydown(_ => press_key(), capture: true)
  window.on_pointerdown(event => land(event), capture: true)
  window.on_pointermove(event => follow(event), capture: true)
  window.on_pointerup(event => lift(event), capture: true)
  window.on_pointercancel(event => forget(event), capture: true)
  window.on_mousedown(event => if @landing != :counts { drop(event) }, capture: true)
  window.on_contextmenu(event => if @landing != :counts { drop(event) }, capture: true)
  window.on_click(event => click(event), capture: true)
}

// Scrolling is only reported once a frame, and a busy page's frames may be far apart.
action glide() {
  restart if running

  await sleep(glide_pause)
  _ = await Window.next_frame()
}

fn press_key() {
  note(none)
  @landing = :counts
}

fn land(event: browser.PointerEvent) {
  @landing = if note_press(event) {
    :repeat
  } else if glide.running and event.pointer_type != "mouse" {
    :stops_glide
  } else {
    :counts
  }

  _ = @strays.swap_remove(event.pointer_id)
  if @landing != :counts { _ = @strays.add(event.pointer_id) }

  follow(event)
}

fn follow(event: browser.PointerEvent) {
  if @strays.has(event.pointer_id) { event.stop_immediate_propagation() }
}

fn forget(event: browser.PointerEvent) {
  follow(event)
  _ = @strays.swap_remove(event.pointer_id)
}

fn lift(event: browser.PointerEvent) {
  forget(event)
  note(press_of(event))
  @has_just_lifted = true
}

// On a busy page, a second tap can land before the first one's click, so it's judged again here.
fn click(event: browser.PointerEvent) {
  is_from_key = event.detail == 0
  if not is_from_key and (note_press(event) or @landing != :counts) { drop(event) }
}

fn drop(event: Event) {
  event.stop_immediate_propagation()
  event.prevent_default()
}

var has_just_lifted = false

// Every swipe has to wait for this listener, so it's only there while a repeat could come.
task keep_repeats_from_scrolling {
  run while @has_just_lifted
  restart on @latest

  window.on_touchstart(event => if @landing == :repeat { drop(event) }, passive: false)
  await sleep(Duration.from_ms(repeat_ms))
  @has_just_lifted = false
}
