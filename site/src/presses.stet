// Keeps stray presses from the page. It hears each press first, so no view has to check for them.
import browser
import ./gliding
import ./repeats { press_of }

// A press that doesn't count is a stray. One that stops a glide may go on to scroll the page, but a
// repeat does nothing at all.
type Verdict = counts | repeat | stops_glide

// The verdict on the latest input. It also goes for the mouse and touch events that the browser
// sends after a press, since they don't say whose they are.
var verdict = Verdict.counts

// The pointers that are down for a stray press.
var strays = Set<Int>()

pub fn drop_strays() {
  gliding.watch_scrolling()
  window.on_keydown(_ => press_key(), capture: true)
  window.on_pointerdown(event => press_pointer(event), capture: true)
  window.on_pointermove(event => stop_if_stray(event), capture: true)
  window.on_pointerup(event => lift_pointer(event), capture: true)
  window.on_pointercancel(event => end_press(event), capture: true)
  window.on_mousedown(event => if @verdict != :counts { drop(event) }, capture: true)
  window.on_contextmenu(event => if @verdict != :counts { drop(event) }, capture: true)
  window.on_click(event => click(event), capture: true)
}

// Every swipe has to wait for this listener, so it's only there while a repeat could come.
task keep_repeats_from_scrolling {
  run while repeats.has_just_lifted

  window.on_touchstart(event => if @verdict == :repeat { drop(event) }, passive: false)
  await until not repeats.has_just_lifted
}

fn press_key() {
  repeats.record_key()
  @verdict = :counts
}

fn press_pointer(event: browser.PointerEvent) {
  press = press_of(event)
  repeats.record_press(press)
  @verdict = if repeats.is_repeat(press) {
    :repeat
  } else if gliding.is_gliding and event.pointer_type != "mouse" {
    :stops_glide
  } else {
    :counts
  }

  _ = @strays.swap_remove(event.pointer_id)
  if @verdict != :counts { _ = @strays.add(event.pointer_id) }

  stop_if_stray(event)
}

fn lift_pointer(event: browser.PointerEvent) {
  end_press(event)
  repeats.record_lift(press_of(event))
}

fn end_press(event: browser.PointerEvent) {
  stop_if_stray(event)
  _ = @strays.swap_remove(event.pointer_id)
}

// On a busy page, a second tap can land before the first one's click, so it's judged again here.
fn click(event: browser.PointerEvent) {
  is_from_key = event.detail == 0
  if is_from_key { return }
  press = press_of(event)
  repeats.record_press(press)
  if repeats.is_repeat(press) or @verdict != :counts { drop(event) }
}

// No view hears the event, but the browser may still act on it.
fn stop_if_stray(event: browser.PointerEvent) {
  if @strays.has(event.pointer_id) { event.stop_immediate_propagation() }
}

// No view hears the event, and the browser doesn't act on it either.
fn drop(event: Event) {
  event.stop_immediate_propagation()
  event.prevent_default()
}
