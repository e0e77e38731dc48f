// Guesses whether the page is gliding, since it can't ask the browser.
import browser

// It counts as gliding until it's been still for this long, and then for one more frame.
const least_rest = 100ms

pub live is_gliding = wait_for_rest.running

pub fn watch_scrolling() {
  window.on_scroll(_ => wait_for_rest())
  if window.visual_viewport is some(view) { view.on_scroll(_ => wait_for_rest()) }
}

// Scrolling is only reported once a frame, and a busy page's frames may be far apart.
action wait_for_rest() {
  restart if running

  await sleep(least_rest)
  _ = await Window.next_frame()
}
