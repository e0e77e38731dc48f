// Follows how sharp the screen is. A ResizeObserver isn't told when only that changes.
import browser

pub var pixel_ratio = window.device_pixel_ratio

task follow {
  loop {
    _ = await window.match_media("(resolution: {@pixel_ratio}dppx)").next_change()
    @pixel_ratio = window.device_pixel_ratio
  }
}
