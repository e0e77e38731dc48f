// The tool that's picked, and the stroke that's under way. A stroke shows at once, but changes no
// marks until `edits.end_stroke`, so it can always be dropped.
import ./stack { Spot }
import ./strokes { Stroke, Tool }

pub var tool = Tool.glue

pub var stroke: Stroke? = none
pub live gesture = @stroke?.gesture
pub live is_marking = @gesture is some(:press | :drag)

pub fn choose_tool(tool: Tool) { @tool = tool }

pub fn begin(tool: Tool, start: Spot) { @stroke = Stroke(tool, start) }

pub fn extend(spot: Spot, is_wobble: Bool) {
  if edit @stroke is some(stroke) { stroke.reach(spot, is_wobble: is_wobble) }
}

pub fn linger() {
  if edit @stroke is some(stroke) { stroke.linger() }
}

// Returns the stroke that was under way.
pub fn stop() -> ignorable Stroke? { @stroke.take() }
