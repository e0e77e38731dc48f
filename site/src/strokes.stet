// What one press, drag or hold does to the marks.
import ./stack { Mark, Spot, Stack }

pub table Tool | mark: Mark | label: Str {
  glue         | :glue      | "Glue"
  cross        | :dry       | "Cross out"
}

// A finger that's meant to be still may drift by anything under this many CSS pixels.
const finger_slack = 10.0

// Every stroke starts as a press, and may turn into one of the others for good.
pub type Gesture = press | drag | hold

// A stroke keeps to the gap where it starts, and has got as far as joint `end`.
pub type Stroke { tool: Tool, pub readonly start: Spot, end: Int, pub readonly gesture: Gesture }
  claim @gesture != :press or @end == @start.joint

pub fn Stroke.new(tool: Tool, start: Spot) -> Stroke {
  claim result.gesture == :press and result.tool == tool and result.start == start

  Stroke { tool, start, end: start.joint, gesture: :press }
}

// Whether a finger that's this far from where it landed may only have wobbled.
pub fn is_within_slack(right: F64, down: F64) -> Bool {
  right * right + down * down < finger_slack * finger_slack
}

pub fn Stroke.reach(edit self, spot: Spot, is_wobble: Bool = false) {
  // A press that leaves its spot is a drag, unless it has only wobbled. A drag or a hold stays one,
  // wherever it goes next.
  claim if old @gesture == :press {
    @gesture == if spot == @start or is_wobble { :press } else { :drag }
  }

  claim if old @gesture != :press { @gesture == old @gesture }
  claim @tool == old @tool and @start == old @start
  claim @end == if @gesture == :press { @start.joint } else { spot.joint }

  if @gesture == :press and is_wobble { return }
  if @gesture == :press and spot != @start { @gesture = :drag }
  @end = spot.joint
}

// The finger has been down for long enough to be a hold, unless it's already dragging.
pub fn Stroke.linger(edit self) {
  claim self == if old @gesture == :drag { old self } else { Stroke { ..old self, gesture: :hold } }

  if @gesture == :press { @gesture = :hold }
}

// A press toggles the tool's mark. A drag crosses out the spots that it passes, whatever the tool,
// except that one with Cross out that starts on a cross rubs crosses out.
pub fn Stroke.applied_to(self, take marked: Stack) -> Stack {
  claim result.gaps == marked.gaps and result.cells == marked.cells

  // Measuring changes nothing.
  claim if @gesture == :hold { result == marked }

  // A slip of the hand can't add or remove glue anywhere but at the spot that's pressed.
  claim every gap in 0..marked.gaps {
    every joint in 1..marked.cells {
      is_pressed = @gesture == :press and gap == @start.gap and joint == @start.joint
      is_pressed or result.is_glued(gap, joint) == marked.is_glued(gap, joint)
    }
  }

  // A press that isn't refused toggles its spot. Nothing changes off the stroke's path.
  claim if @gesture == :press and marked.has_spot(@start.gap, @start.joint) {
    was = marked.mark(@start.gap, @start.joint)
    toggled: Mark = if was == @tool.mark { :blank } else { @tool.mark }
    result.mark(@start.gap, @start.joint) == if @is_refused_by(marked) { was } else { toggled }
  }

  claim every gap in 0..marked.gaps {
    every joint in 1..marked.cells {
      @passes(gap, joint) or result.mark(gap, joint) == marked.mark(gap, joint)
    }
  }

  // A drag misses none of the unglued spots on its path.
  claim every joint in 1..marked.cells {
    is_swept =
      @gesture == :drag and @passes(@start.gap, joint) and marked.has_spot(@start.gap, joint)
    if is_swept and not marked.is_glued(@start.gap, joint) {
      rubs_out = @tool == :cross and marked.mark(@start.gap, @start.joint) == :dry
      result.mark(@start.gap, joint) == if rubs_out { :blank } else { :dry }
    }
  }

  if @gesture == :hold { return marked }
  var stack = marked
  Spot { gap, joint } = @start
  first = stack.mark(gap, joint)
  if @gesture == :press {
    _ = stack.put(@start, if first == @tool.mark { :blank } else { @tool.mark })
    return stack
  }

  is_erasing = @tool == :cross and first == :dry
  for passed in min(joint, @end)..=max(joint, @end) {
    if stack.is_glued(gap, passed) { continue }
    _ = stack.put(Spot { gap, joint: passed }, if is_erasing { :blank } else { :dry })
  }

  stack
}

spec fn Stroke.passes(self, gap: Int, joint: Int) -> Bool {
  gap == @start.gap and (@start.joint <= joint <= @end or @end <= joint <= @start.joint)
}

// Whether the stroke asks for glue directly above or below glue.
pub fn Stroke.is_refused_by(self, marked: Stack) -> Bool {
  @tool == :glue and @gesture == :press and marked.is_blocked(@start.gap, @start.joint)
}
