import ./samples { stack_of }

fn after(text: Str, tool: Tool, from: Int, to: Int) -> Text {
  var stroke = Stroke(tool, Spot { gap: 0, joint: from })
  stroke.reach(Spot { gap: 0, joint: to })
  stroke.applied_to(stack_of(text)).written()
}

test "a press toggles its own mark, and replaces the other" {
  expect after(each("...", ".x."), :glue, 2, 2) == ".o."
  expect after(".o.", :glue, 2, 2) == "..."
  expect after(".o.", :cross, 2, 2) == ".x."
}

test "a drag crosses out in either direction, and leaves glue alone" {
  expect after("o.o..", each(Tool.glue, Tool.cross), 1, 4) == "oxox."
  expect after("..o..", :glue, 5, 2) == ".xoxx"
}

test "a drag that starts on a cross rubs crosses out, but only with that tool" {
  expect after("xxox.", :cross, 2, 5) == "x.o.."
  expect after("xxox.", :glue, 2, 5) == "xxoxx"
}

test "a press that lingers marks nothing wherever it goes, but a drag that lingers still does" {
  var stroke = Stroke(each(Tool.glue, Tool.cross), Spot { gap: 0, joint: 1 })
  (reached, marks) = each((1, "o..."), (2, "oxx."))
  stroke.reach(Spot { gap: 0, joint: reached })
  stroke.linger()
  stroke.reach(Spot { gap: 0, joint: 3 })
  expect stroke.applied_to(stack_of("o...")).written() == marks
}

test "a wobble doesn't start a drag, but a drag follows one" {
  var stroke = Stroke(:glue, Spot { gap: 0, joint: 1 })
  stroke.reach(Spot { gap: 0, joint: 2 }, is_wobble: true)
  expect stroke.applied_to(stack_of("....")).written() == "o..."
  stroke.reach(Spot { gap: 0, joint: 4 })
  stroke.reach(Spot { gap: 0, joint: 2 }, is_wobble: true)
  expect stroke.applied_to(stack_of("....")).written() == "xx.."
}

test "a finger's slack ends at 10 pixels in any direction" {
  expect is_within_slack(9.9, 0.0) and is_within_slack(-7.0, 7.0)
  expect not is_within_slack(-10.0, 0.0) and not is_within_slack(6.0, -8.0)
}
