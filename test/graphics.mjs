#!/usr/bin/env node
// Ends Chromium's graphics process, as a driver's reset would, and expects the pictures back.
import assert from "node:assert/strict"
import { writeFileSync } from "node:fs"
import { isDeepStrictEqual } from "node:util"
import { becomesTrue, sleep, withTab } from "./lib/chromium.mjs"

const acceleratedCanvases = [
  "--enable-gpu", "--use-angle=swiftshader", "--enable-unsafe-swiftshader", "--ignore-gpu-blocklist",
  "--enable-gpu-rasterization", "--disable-gpu-process-crash-limit",
]

// With multisampling, a busy Chromium now and then smooths the very same drawing's edges differently.
const repeatableEdges = ["--msaa_is_slow=1", "--msaa_is_slow_2=1"]

// A fingerprint of each canvas, or "blank". It reads a copy, since a canvas whose own pixels are
// read is moved off the graphics process.
function pictures(tab) {
  return tab.run(() => [...document.querySelectorAll("canvas")].map(canvas => {
    const copy = new OffscreenCanvas(canvas.width, canvas.height)
    const pen = copy.getContext("2d", { willReadFrequently: true })
    pen.drawImage(canvas, 0, 0)
    const { data } = pen.getImageData(0, 0, canvas.width, canvas.height)
    return data.some(byte => byte > 0) ? data.reduce((sum, byte) => (31 * sum + byte) | 0) : "blank"
  }))
}

async function expectPicturesBack(tab, send, count) {
  let before = []
  assert.ok(await becomesTrue(async () => {
    const earlier = before
    await sleep(500)
    before = await pictures(tab)
    return before.length === count && !before.includes("blank") && isDeepStrictEqual(before, earlier)
  }), `${count} pictures are drawn and still: ${before}`)

  await tab.run(() => {
    window.restored = new Set()
    addEventListener("contextrestored", event => restored.add(event.target), true)
  })
  await send("Browser.crashGpuProcess")
  if (!await becomesTrue(() => tab.run(() => restored.size > 0))) return false
  await becomesTrue(async () => isDeepStrictEqual(await pictures(tab), before))
  assert.deepEqual(await pictures(tab), before)
  return true
}

// It finds the canvases for itself, on the table and in each dialog that has any.
await withTab([...acceleratedCanvases, ...repeatableEdges], async (tab, send) => {
  await tab.send("Emulation.setEmulatedMedia", {
    features: [{ name: "prefers-reduced-motion", value: "reduce" }],
  })
  await tab.visit("pineapple-1", { width: 1280, height: 800 })
  await tab.glue([[2, 5, 6]])
  await tab.send("Input.dispatchMouseEvent", { type: "mouseMoved", x: 1, y: 1 })
  if (!await expectPicturesBack(tab, send, 8)) {
    return writeFileSync(process.env.SKIP_FILE, "this Chromium's canvases aren't accelerated")
  }

  await tab.glue([[], [3, 4], [2, 6], [4, 7]])
  await tab.press("Fan it open")
  for (const [opener, closer] of [["Book", "Close the book"], ["How to play", "Got it"]]) {
    await tab.press(opener)
    assert.ok(await expectPicturesBack(tab, send, 9), `the graphics restart behind ${opener}`)
    await tab.press(closer)
  }
})
