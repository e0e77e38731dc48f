#!/usr/bin/env node
// Presses with the mouse's other buttons. A page test's mouse has no middle one.
import assert from "node:assert/strict"
import { sleep, withTab } from "./lib/chromium.mjs"

const ctrl = 2

await withTab([], async tab => {
  await tab.visit("pineapple-1", { width: 1280, height: 800 })
  await sleep(1000)
  const ornament = () => tab.run(() => document.querySelector("#stage").toDataURL())
  const before = await ornament()
  const { x, y, width, height } = await tab.box("#stage")
  for (const step of [
    async () => tab.click(await tab.spot(1, 2), { modifiers: ctrl }),
    async () => tab.click(await tab.spot(1, 3), { button: "middle" }),
    () => tab.click({ x: x + width / 2, y: y + height / 2 }, { button: "right" }),
    () => tab.send("Input.dispatchKeyEvent", { type: "keyDown", key: "s", code: "KeyS" }),
  ]) {
    await step()
    await sleep(1000)
    const [[, { marks }]] = JSON.parse(await tab.saved()).books.pineapple.attempts
    assert.equal(marks, ".x..... ....... ....... .......")
    assert.equal(await tab.run(() => document.querySelector(".actions").textContent), "HintFan it open")
    assert.ok(await ornament() === before, "the ornament is shut, and hasn't turned")
  }
})
