#!/usr/bin/env node
// Flicks the page on a phone, and stops it with a touch. A page test's finger can't make it glide.
import assert from "node:assert/strict"
import { becomesTrue, sleep, withTab } from "./lib/chromium.mjs"

const phone = { width: 390, height: 664, isPhone: true }
const firstAnswer = [[2, 5, 6], [3, 4], [2, 6], [4, 7]]
const thirdAnswer = [[1, 3, 5], [2, 7], [3, 4], [2, 6]]

async function flick(tab, from, down) {
  const start = Date.now()
  await tab.touch("touchStart", from, start)
  for (let step = 1; step <= 8; step++) {
    await tab.touch("touchMove", { x: from.x, y: from.y + down * step / 8 }, start + 17 * step)
  }

  await tab.touch("touchEnd", null, start + 140)
}

// The sentence would tell of a touch on a spot that refuses glue.
async function outcome(tab) {
  const status = await tab.run(() => document.querySelector("#status").textContent)
  return { status, saved: await tab.saved() }
}

// Flicks from one end of the page, and stops it on a canvas. Chromium says whether the page was
// still gliding, since such a touch can't be canceled. If it wasn't, this tries again.
async function stopGlideOn(tab, id, { top, from, down, aim }) {
  for (let tries = 0; tries < 10; tries++) {
    const before = await outcome(tab)
    await tab.run(it => scrollTo({ top: it, behavior: "instant" }), top)
    await sleep(1000)
    await tab.run(() => addEventListener("touchstart", event => {
      const isAtEnd = scrollY < 1 || scrollY + innerHeight > document.body.scrollHeight - 1
      window.landing = { id: event.target.id, isGliding: !event.cancelable && !isAtEnd }
    }, { capture: true, passive: false }))
    await flick(tab, from, down)
    await sleep(100)
    await tab.tap(await aim())
    await sleep(1000)
    const landing = await tab.run(() => window.landing)
    if (landing.id === id && landing.isGliding) return assert.deepEqual(await outcome(tab), before)

    await tab.run(it => localStorage.setItem("paper-pineapple-books", it), before.saved)
    await tab.send("Page.reload")
    await sleep(2000)
  }

  assert.fail(`no touch landed on the ${id} during a glide`)
}

await withTab([], async tab => {
  await tab.visit("pineapple-3", phone)
  await tab.glue(thirdAnswer)
  const aim = () => tab.spot(4, 2)
  await stopGlideOn(tab, "board", { top: 9999, from: { x: 195, y: 300 }, down: 200, aim })

  const before = await tab.saved()
  await tab.tap(await aim())
  assert.ok(await becomesTrue(async () => await tab.saved() !== before), "a later tap counts")

  await tab.visit("pineapple-1", phone)
  await tab.run(() => scrollTo({ top: 0, behavior: "instant" }))
  await tab.glue(firstAnswer)
  const low = { x: 195, y: 600 }
  await stopGlideOn(tab, "stage", { top: 0, from: { x: 195, y: 520 }, down: -200, aim: () => low })
})
