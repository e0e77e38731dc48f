#!/usr/bin/env node
// Double-taps a page that's too busy to answer. A page test always waits for it.
import assert from "node:assert/strict"
import { sleep, withTab } from "./lib/chromium.mjs"

await withTab([], async tab => {
  await tab.visit("pineapple-1", { width: 390, height: 800, isPhone: true })
  await tab.glue([[2, 5, 6], [3, 4], [2, 6], [4, 7]])
  await tab.press("Fan it open")

  // The page stalls either before it hears the first tap's click, or just after.
  for (const stallAt of ["pointerdown", "click"]) {
    await tab.press("Book")
    await tab.press("No. 1, finished")
    await sleep(2000)
    await tab.run(() => scrollTo({ top: 0, behavior: "instant" }))
    await sleep(2000)
    await tab.run(type => addEventListener(type, () => {
      for (const end = Date.now() + 1000; Date.now() < end;);
    }, { once: true }), stallAt)

    // Once the look has ended, Hint is where Fold it shut was.
    const { x, y } = await tab.box(".actions button"), at = { x: x + 20, y: y + 20 }
    const start = Date.now()
    await Promise.all([tab.tap(at, start), sleep(150).then(() => tab.tap(at, start + 150))])
    await sleep(2000)
    assert.equal(await tab.run(() => document.querySelector(".actions").textContent), "HintFan it open")
    assert.match(await tab.run(() => document.querySelector("#status").textContent), /^Press a dot/)
  }
})
