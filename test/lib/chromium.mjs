// Drives the built page in Chromium, in real time, for what a page test can't bring about.
import { spawn } from "node:child_process"
import { once } from "node:events"
import { mkdtempSync, readFileSync, rmSync } from "node:fs"
import { createServer } from "node:http"
import { tmpdir } from "node:os"
import { extname, join } from "node:path"
import { setTimeout as sleep } from "node:timers/promises"

export { sleep }

const types = { ".html": "text/html", ".js": "text/javascript", ".css": "text/css" }

function serve(request, response) {
  const path = request.url === "/" ? "/index.html" : request.url
  try {
    const body = readFileSync(join(process.env.SITE, path))
    response.writeHead(200, { "content-type": types[extname(path)] ?? "text/plain" }).end(body)
  } catch {
    response.writeHead(404).end()
  }
}

// Returns a function that sends a DevTools command, and gives its result.
function connect(chromium) {
  const waiting = new Map()
  let sent = 0, unread = ""
  chromium.stdio[4].setEncoding("utf8").on("data", text => {
    const messages = (unread + text).split("\0")
    unread = messages.pop()
    for (const message of messages.map(it => JSON.parse(it))) waiting.get(message.id)?.(message)
  })

  return (method, params = {}, sessionId) => new Promise((resolve, reject) => {
    waiting.set(++sent, ({ result, error }) =>
      error ? reject(new Error(`${method}: ${error.message}`)) : resolve(result))
    chromium.stdio[3].write(`${JSON.stringify({ id: sent, method, params, sessionId })}\0`)
  })
}

// Runs `steps` on a blank tab in a new browser.
export async function withTab(flags, steps) {
  const server = createServer(serve).listen(0, "127.0.0.1")
  await once(server, "listening")
  const profile = mkdtempSync(join(tmpdir(), "pineapple-"))
  const chromium = spawn(process.env.CHROME_PATH ?? "chromium", [
    "--headless", "--remote-debugging-pipe", `--user-data-dir=${profile}`, ...flags,
    ...process.env.STET_NO_BROWSER_SANDBOX || process.getuid() === 0 ? ["--no-sandbox"] : [],
  ], { stdio: ["ignore", "ignore", "ignore", "pipe", "pipe"], timeout: 480_000 })
  const exited = new Promise(resolve => chromium.on("close", resolve))
  const send = connect(chromium)
  try {
    const { targetId } = await send("Target.createTarget", { url: "about:blank" })
    const { sessionId } = await send("Target.attachToTarget", { targetId, flatten: true })
    const tab = new Tab((method, params) => send(method, params, sessionId), server.address().port)
    await Promise.race([
      steps(tab, send),
      exited.then(() => { throw new Error("Chromium ended before the test did") }),
    ])
  } finally {
    send("Browser.close")
    await exited
    server.close()
    rmSync(profile, { recursive: true, force: true, maxRetries: 10 })
  }
}

export async function becomesTrue(condition, seconds = 60) {
  const end = Date.now() + 1000 * seconds
  while (!await condition()) {
    if (Date.now() > end) return false
    await sleep(100)
  }

  return true
}

class Tab {
  constructor(send, port) {
    this.send = send
    this.port = port
  }

  // Runs a function in the page.
  async run(code, ...args) {
    const { result, exceptionDetails } = await this.send("Runtime.evaluate", {
      expression: `(${code})(...${JSON.stringify(args)})`, returnByValue: true, awaitPromise: true,
    })
    if (exceptionDetails) throw new Error(exceptionDetails.exception.description)
    return result.value
  }

  async visit(link, { width, height, isPhone = false }) {
    await this.send("Emulation.setDeviceMetricsOverride", {
      width, height, deviceScaleFactor: 1, mobile: isPhone,
    })
    await this.send("Emulation.setTouchEmulationEnabled", { enabled: isPhone })
    await this.send("Page.navigate", { url: `http://127.0.0.1:${this.port}/#${link}` })
    await becomesTrue(() => this.run(() => document.querySelector("#board[width]") !== null))
  }

  box(selector) {
    return this.run(it => document.querySelector(it).getBoundingClientRect().toJSON(), selector)
  }

  // Where a pineapple's spot is in the window. Gaps and cells count from 1.
  async spot(gap, afterCell) {
    const { x, y, width } = await this.box("#board"), scale = width / 496
    return { x: x + (8 + 60 * afterCell) * scale, y: y + (8 + 64 * (gap - 0.5)) * scale }
  }

  async click(at, { button = "left", modifiers = 0 } = {}) {
    for (const type of ["mousePressed", "mouseReleased"]) {
      await this.send("Input.dispatchMouseEvent", { type, ...at, button, modifiers, clickCount: 1 })
    }
  }

  // A touch is given its time, so that a slow machine still makes a quick flick and a brief tap.
  touch(type, at, ms) {
    const touchPoints = at ? [at] : []
    return this.send("Input.dispatchTouchEvent", { type, touchPoints, timestamp: ms / 1000 })
  }

  tap(at, ms = Date.now()) {
    return Promise.all([this.touch("touchStart", at, ms), this.touch("touchEnd", null, ms + 40)])
  }

  // Glues each gap after the cells that are listed for it.
  async glue(gaps) {
    for (const [i, cells] of gaps.entries()) {
      for (const cell of cells) await this.click(await this.spot(i + 1, cell))
    }
  }

  // Presses a button as a key would, so the pointer stays where it is.
  press(label) {
    return this.run(wanted => [...document.querySelectorAll("button")]
      .find(it => (it.ariaLabel ?? it.textContent) === wanted).click(), label)
  }

  saved() { return this.run(() => localStorage.getItem("paper-pineapple-books")) }
}
