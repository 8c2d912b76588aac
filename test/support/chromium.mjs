// Plays the built site in Chromium, by its DevTools protocol. That's for the few things that a page
// test can't do. Places are in tiles, from the floor's top left corner, as in helpers.tests.
import { spawn } from "node:child_process"
import { once } from "node:events"
import { mkdtempSync, rmSync } from "node:fs"
import { readFile } from "node:fs/promises"
import { createServer } from "node:http"
import { tmpdir } from "node:os"
import { join } from "node:path"
import { after } from "node:test"
import { setTimeout as sleep } from "node:timers/promises"

const { CHROME, CHROME_PATH, SITE, STET_NO_BROWSER_SANDBOX } = process.env

const server = createServer(async (request, response) => {
  const { pathname } = new URL(request.url, origin)
  const file = await readFile(join(SITE, pathname === "/" ? "index.html" : pathname)).catch(() => {})
  response.writeHead(file ? 200 : 404, {
    "content-type": pathname.endsWith(".js") ? "text/javascript" : "text/html",
  })
  response.end(file)
}).listen(0, "127.0.0.1")
await once(server, "listening")
const origin = `http://127.0.0.1:${server.address().port}`

// Chromium is found, and keeps its sandbox or not, by the same settings as for a page test.
const sandbox = STET_NO_BROWSER_SANDBOX === "1" ? ["--no-sandbox"] : []
const profile = mkdtempSync(join(tmpdir(), "mosaic-"))
const chromium = spawn(
  CHROME ?? CHROME_PATH ?? "chromium",
  [
    "--headless",
    "--remote-debugging-pipe",
    "--disable-gpu-process-crash-limit",
    `--user-data-dir=${profile}`,
    ...sandbox,
  ],
  { stdio: ["ignore", "ignore", "ignore", "pipe", "pipe"], timeout: 300_000 },
)

function giveUp() {
  console.error("Chromium stopped before the tests did.")
  process.exit(1)
}

chromium.on("exit", giveUp)

after(async () => {
  chromium.off("exit", giveUp)
  send("Browser.close")
  await once(chromium, "exit")
  server.close()
  rmSync(profile, { recursive: true, force: true, maxRetries: 10 })
})

const awaited = []
let unread = ""
chromium.stdio[4].setEncoding("utf8").on("data", text => {
  const messages = (unread + text).split("\0")
  unread = messages.pop()
  for (const message of messages.map(it => JSON.parse(it))) awaited[message.id]?.(message)
})

export async function send(method, params = {}, sessionId = undefined) {
  const { result, error } = await new Promise(resolve => {
    const id = awaited.push(resolve) - 1
    chromium.stdio[3].write(JSON.stringify({ id, method, params, sessionId }) + "\0")
  })
  if (error) throw Error(`${method}: ${error.message}`)
  return result
}

// A player with a phone of their own, at The Doorstep. It's put away when the test ends.
export async function newPlayer(test) {
  const { browserContextId } = await send("Target.createBrowserContext")
  test.after(() => send("Target.disposeBrowserContext", { browserContextId }))
  const { targetId } = await send("Target.createTarget", { url: "about:blank", browserContextId })
  const { sessionId } = await send("Target.attachToTarget", { targetId, flatten: true })
  const player = new Player(sessionId)
  const phone = { width: 360, height: 740, deviceScaleFactor: 1, mobile: true }
  await player.send("Emulation.setDeviceMetricsOverride", phone)
  await player.send("Emulation.setTouchEmulationEnabled", { enabled: true })
  await player.load()
  return player
}

class Player {
  constructor(session) { this.session = session }

  send(method, params) { return send(method, params, this.session) }

  // Runs a function in the page, on arguments that are passed as JSON.
  async run(code, ...values) {
    const expression = `(${code})(...${JSON.stringify(values)})`
    const { result, exceptionDetails } =
      await this.send("Runtime.evaluate", { expression, awaitPromise: true, returnByValue: true })
    if (exceptionDetails) throw Error(exceptionDetails.exception.description)
    return result.value
  }

  async until(condition) {
    for (let tries = 0; !(await this.run(condition)); tries++) {
      if (tries === 600) throw Error(`This never came true: ${condition}`)
      await sleep(50)
    }
    await this.settle()
  }

  settle() {
    return this.run(() => new Promise(done => requestAnimationFrame(() => requestAnimationFrame(done))))
  }

  async load() {
    await this.run(() => document.body.replaceChildren())
    await this.send("Page.navigate", { url: `${origin}/?site=doorstep` })
    await this.until(() => document.querySelector("#board"))
  }

  text(selector) {
    return this.run(it => [...document.querySelectorAll(it)].map(match => match.textContent).join("|"), selector)
  }

  // The slabs left, the share that's drawn and the clashes.
  figures() { return this.text(".figures dd") }

  // Where a place on the floor is in the window.
  pointAt(column, row) {
    return this.run((column, row) => {
      const board = document.querySelector("#board").getBoundingClientRect()
      const tile = board.width / 28
      return {
        x: board.x + (column + 1.5) * tile - visualViewport.offsetLeft,
        y: board.y + (row + 1.5) * tile - visualViewport.offsetTop,
      }
    }, column, row)
  }

  // Puts a finger down, slides it to each of `stops`, and lifts it. A stop is in the screen's pixels,
  // right and down from where the finger landed.
  async touch(column, row, stops = []) {
    const { x, y } = await this.pointAt(column, row)
    const scale = await this.run(() => visualViewport.scale)
    await this.finger("touchStart", { x, y })
    for (const [right, down] of stops) {
      await this.finger("touchMove", { x: x + right / scale, y: y + down / scale })
    }
    await this.finger("touchEnd")
  }

  // Taps the control that has this label.
  async tap(label) {
    const point = await this.run(label => {
      const control = [...document.querySelectorAll("button")]
        .find(it => (it.ariaLabel ?? it.textContent.trim()) === label)
      control.scrollIntoView({ block: "nearest" })
      const box = control.getBoundingClientRect()
      return { x: box.x + box.width / 2, y: box.y + box.height / 2 }
    }, label)
    await this.finger("touchStart", point)
    await this.finger("touchEnd")
  }

  async dig(column, row) {
    await this.tap("Dig")
    await this.touch(column * 5 + 2.5, row * 5 + 2.5)
  }

  async markMirrors() {
    for (const tool of ["Upright mirror", "Level mirror"]) {
      await this.tap(tool)
      await this.touch(12.5, 7.5)
    }
  }

  // With the two mirrors, these slabs restore the floor.
  async digTheRest() {
    for (const [column, row] of [[0, 0], [0, 1], [2, 0]]) await this.dig(column, row)
  }

  store(text) { return this.run(text => { localStorage.journal = text }, text) }

  stored(key) { return this.run(key => localStorage.getItem(key), key) }

  async finger(type, ...touchPoints) {
    await this.send("Input.dispatchTouchEvent", { type, touchPoints })
    await this.settle()
  }
}
