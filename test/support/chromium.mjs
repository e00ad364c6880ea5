// Drives the built site in a real Chromium, for the two things that a page test can't do: kill the
// browser, and see how far the page is zoomed.
import { spawn } from "node:child_process"
import { once } from "node:events"
import { mkdtempSync, readFileSync, rmSync } from "node:fs"
import { createServer } from "node:http"
import { tmpdir } from "node:os"
import { extname, join } from "node:path"
import { setTimeout as sleep } from "node:timers/promises"

const types = { ".html": "text/html", ".js": "text/javascript", ".svg": "image/svg+xml" }

// Any address that has no file is a blank page, from which a test can reach the site's storage.
const server = createServer((request, response) => {
  const path = request.url === "/" ? "/index.html" : request.url
  response.setHeader("content-type", types[extname(path)] ?? "text/html")
  try {
    response.end(readFileSync(join(process.env.SITE, path)))
  } catch {
    response.end("<!doctype html>")
  }
})

await once(server.listen(0, "127.0.0.1").unref(), "listening")

const profile = mkdtempSync(join(tmpdir(), "pipes-"))
let running

process.on("exit", () => {
  if (running) process.kill(-running.pid, "SIGKILL")
  rmSync(profile, { recursive: true, force: true, maxRetries: 10 })
})

setTimeout(() => { throw new Error("the script took too long") }, 240_000).unref()

// Starts Chromium with one tab. Each start has the storage that the last one left.
export async function start({ width, height, isTouch = false }) {
  running = spawn(
    process.env.CHROME ?? process.env.CHROME_PATH ?? "chromium",
    ["--headless", "--no-sandbox", "--remote-debugging-pipe", `--user-data-dir=${profile}`],
    { detached: true, stdio: ["ignore", "ignore", "ignore", "pipe", "pipe"] },
  )

  const [, , , commands, replies] = running.stdio
  const waiting = []
  let unread = "", sessionId
  replies.setEncoding("utf8").on("data", text => {
    const messages = (unread + text).split("\0")
    unread = messages.pop()
    for (const message of messages.map(it => JSON.parse(it))) waiting[message.id]?.(message)
  })

  async function send(method, params) {
    const { result, error } = await new Promise(resolve => {
      const id = waiting.push(resolve) - 1
      commands.write(JSON.stringify({ id, method, params, sessionId }) + "\0")
    })

    if (error || result.exceptionDetails) throw new Error(JSON.stringify(error ?? result))
    return result
  }

  const { targetId } = await send("Target.createTarget", { url: "about:blank" })
  sessionId = (await send("Target.attachToTarget", { targetId, flatten: true })).sessionId
  await send("Page.enable")
  await send("Emulation.setTouchEmulationEnabled", { enabled: isTouch })
  await send("Emulation.setDeviceMetricsOverride", {
    width, height, deviceScaleFactor: 1, mobile: isTouch,
  })

  const tab = {
    send,

    // Calls a function in the page.
    async run(code, ...args) {
      const expression = `(${code})(...${JSON.stringify(args)})`
      const options = { expression, awaitPromise: true, returnByValue: true }
      return (await send("Runtime.evaluate", options)).result.value
    },

    async waitFor(selector) {
      while (!await tab.run(it => document.querySelector(it) !== null, selector)) await sleep(10)
    },

    async visit(path, selector = "main:not([inert])") {
      await send("Page.navigate", { url: `http://127.0.0.1:${server.address().port}${path}` })
      await tab.waitFor(selector)
    },

    texts: selector =>
      tab.run(it => [...document.querySelectorAll(it)].map(found => found.textContent), selector),

    // Where a spot is on the screen. These count from 1, as the page's questions do.
    spot: (column, row) => tab.run((column, row) => {
      const wall = document.querySelector("#board").getBoundingClientRect(), meter = wall.width / 12
      return {
        x: wall.x + column * meter - visualViewport.offsetLeft,
        y: wall.y + (row + 1) * meter - visualViewport.offsetTop,
      }
    }, column, row),

    mouse: (type, point) =>
      send("Input.dispatchMouseEvent", { type, ...point, button: "left", clickCount: 1 }),

    async drag(from, to = from) {
      await tab.mouse("mousePressed", from)
      await tab.mouse("mouseMoved", to)
      await tab.mouse("mouseReleased", to)
      await sleep(100)
    },

    // Clicks where the button is, if there is one. A door goes by its number.
    async click(label) {
      const middle = await tab.run(label => {
        const box = [...document.querySelectorAll("button")]
          .find(it => (it.ariaLabel ?? (it.querySelector("b") ?? it).textContent) === label)
          ?.getBoundingClientRect()
        return box && { x: box.x + box.width / 2, y: box.y + box.height / 2 }
      }, label)

      if (middle) await tab.drag(middle)
    },

    async kill() {
      process.kill(-running.pid, "SIGKILL")
      await once(running, "close")
      running = undefined
    },
  }

  return tab
}
