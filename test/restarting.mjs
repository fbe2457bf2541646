#!/usr/bin/env node
// Restarts Chromium's graphics under the built page, which no step of a page test can do.
import assert from "node:assert/strict"
import { spawn } from "node:child_process"
import { once } from "node:events"
import { existsSync, mkdtempSync, readFileSync, rmSync } from "node:fs"
import { createServer } from "node:http"
import { tmpdir } from "node:os"
import { extname, join } from "node:path"

const types = { ".html": "text/html", ".js": "text/javascript", ".css": "text/css" }
const server = createServer((request, response) => {
  const file = join(process.env.SITE, request.url === "/" ? "index.html" : request.url)
  if (!existsSync(file)) return response.writeHead(404).end()
  response.writeHead(200, { "content-type": types[extname(file)] ?? "" }).end(readFileSync(file))
}).listen(0, "127.0.0.1")
await once(server, "listening")

const profile = mkdtempSync(join(tmpdir(), "restarting-"))
const chromium = spawn(
  process.env.CHROME_PATH ?? process.env.CHROME ?? "chromium",
  [
    "--headless", "--no-sandbox", "--remote-debugging-pipe", `--user-data-dir=${profile}`,
    "--disable-gpu-process-crash-limit", "--force-prefers-reduced-motion",
  ],
  { stdio: ["ignore", "ignore", "ignore", "pipe", "pipe"] },
)

const replies = []
let unread = ""
chromium.stdio[4].setEncoding("utf8").on("data", text => {
  const messages = (unread + text).split("\0")
  unread = messages.pop()
  for (const message of messages.map(each => JSON.parse(each))) replies[message.id]?.(message)
})

// Sends one DevTools command.
function send(method, params = {}, sessionId) {
  return new Promise((resolve, reject) => {
    setTimeout(() => reject(new Error(`${method} timed out: ${params.expression}`)), 90_000).unref()
    const id = replies.push(({ result, error }) => error ? reject(error) : resolve(result)) - 1
    chromium.stdio[3].write(JSON.stringify({ id, method, params, sessionId }) + "\0")
  })
}

// This runs in the page. It gives the game a frame only when the script asks, and says that each
// took 50 ms, so that a busy machine changes nothing.
function takeOverFrames() {
  const requestFrame = requestAnimationFrame.bind(window)
  let waiting = [], time = 0
  window.requestAnimationFrame = callback => waiting.push(callback)
  window.stage = () => document.getElementById("stage")
  window.shows = words => document.body?.innerText.includes(words)
  window.frame = async () => {
    time += 50
    for (const callback of waiting.splice(0)) callback(time)
    await new Promise(resolve => requestFrame(() => setTimeout(resolve)))
  }
}

async function openTab(width, height, deviceScaleFactor) {
  const { browserContextId } = await send("Target.createBrowserContext")
  const { targetId } = await send("Target.createTarget", { url: "about:blank", browserContextId })
  const { sessionId } = await send("Target.attachToTarget", { targetId, flatten: true })
  const command = (method, params) => send(method, params, sessionId)
  const run = async expression => {
    const reply = await command("Runtime.evaluate", { expression, awaitPromise: true })
    assert.equal(reply.exceptionDetails?.exception.description, undefined)
    return reply.result.value
  }

  const tab = {
    run,
    close: () => send("Target.disposeBrowserContext", { browserContextId }),
    frames: count => run(`(async () => { for (let i = 0; i < ${count}; i++) await frame() })()`),

    // Returns how many frames that took.
    until: words => run(`(async () => {
      for (let count = 0; ; count++) if (shows("${words}")) return count; else await frame()
    })()`),

    async click(label) {
      await run(`[...document.querySelectorAll("button, label")]
        .find(control => control.textContent.trim() === "${label}").click()`)
      await tab.frames(3)
    },

    // Drags between two places, which are given in the stage's columns and rows.
    async drag(from, to) {
      const box = JSON.parse(await run(`JSON.stringify(stage().getBoundingClientRect())`))
      for (const [type, place] of [["Pressed", from], ["Moved", to], ["Released", to]]) {
        const [x, y] = place.map(each => each * box.width / 960)
        const event = { x: box.x + x, y: box.y + y, button: "left", clickCount: 1 }
        await command("Input.dispatchMouseEvent", { type: `mouse${type}`, ...event })
      }

      await tab.frames(1)
    },

    // The game gets frames while the graphics are gone, unless it's to be like a hidden tab.
    async restartGraphics(isHidden = false) {
      await run(`
        window.lost = new Promise(resolve => stage().addEventListener("contextlost", resolve))
        window.isRestored = false
        stage().addEventListener("contextrestored", () => isRestored = true)`)
      await send("Browser.crashGpuProcess")
      const pause = isHidden ? "new Promise(resolve => setTimeout(resolve, 20))" : "frame()"
      await run(`lost.then(async () => { while (!isRestored) await ${pause} })`)
    },

    async expectSameAfterRestart(screen, isHidden = false) {
      await run(`void (window.before = stage().toDataURL())`)
      await tab.restartGraphics(isHidden)
      await tab.frames(1)
      const isSame = await run(`stage().toDataURL() === before`)
      assert.ok(isSame, `the stage changed: ${screen}, at ${width} by ${height}`)
    },
  }

  await command("Page.enable")
  await command("Page.addScriptToEvaluateOnNewDocument", { source: `(${takeOverFrames})()` })
  await command("Emulation.setDeviceMetricsOverride", {
    width, height, deviceScaleFactor, mobile: false,
  })
  await command("Page.navigate", { url: `http://127.0.0.1:${server.address().port}/` })
  await tab.until("Start the shift")
  await tab.frames(3)
  return tab
}

async function playTwoTrains(width, height, pixelRatio, isCloseUp) {
  const tab = await openTab(width, height, pixelRatio)
  await tab.click("Start the shift")
  if (isCloseUp) await tab.click("Close-up")
  await tab.expectSameAfterRestart("a waiting train")
  await tab.click("Send the train")
  await tab.until("Draw what went by")
  await tab.frames(60)

  await tab.restartGraphics()
  await tab.drag([480, 366], [480, 210])
  assert.ok(await tab.run(`shows("Point 5 of 9 is 2.00 m high.")`))
  await tab.click("Slide the wall away")
  await tab.until("Next train")
  assert.ok(!await tab.run(`shows("slowed")`))

  // By then the middle of this fast train is in the crack.
  await tab.click("Next train")
  await tab.click("Send the train")
  await tab.frames(32)
  await tab.expectSameAfterRestart("a passing train")
  assert.ok(await tab.until("Draw what went by") >= 8, "the rest of the load didn't show")
  await tab.click("Slide the wall away")
  assert.ok(await tab.run(`shows("Fast (slowed)")`))
  await tab.close()
}

async function restartOnEveryScreen(width, height, pixelRatio, isHidden) {
  const tab = await openTab(width, height, pixelRatio)
  const steps = [
    ["the first screen", null, 0],
    ["a waiting train", "Start the shift", 0],
    ["a train that's just been sent", "Send the train", 0],
    ["a load in the crack", null, 60],
    ["the drawing", null, 120],
    ["the rising wall", "Slide the wall away", 5],
    ["the verdict", null, 30],
  ]

  for (const [screen, label, frames] of steps) {
    if (label) await tab.click(label)
    await tab.frames(frames)
    await tab.expectSameAfterRestart(screen, isHidden)
  }

  // The report is of nine copies of that train.
  await tab.run(`{
    const key = Object.keys(localStorage).find(key => key.endsWith("shift"))
    const shift = JSON.parse(localStorage[key])
    localStorage[key] = JSON.stringify({ ...shift, attempts: Array(9).fill(shift.attempts[0]) })
  }`)
  await tab.click("Next train")
  await tab.until("Work another shift")
  await tab.expectSameAfterRestart("the report", isHidden)
  await tab.close()
}

try {
  // The canvas has two pixels for each column in the first window, and one in the second.
  await restartOnEveryScreen(700, 600, 2, false)
  await restartOnEveryScreen(700, 600, 1, true)
  await playTwoTrains(1360, 800, 2, false)
  await playTwoTrains(390, 800, 1, false)
  await playTwoTrains(390, 800, 1, true)
} finally {
  send("Browser.close")
  await once(chromium, "exit")
  server.close()
  rmSync(profile, { recursive: true, force: true, maxRetries: 5 })
}
