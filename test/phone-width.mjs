#!/usr/bin/env node
// Plays the week on some phones, and fails if the page is ever wider than the screen. A page test
// can't see an animation part way through, so this drives Chromium itself.
import { spawn } from "node:child_process"
import { once } from "node:events"
import { mkdtempSync, readFileSync, rmSync } from "node:fs"
import { createServer } from "node:http"
import { tmpdir } from "node:os"
import { extname, join } from "node:path"

const phones = [[320, 568], [390, 664], [568, 320], [844, 390], [1024, 768]]

// This runs in the page. It returns what went wrong, if anything did.
async function play(width) {
  const drawn = () => new Promise(done => requestAnimationFrame(() => setTimeout(done)))
  const faults = []

  // Takes every animation through its first second, so that no moment depends on the frame rate.
  function measure(moment) {
    const animations = document.getAnimations()
    let widest = 0
    for (let time = 0; time <= 1000; time += 50) {
      for (const animation of animations) animation.currentTime = time
      widest = Math.max(widest, document.documentElement.scrollWidth)
    }
    if (widest > width) faults.push(`${widest} px wide after ${moment}`)
  }

  async function press(...labels) {
    for (const label of labels) {
      const names = button => [button.id, button.ariaLabel, button.textContent.trim()]
      const button = [...document.querySelectorAll("button")].find(it => names(it).includes(label))
      if (!button || button.disabled) throw new Error(`"${label}" can't be pressed`)
      button.click()
      await drawn()
      measure(`"${label}"`)
    }
  }

  while (!document.querySelector("h1")) await drawn()
  measure("loading")
  await press("How to play", "Very well", "Point at Mr. Sallow", "Accuse Mr. Sallow", "Show me")
  const week = [
    ["Judge Oakum"], ["Mr. Tally"], ["Dr. Pym"], ["Mr. Sallow", "Mrs. Hush"], ["Admiral Buoy"],
    ["Miss Crake", "Judge Oakum"], ["Bishop Tuck", "Dr. Pym"],
  ]
  for (const [day, [first, second]] of week.entries()) {
    if (day > 0) await press(`Watch ${first}`, "Go to bed", "Pencil in the piano", "tile-8-5", "Done")
    await press("Hint", "Hint", "Broom", "tile-8-5", `Point at ${first}`)
    if (second) await press("Now name pupil B", `Point at ${second}`, `Accuse ${first} and ${second}`)
    else await press(`Accuse ${first}`)
    await press(day < 6 ? "Sleep until morning" : "Answer the door")
  }

  for (const name of new Set(week.flat())) await press(`Give ${name} a solo`)
  await press("Sunday", "The show", "Encore! Another case")
  return faults
}

const types = { ".html": "text/html", ".js": "text/javascript", ".css": "text/css", ".svg": "image/svg+xml" }
const server = createServer((request, response) => {
  const file = join(process.env.SITE, request.url === "/" ? "index.html" : request.url)
  try {
    response.setHeader("content-type", types[extname(file)]).end(readFileSync(file))
  } catch {
    response.writeHead(404).end()
  }
})
await once(server.listen(0, "127.0.0.1"), "listening")

const profile = mkdtempSync(join(tmpdir(), "phone-width-"))
const flags = ["--headless", "--mute-audio", "--remote-debugging-pipe", `--user-data-dir=${profile}`]

// Root can't have Chromium's sandbox.
if (process.getuid?.() === 0) flags.push("--no-sandbox")
const chromium = spawn(process.env.CHROME_PATH ?? "chromium", flags, {
  stdio: ["ignore", "ignore", "ignore", "pipe", "pipe"],
  timeout: 300_000,
})
const closed = once(chromium, "close")

// Each message of the DevTools protocol ends in a zero byte.
const waiting = new Map()
let unread = "", sent = 0
chromium.stdio[4].setEncoding("utf8").on("data", text => {
  const messages = (unread + text).split("\0")
  unread = messages.pop()
  for (const message of messages.map(it => JSON.parse(it))) waiting.get(message.id ?? message.method)?.(message)
})

const next = key => Promise.race([
  new Promise(done => waiting.set(key, done)),
  closed.then(() => ({ error: "Chromium has stopped" })),
])

async function send(method, params, sessionId) {
  chromium.stdio[3].write(JSON.stringify({ id: ++sent, method, params, sessionId }) + "\0")
  const { result, error } = await next(sent)
  const failure = error ?? result.exceptionDetails
  if (failure) throw new Error(`${method}: ${JSON.stringify(failure)}`)
  return result
}

async function faultsOn(width, height) {
  const { browserContextId } = await send("Target.createBrowserContext")
  const { targetId } = await send("Target.createTarget", { url: "about:blank", browserContextId })
  const { sessionId } = await send("Target.attachToTarget", { targetId, flatten: true })
  const tell = (method, params) => send(method, params, sessionId)
  await tell("Emulation.setDeviceMetricsOverride", { width, height, deviceScaleFactor: 1, mobile: true })
  await tell("Emulation.setTouchEmulationEnabled", { enabled: true })
  await tell("Page.enable")
  const loaded = next("Page.loadEventFired")
  await tell("Page.navigate", { url: `http://127.0.0.1:${server.address().port}/` })
  await loaded
  const expression = `(${play})(${width})`
  const { result } = await tell("Runtime.evaluate", { expression, awaitPromise: true, returnByValue: true })
  await send("Target.disposeBrowserContext", { browserContextId })
  return result.value
}

try {
  for (const [width, height] of phones) {
    for (const fault of await faultsOn(width, height)) {
      console.error(`At ${width} by ${height}, the page is ${fault}.`)
      process.exitCode = 1
    }
  }
} finally {
  chromium.kill()
  await closed
  server.close()
  rmSync(profile, { recursive: true, force: true, maxRetries: 5 })
}
