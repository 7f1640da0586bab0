#!/usr/bin/env node
// Lends Dev in one window while another plays at 16×, in a real Chromium that's slowed four times.
// Page tests can't make two windows truly race. Run `stet build`, and then this, from the top folder.
import { spawn } from "node:child_process"
import { once } from "node:events"
import { mkdtempSync, readFileSync, rmSync } from "node:fs"
import { createServer } from "node:http"
import { tmpdir } from "node:os"
import { extname, join } from "node:path"
import { setTimeout as sleep } from "node:timers/promises"

const site = process.env.SITE ?? "site/tmp/site"
const tries = 25
const types = { ".html": "text/html", ".js": "text/javascript", ".css": "text/css" }

const server = createServer((request, response) => {
  const file = join(site, request.url === "/" ? "index.html" : request.url)
  try {
    response.setHeader("content-type", types[extname(file)] ?? "text/plain").end(readFileSync(file))
  } catch {
    response.writeHead(404).end()
  }
}).listen(0, "127.0.0.1")

const profile = mkdtempSync(join(tmpdir(), "two-windows-"))
const chromium = spawn(
  process.env.CHROME_PATH ?? "chromium",
  ["--headless", "--no-sandbox", "--remote-debugging-pipe", `--user-data-dir=${profile}`],
  { stdio: ["ignore", "ignore", "ignore", "pipe", "pipe"], timeout: 600_000 },
)

// The pipe carries JSON messages, each ended by a zero byte.
const waiting = []
let unread = ""
chromium.stdio[4].setEncoding("utf8").on("data", (chunk) => {
  const messages = (unread + chunk).split("\0")
  unread = messages.pop()
  for (const message of messages.map((text) => JSON.parse(text))) waiting[message.id]?.(message)
})

async function send(method, params, sessionId) {
  const reply = await new Promise((resolve) => {
    const id = waiting.push(resolve) - 1
    chromium.stdio[3].write(JSON.stringify({ id, method, params, sessionId }) + "\0")
  })
  if (reply.error) throw new Error(`${method}: ${reply.error.message}`)
  return reply.result
}

async function openWindow(browserContextId) {
  const url = `http://127.0.0.1:${server.address().port}/`
  const options = { url, browserContextId, newWindow: true, width: 1440, height: 900 }
  const { targetId } = await send("Target.createTarget", options)
  const { sessionId } = await send("Target.attachToTarget", { targetId, flatten: true })
  const read = async (expression) =>
    (await send("Runtime.evaluate", { expression, returnByValue: true }, sessionId)).result.value
  while (!(await read(`!!document.querySelector("#play")`))) await sleep(50)
  await send("Emulation.setCPUThrottlingRate", { rate: 4 }, sessionId)

  async function click(selector) {
    const box = await read(`document.querySelector("${selector}").getBoundingClientRect().toJSON()`)
    const press = { x: box.x + 8, y: box.y + 8, button: "left", clickCount: 1 }
    for (const type of ["mousePressed", "mouseReleased"]) {
      await send("Input.dispatchMouseEvent", { type, ...press }, sessionId)
    }
  }

  const shows = () =>
    read(`[...document.querySelectorAll("time, #play, [data-worker=dev] button")]
      .map((element) => element.textContent).join(" | ")`)
  return { read, click, shows }
}

async function keepsTheLoan(delay) {
  const { browserContextId } = await send("Target.createBrowserContext", {})
  const [first, second] = [await openWindow(browserContextId), await openWindow(browserContextId)]
  await first.click(".segmented :last-child")
  await first.click("#play")
  await sleep(delay)
  await second.click("[data-worker=dev] button")
  await sleep(2000)

  const reloaded = await openWindow(browserContextId)
  const shown = [await first.shows(), await second.shows(), await reloaded.shows()]
  const { entries } = JSON.parse(await reloaded.read("localStorage.season"))
  await send("Target.disposeBrowserContext", { browserContextId })
  console.log(`${shown.join("   ")}   ${entries.length} saved`)
  return entries.length === 1 && new Set(shown).size === 1 && shown[0].endsWith("Play | Call back")
}

try {
  await once(server, "listening")
  let lost = 0
  for (let at = 0; at < tries; at++) if (!(await keepsTheLoan(1000 + 7 * at))) lost++
  console.log(`${lost} of ${tries} tries went wrong`)
  process.exitCode = lost === 0 ? 0 : 1
} finally {
  await Promise.all([once(chromium, "exit"), send("Browser.close", {})])
  server.close()
  rmSync(profile, { recursive: true, force: true, maxRetries: 5 })
}
