// Serves the built site to a real Chromium, for what a page test's browser can't show.
import { spawn } from "node:child_process"
import { once } from "node:events"
import { mkdtempSync, readFileSync, rmSync } from "node:fs"
import { createServer } from "node:http"
import { tmpdir } from "node:os"
import { extname, join } from "node:path"
import { setTimeout as sleep } from "node:timers/promises"

const site = process.env.SITE ?? "site/tmp/site"
const types = { ".html": "text/html", ".js": "text/javascript", ".css": "text/css" }

const server = createServer((request, response) => {
  const file = join(site, request.url === "/" ? "index.html" : request.url)
  try {
    response.setHeader("content-type", types[extname(file)] ?? "text/plain").end(readFileSync(file))
  } catch {
    response.writeHead(404).end()
  }
}).listen(0, "127.0.0.1")

const profile = mkdtempSync(join(tmpdir(), "chromium-profile-"))
const chromium = spawn(
  process.env.CHROME_PATH ?? "chromium",
  ["--headless", "--no-sandbox", "--remote-debugging-pipe", `--user-data-dir=${profile}`],
  { stdio: ["ignore", "ignore", "ignore", "pipe", "pipe"], timeout: 600_000 },
)

// The pipe carries JSON messages, each ended by a zero byte.
const waiting = []
let unread = ""
chromium.stdio[4].setEncoding("utf8").on("data", (chunk) => {
  const messages = (unread + chunk).split("\0")
  unread = messages.pop()
  for (const message of messages.map((text) => JSON.parse(text))) waiting[message.id]?.(message)
})

async function send(method, params, sessionId) {
  const reply = await new Promise((resolve) => {
    const id = waiting.push(resolve) - 1
    chromium.stdio[3].write(JSON.stringify({ id, method, params, sessionId }) + "\0")
  })
  if (reply.error) throw new Error(`${method}: ${reply.error.message}`)
  return reply.result
}

// Windows that are opened with the same `browserContextId` share their storage.
async function openWindow(browserContextId) {
  const url = `http://127.0.0.1:${server.address().port}/`
  const options = { url, browserContextId, newWindow: true, width: 1440, height: 900 }
  const { targetId } = await send("Target.createTarget", options)
  const { sessionId } = await send("Target.attachToTarget", { targetId, flatten: true })
  const command = (method, params) => send(method, params, sessionId)

  async function read(expression) {
    const reply = await command("Runtime.evaluate", { expression, returnByValue: true })
    if (reply.exceptionDetails) throw new Error(reply.result.description)
    return reply.result.value
  }

  async function pressOn(selector, button) {
    const box = await read(`document.querySelector("${selector}").getBoundingClientRect().toJSON()`)
    const press = { x: box.x + 8, y: box.y + 8, button, clickCount: 1 }
    const dispatch = (type) => command("Input.dispatchMouseEvent", { type, ...press })
    await dispatch("mousePressed")
    return { letGo: () => dispatch("mouseReleased") }
  }

  async function click(selector) {
    const press = await pressOn(selector, "left")
    await press.letGo()
  }

  while (!(await read(`!!document.querySelector("#play")`))) await sleep(50)
  return { command, read, pressOn, click }
}

// Gives `work` a way to open windows on the page, with nothing saved yet.
export async function withFreshBrowser(work) {
  const { browserContextId } = await send("Target.createBrowserContext", {})
  const result = await work(() => openWindow(browserContextId))
  await send("Target.disposeBrowserContext", { browserContextId })
  return result
}

// Runs `findFaults`, prints what it returns, and fails the script if that's anything.
export async function check(findFaults) {
  try {
    const faults = await findFaults()
    console.log([...faults, `${faults.length} faults`].join("\n"))
    process.exitCode = faults.length === 0 ? 0 : 1
  } finally {
    await Promise.all([once(chromium, "exit"), send("Browser.close", {})])
    server.close()
    rmSync(profile, { recursive: true, force: true, maxRetries: 5 })
  }
}
