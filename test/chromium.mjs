// Drives the built site in Chromium, for what a page test can't do.
import { spawn } from "node:child_process"
import { once } from "node:events"
import { mkdtempSync, readFileSync, rmSync } from "node:fs"
import { createServer } from "node:http"
import { tmpdir } from "node:os"
import { extname, join } from "node:path"
import { setTimeout as sleep } from "node:timers/promises"

const types = { ".html": "text/html", ".js": "text/javascript", ".css": "text/css" }
const server = createServer((request, response) => {
  const file = join(process.env.SITE, request.url === "/" ? "index.html" : request.url)
  try {
    const body = readFileSync(file)
    response.writeHead(200, { "content-type": types[extname(file)] ?? "image/svg+xml" }).end(body)
  } catch {
    response.writeHead(404).end()
  }
})

await once(server.listen(0, "127.0.0.1").unref(), "listening")
const address = `http://127.0.0.1:${server.address().port}/`

for (const signal of ["SIGINT", "SIGTERM"]) process.on(signal, () => process.exit(1))

// A browser that's launched again has the storage that the last one left.
const profile = mkdtempSync(join(tmpdir(), "giant-"))
process.on("exit", () => rmSync(profile, { recursive: true, force: true, maxRetries: 10 }))

export const fresh = "d20* d20 d20 d20 d20, 3 splits left"

export async function launch() {
  const browser = spawn(
    process.env.CHROME ?? process.env.CHROME_PATH ?? "chromium",
    ["--headless", "--no-sandbox", "--remote-debugging-pipe", `--user-data-dir=${profile}`],
    { stdio: ["ignore", "ignore", "ignore", "pipe", "pipe"], detached: true },
  )
  const exited = once(browser, "exit")
  const killNow = () => process.kill(-browser.pid, "SIGKILL")
  process.prependListener("exit", killNow)

  const waiting = new Map()
  let lastId = 0, unread = "", sessionId

  browser.stdio[4].setEncoding("utf8").on("error", () => {}).on("data", text => {
    const messages = (unread + text).split("\0")
    unread = messages.pop()
    for (const message of messages.map(JSON.parse)) waiting.get(message.id)?.(message)
  })

  async function send(method, params = {}) {
    const id = ++lastId
    browser.stdio[3].write(JSON.stringify({ id, method, params, sessionId }) + "\0")
    const { result, error } = await new Promise(resolve => waiting.set(id, resolve))
    if (error) throw new Error(`${method}: ${error.message}`)
    return result
  }

  async function read(expression) {
    const options = { expression, returnByValue: true, awaitPromise: true }
    const { result, exceptionDetails } = await send("Runtime.evaluate", options)
    if (exceptionDetails) throw new Error(`${expression}: ${result.description}`)
    return result.value
  }

  // Returns as soon as the rope is drawn.
  async function open() {
    await send("Page.navigate", { url: address })
    while (!(await read(`!!document.querySelector(".rope")`))) await sleep(5)
  }

  // Returns once the page takes presses.
  async function openOnPhone(width, height) {
    await send("Emulation.setDeviceMetricsOverride", { width, height, deviceScaleFactor: 1, mobile: true })
    await send("Emulation.setTouchEmulationEnabled", { enabled: true })
    await open()
    await sleep(2000)
  }

  const box = selector => read(`document.querySelector("${selector}").getBoundingClientRect().toJSON()`)

  // `touchPoints` has every finger that's down, and `timestamp` is in seconds.
  const touch = (type, touchPoints = [], timestamp) =>
    send("Input.dispatchTouchEvent", { type, touchPoints, timestamp })

  const choose = tool =>
    read(`[...document.querySelectorAll("button")].find(it => it.textContent === "${tool}").click()`)

  // The strands, with a star on those that are picked, and then the splits.
  const bench = () => read(`[...document.querySelectorAll(".strand")]
    .map(it => it.querySelector("text").textContent + (it.matches(".picked") ? "*" : ""))
    .join(" ") + ", " + document.querySelector("#splits").textContent`)

  async function kill() {
    process.off("exit", killNow)
    killNow()
    await exited
  }

  const { targetId } = await send("Target.createTarget", { url: "about:blank" })
  sessionId = (await send("Target.attachToTarget", { targetId, flatten: true })).sessionId
  return { send, read, open, openOnPhone, box, touch, choose, bench, kill }
}
