// Opens the built site in Chromium, on its real clock. Nothing is drawn, since the GPU is slow.
import { spawn } from "node:child_process"
import { mkdtempSync, readFileSync, rmSync } from "node:fs"
import { createServer } from "node:http"
import { tmpdir } from "node:os"
import { extname, join } from "node:path"

const types = { ".html": "text/html", ".js": "text/javascript", ".css": "text/css" }

const skipDrawing = `for (const call of ["draw", "drawIndexed"]) GPURenderPassEncoder.prototype[call] = () => {}`

export const sleep = ms => new Promise(resolve => setTimeout(resolve, Math.max(ms, 0)))

function serve(site) {
  const server = createServer((request, response) => {
    const path = join(site, request.url === "/" ? "index.html" : request.url)
    try {
      const body = readFileSync(path)
      response.writeHead(200, { "content-type": types[extname(path)] ?? "application/octet-stream" })
      response.end(body)
    } catch {
      response.writeHead(404).end()
    }
  })
  return new Promise(resolve => server.listen(0, "127.0.0.1", () => resolve(server)))
}

// Returns a function that sends a command of the DevTools protocol, and waits for its result.
function connect(browser) {
  const waiting = new Map()
  let unread = "", lastId = 0
  browser.stdio[4].setEncoding("utf8").on("data", text => {
    const messages = (unread + text).split("\0")
    unread = messages.pop()
    for (const { id, result, error } of messages.map(message => JSON.parse(message))) {
      if (error) waiting.get(id).reject(new Error(error.message))
      else waiting.get(id)?.resolve(result)
      waiting.delete(id)
    }
  })
  return (method, params, sessionId) => new Promise((resolve, reject) => {
    waiting.set(++lastId, { resolve, reject })
    browser.stdio[3].write(JSON.stringify({ id: lastId, method, params, sessionId }) + "\0")
  })
}

async function openTab(command, address, width, height) {
  const { targetId } = await command("Target.createTarget", { url: "about:blank", newWindow: true })
  const { sessionId } = await command("Target.attachToTarget", { targetId, flatten: true })
  const send = (method, params) => command(method, params, sessionId)
  const run = async expression => {
    const answer = await send("Runtime.evaluate", { expression, awaitPromise: true, returnByValue: true })
    if (answer.exceptionDetails) throw new Error(answer.result.description)
    return answer.result.value
  }
  const until = async condition => {
    for (const end = Date.now() + 120_000; !await run(`Boolean(${condition})`); await sleep(20)) {
      if (Date.now() > end) throw new Error(`this never came true: ${condition}`)
    }
  }

  // Waits until the page has heard all that it has been sent.
  const catchUp = () => run(`new Promise(done => requestAnimationFrame(() => setTimeout(done)))`)

  const press = async (key, time = Date.now()) => {
    const windowsVirtualKeyCode = { Enter: 13, Escape: 27 }[key], timestamp = time / 1000
    const text = key === "Enter" ? "\r" : undefined
    await send("Input.dispatchKeyEvent", { type: "keyDown", key, windowsVirtualKeyCode, text, timestamp })
    await send("Input.dispatchKeyEvent", { type: "keyUp", key, windowsVirtualKeyCode, timestamp })
  }

  // `step` is "down", "move" or "up", or for a finger "cancel". The event says that it happened at
  // `time`, as Date.now() counts, however much later the page hears of it.
  const finger = (step, [x, y], time) => send("Input.dispatchTouchEvent", {
    type: { down: "touchStart", move: "touchMove", up: "touchEnd", cancel: "touchCancel" }[step],
    touchPoints: step === "down" || step === "move" ? [{ x, y }] : [],
    timestamp: time / 1000,
  })
  const mouse = (step, [x, y], time) => send("Input.dispatchMouseEvent", {
    type: { down: "mousePressed", move: "mouseMoved", up: "mouseReleased" }[step],
    x, y, button: "left", clickCount: 1, timestamp: time / 1000,
  })

  await send("Page.enable")
  await send("Page.addScriptToEvaluateOnNewDocument", { source: skipDrawing })
  await send("Emulation.setDeviceMetricsOverride", { width, height, deviceScaleFactor: 1, mobile: false })
  await send("Emulation.setTouchEmulationEnabled", { enabled: true })
  await send("Page.navigate", { url: address })
  await until(`document.querySelector("canvas")?.dataset.ticks > 63 * 60`)
  return { send, run, until, catchUp, press, finger, mouse }
}

// `work` is given a function that opens a window of some width and height.
export async function withChromium(work) {
  const server = await serve(process.env.SITE)
  const profile = mkdtempSync(join(tmpdir(), "ants-"))
  const flags = [
    "--headless", "--remote-debugging-pipe", `--user-data-dir=${profile}`, "--no-first-run",
    "--disable-background-networking", "--enable-unsafe-webgpu", "--enable-features=Vulkan",
    "--use-webgpu-adapter=swiftshader", "--use-vulkan=swiftshader", "--use-angle=swiftshader",
    ...process.getuid() === 0 ? ["--no-sandbox"] : [],  // Root can't have Chromium's sandbox.
  ]
  const stdio = ["ignore", "ignore", "ignore", "pipe", "pipe"]
  const browser = spawn(process.env.CHROME_PATH ?? "chromium", flags, { stdio })
  const closed = new Promise(resolve => browser.on("close", resolve))
  const command = connect(browser)
  try {
    await work((width, height) => openTab(command, `http://127.0.0.1:${server.address().port}/`, width, height))
  } finally {
    command("Browser.close")
    await closed
    server.close()
    rmSync(profile, { recursive: true, force: true, maxRetries: 5 })
  }
}
