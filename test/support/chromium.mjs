// Drives the built page through DevTools, for what a page test can't do to the browser.
import { spawn } from "node:child_process"
import { once } from "node:events"
import { mkdtemp, readFile, rm } from "node:fs/promises"
import { createServer } from "node:http"
import { tmpdir } from "node:os"
import { extname, join } from "node:path"
import { setTimeout as sleep } from "node:timers/promises"

import { pixelsOf } from "./png.mjs"

const contentTypes = { ".html": "text/html", ".js": "text/javascript" }

async function serve(folder) {
  const server = createServer(async (request, response) => {
    const path = new URL(request.url, "http://site").pathname.replace(/\/$/, "/index.html")
    const body = await readFile(join(folder, path)).catch(() => null)
    response.writeHead(body ? 200 : 404, { "content-type": contentTypes[extname(path)] ?? "" })
    response.end(body)
  })
  await once(server.listen(0, "127.0.0.1"), "listening")
  return server
}

// Returns a function that sends one command, and waits for its result.
function connect(browser) {
  const waiting = new Map()
  let lastId = 0
  let unread = ""
  browser.stdio[4].setEncoding("utf8").on("data", text => {
    const messages = (unread + text).split("\0")
    unread = messages.pop()
    for (const message of messages.map(it => JSON.parse(it))) waiting.get(message.id)?.(message)
  })

  return async (method, params = {}, sessionId = undefined) => {
    const id = ++lastId
    browser.stdio[3].write(JSON.stringify({ id, method, params, sessionId }) + "\0")
    const { result, error } = await new Promise(resolve => waiting.set(id, resolve))
    if (error) throw new Error(`${method}: ${error.message}`)
    return result
  }
}

// Waits until `question` gives something truthy.
export async function until(what, question) {
  const deadline = Date.now() + 30_000
  while (!(await question())) {
    if (Date.now() > deadline) throw new Error(`gave up waiting until ${what}`)
    await sleep(100)
  }
}

async function openPage(sendToBrowser, address) {
  const { targetId } = await sendToBrowser("Target.createTarget", { url: "about:blank" })
  const { sessionId } = await sendToBrowser("Target.attachToTarget", { targetId, flatten: true })
  const send = (method, params) => sendToBrowser(method, params, sessionId)

  // Calls a function inside the page.
  async function run(code, ...values) {
    const expression = `(${code})(...${JSON.stringify(values)})`
    const { result, exceptionDetails } =
      await send("Runtime.evaluate", { expression, awaitPromise: true, returnByValue: true })
    if (exceptionDetails) throw new Error(exceptionDetails.exception.description)
    return result.value
  }

  const click = label => until(`"${label}" can be clicked`, () => run(label => {
    const button = [...document.querySelectorAll("button")]
      .find(it => (it.ariaLabel ?? it.textContent) === label)
    button?.click()
    return button !== undefined
  }, label))

  // The pixels of the window, or of a part of it.
  async function screenshot(clip = undefined) {
    const { data } = await send("Page.captureScreenshot", { clip, optimizeForSpeed: true })
    return pixelsOf(Buffer.from(data, "base64"))
  }

  // Without motion, the birds and the clouds hold still for a screenshot.
  const setMedia = (features = {}) => send("Emulation.setEmulatedMedia", {
    features: Object.entries({ "prefers-reduced-motion": "reduce", ...features })
      .map(([name, value]) => ({ name, value })),
  })

  await setMedia()
  await send("Emulation.setDeviceMetricsOverride",
    { width: 1280, height: 800, deviceScaleFactor: 1, mobile: false })
  await send("Page.navigate", { url: address })
  await until("the page loads", () => run(() => document.querySelector("#map") !== null))
  return { send, sendToBrowser, run, click, screenshot, setMedia }
}

// Gives `steps` the site in SITE, on a first visit. The browser is killed after three minutes.
export async function withPage(flags, steps) {
  const server = await serve(process.env.SITE)
  const profile = await mkdtemp(join(tmpdir(), "dancing-ground-"))

  // Chromium's own sandbox won't start as root.
  const sandbox = process.getuid() === 0 ? ["--no-sandbox"] : []
  const browser = spawn(
    process.env.CHROME ?? process.env.CHROME_PATH ?? "chromium",
    ["--headless", "--remote-debugging-pipe", `--user-data-dir=${profile}`, ...sandbox, ...flags],
    { stdio: ["ignore", "ignore", "ignore", "pipe", "pipe"], timeout: 180_000 },
  )
  const closed = once(browser, "close")
  try {
    await Promise.race([
      openPage(connect(browser), `http://127.0.0.1:${server.address().port}/`).then(steps),
      closed.then(() => { throw new Error("Chromium stopped before the script was done") }),
    ])
  } finally {
    browser.kill()
    server.close()
    await closed
    await rm(profile, { recursive: true, force: true, maxRetries: 5 })
  }
}
