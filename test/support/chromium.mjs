// Drives the built site in Chromium, for what a page test can't do, such as reading the screen's
// pixels or killing the browser.
import { spawn } from "node:child_process"
import { once } from "node:events"
import { mkdir, mkdtemp, readFile, rm, writeFile } from "node:fs/promises"
import { createServer } from "node:http"
import { tmpdir } from "node:os"
import { extname, join } from "node:path"

const types = { ".html": "text/html", ".js": "text/javascript", ".svg": "image/svg+xml" }

// The site is at the top, and also in any folder under /games/.
async function serveSite() {
  const server = createServer(async (request, response) => {
    const path = new URL(request.url, "http://site").pathname
      .replace(/^\/games\/[^/]+/, "").replace(/\/$/, "/index.html")
    const body = await readFile(join(process.env.SITE, path)).catch(() => null)
    response.writeHead(body ? 200 : 404, { "content-type": types[extname(path)] ?? "text/plain" })
    response.end(body)
  })
  await once(server.listen(0, "127.0.0.1"), "listening")
  return server
}

// Speaks the DevTools protocol, whose messages each end with a zero byte.
function connect(chromium) {
  const waiting = new Map()
  let lastId = 0, unread = ""
  chromium.stdio[4].setEncoding("utf8").on("data", chunk => {
    const messages = (unread + chunk).split("\0")
    unread = messages.pop()
    for (const reply of messages.map(JSON.parse)) waiting.get(reply.id ?? reply.method)?.(reply)
  })

  const next = key => new Promise(resolve => waiting.set(key, resolve))
  async function send(method, params, sessionId) {
    chromium.stdio[3].write(JSON.stringify({ id: ++lastId, method, params, sessionId }) + "\0")
    const { result, error } = await next(lastId)
    if (error) throw new Error(`${method}: ${error.message}`)
    return result
  }

  return { send, next }
}

// The zoom is the browser's own setting, which lays the page out again and doesn't just magnify it.
async function newProfile(zoom) {
  const profile = await mkdtemp(join(tmpdir(), "barber-"))
  const settings = { partition: { default_zoom_level: { x: Math.log(zoom) / Math.log(1.2) } } }
  await mkdir(join(profile, "Default"))
  await writeFile(join(profile, "Default", "Preferences"), JSON.stringify(settings))
  return profile
}

// Calls `work` with a tab that has nothing saved. A `zoom` of 1 is 100%.
export const withTab = (options, work) => withSittings(options, [work])

// Starts the browser once for each sitting, and gives that a tab. The browser is killed after each,
// so the next finds only what had reached the disk.
export async function withSittings({ zoom = 1, flags = [] }, sittings) {
  const server = await serveSite()
  const profile = await newProfile(zoom)
  const address = `http://127.0.0.1:${server.address().port}`

  try {
    for (const work of sittings) await runChromium({ profile, address, zoom, flags }, work)
  } finally {
    server.close()
    await rm(profile, { recursive: true, maxRetries: 5 })
  }
}

// Chromium gets a process group of its own, so that its helpers die with it.
async function runChromium({ profile, address, zoom, flags }, work) {
  const chromium = spawn(process.env.CHROME_PATH ?? process.env.CHROME ?? "chromium", [
    "--headless", "--hide-scrollbars", "--disable-background-networking",
    "--remote-debugging-pipe", `--user-data-dir=${profile}`, "--force-device-scale-factor=1", ...flags,
    ...(process.getuid?.() === 0 ? ["--no-sandbox"] : []),  // Its sandbox doesn't run as root.
  ], { stdio: ["ignore", "ignore", "ignore", "pipe", "pipe"], timeout: 300_000, detached: true })
  const closed = once(chromium, "close")
  const browser = connect(chromium)

  try {
    await Promise.race([
      openTab(browser, address, zoom).then(work),
      closed.then(() => { throw new Error("Chromium stopped") }),
    ])
  } finally {
    const isRunning = chromium.exitCode === null && chromium.signalCode === null
    if (isRunning) process.kill(-chromium.pid, "SIGKILL")
    await closed
  }
}

// The files in in_page/ run in each page, before the game does, and add their functions to its
// `probe`. They're joined in one block, so each can use the helpers of those before it.
async function probeSource() {
  const parts = await Promise.all(["clock", "controls", "layout", "pixels", "faults"]
    .map(name => readFile(new URL(`in_page/${name}.js`, import.meta.url), "utf8")))
  return `window.probe = {}; {\n${parts.join("\n")}}`
}

async function openTab(browser, address, zoom) {
  const { targetId } = await browser.send("Target.createTarget", { url: "about:blank" })
  const { sessionId } = await browser.send("Target.attachToTarget", { targetId, flatten: true })
  const send = (method, params) => browser.send(method, params, sessionId)
  await send("Page.enable")
  await send("Page.addScriptToEvaluateOnNewDocument", { source: await probeSource() })

  // Calls one of the probe's functions.
  async function call(name, ...values) {
    const expression = `probe.${name}(...${JSON.stringify(values)})`
    const { result, exceptionDetails } =
      await send("Runtime.evaluate", { expression, awaitPromise: true, returnByValue: true })
    if (exceptionDetails) throw new Error(exceptionDetails.exception.description)
    return result.value
  }

  const picture = async () => (await send("Page.captureScreenshot", { optimizeForSpeed: true })).data

  async function load(method, params) {
    const loaded = browser.next("Page.loadEventFired")
    await send(method, params)
    await loaded
    await call("start", zoom)
  }

  return {
    address,
    call,
    picture,
    visit: path => load("Page.navigate", { url: address + path }),
    reload: () => load("Page.reload"),

    // Unlike `visit`, this doesn't wait for the page to be drawn.
    async startVisit(path) {
      const arrived = browser.next("Page.frameNavigated")
      await send("Page.navigate", { url: address + path })
      await arrived
    },

    // Each page from now on waits this long for IndexedDB to open, the first time.
    slowDatabase: ms => send("Page.addScriptToEvaluateOnNewDocument", { source: `probe.slowDatabase(${ms})` }),

    slowProcessor: rate => send("Emulation.setCPUThrottlingRate", { rate }),

    // In the screen's pixels, whatever the zoom.
    async resize(width, height) {
      const metrics = { width, height, deviceScaleFactor: 1, mobile: false }
      await send("Emulation.setDeviceMetricsOverride", metrics)
    },

    // The page's styles then take it for a phone or a tablet.
    addTouchScreen: () => send("Emulation.setTouchEmulationEnabled", { enabled: true }),

    // Sends one event from the mouse, at a point in an <svg>'s own units.
    async mouse(type, selector, point, { isHeld }) {
      const button = isHeld || type === "mouseReleased" ? "left" : "none"
      const { x, y } = await call("onScreen", selector, point)
      await send("Input.dispatchMouseEvent", { type, x, y, button, buttons: Number(isHeld), clickCount: 1 })
    },

    // Presses and lets go at a point on the screen. `count` is 2 for a double click's second half,
    // and `time` is when the page is told that it happened.
    async press({ x, y }, { isFinger, count, time }) {
      const timestamp = time / 1000
      if (isFinger) {
        await send("Input.dispatchTouchEvent", { type: "touchStart", touchPoints: [{ x, y }], timestamp })
        await send("Input.dispatchTouchEvent", { type: "touchEnd", touchPoints: [], timestamp })
      } else {
        for (const type of ["mousePressed", "mouseReleased"]) {
          await send("Input.dispatchMouseEvent", { type, x, y, button: "left", clickCount: count, timestamp })
        }
      }
    },

    async pressEnter() {
      for (const type of ["keyDown", "keyUp"]) {
        await send("Input.dispatchKeyEvent", { type, key: "Enter", text: "\r", windowsVirtualKeyCode: 13 })
      }
    },

    // Takes a picture after each step, and names the places in an element where they differ at
    // all. If the element is taller than the screen, it does that for each screenful.
    async changes(selector, steps) {
      const places = []
      for (let screenful = 0, hasMore = true; hasMore; screenful++) {
        hasMore = await call("scrollTo", selector, screenful)
        const pictures = []
        for (const step of steps) {
          await step()
          pictures.push(await picture())
        }
        places.push(...await call("changes", selector, pictures))
      }
      return [...new Set(places)].sort().join(" ")
    },
  }
}
