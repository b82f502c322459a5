// Opens the built page in Chromium, for the scripts here. The page's frames come only when a test
// asks for them, so the game doesn't depend on how fast the machine is.
import { spawn } from "node:child_process"
import { once } from "node:events"
import { existsSync, mkdtempSync, readFileSync, rmSync } from "node:fs"
import { createServer } from "node:http"
import { tmpdir } from "node:os"
import { extname, join } from "node:path"

const contentTypes = { ".html": "text/html", ".js": "text/javascript", ".css": "text/css" }
const keyCodes = { " ": "Space", f: "KeyF", m: "KeyM", r: "KeyR" }
const buttonBits = { left: 1, right: 2, middle: 4 }

const server = createServer((request, response) => {
  const path = new URL(request.url, "http://127.0.0.1").pathname
  const file = join(process.env.SITE, path === "/" ? "index.html" : path)
  if (!existsSync(file)) return response.writeHead(404).end()
  response.writeHead(200, { "content-type": contentTypes[extname(file)] ?? "text/plain" })
  response.end(readFileSync(file))
}).listen(0, "127.0.0.1")

// Chromium's sandbox can't start in every container, and this only ever opens our own page.
const flags = ["--headless", "--no-sandbox", "--disable-gpu", "--remote-debugging-pipe"]
const profile = mkdtempSync(join(tmpdir(), "cauldron-"))
const chromium = spawn(
  process.env.CHROME ?? process.env.CHROME_PATH ?? "chromium",
  [...flags, `--user-data-dir=${profile}`],
  { stdio: ["ignore", "ignore", "ignore", "pipe", "pipe"] },
)

// Each message of the DevTools protocol is JSON, and ends with a zero byte.
const waiting = new Map()
let unread = "", lastId = 0
chromium.stdio[4].setEncoding("utf8").on("data", text => {
  const messages = (unread + text).split("\0")
  unread = messages.pop()
  for (const message of messages.map(it => JSON.parse(it))) waiting.get(message.id)?.(message)
})

async function call(method, params = {}, sessionId) {
  const id = ++lastId
  chromium.stdio[3].write(JSON.stringify({ id, method, params, sessionId }) + "\0")
  const { result, error } = await new Promise(resolve => waiting.set(id, resolve))
  if (error) throw new Error(`${method}: ${error.message}`)
  return result
}

// This runs in the page. A frame usually lasts 100 ms, which is five of the game's ticks.
function takeOverFrames() {
  const callbacks = new Map()
  let now = 0, lastId = 0
  window.requestAnimationFrame = callback => (callbacks.set(++lastId, callback), lastId)
  window.cancelAnimationFrame = id => callbacks.delete(id)
  window.runFrames = async (count, ms = 100) => {
    for (let frame = 0; frame < count; frame++) {
      const due = [...callbacks.values()]
      callbacks.clear()
      now += ms
      for (const callback of due) callback(now)
      await new Promise(resolve => setTimeout(resolve))
    }
  }
}

// Opens the game with nothing saved. `prepare` runs in the page before the game does.
export async function openGame(test, prepare = () => {}) {
  const { browserContextId } = await call("Target.createBrowserContext")
  test.after(() => call("Target.disposeBrowserContext", { browserContextId }))
  const { targetId } = await call("Target.createTarget", { url: "about:blank", browserContextId })
  const { sessionId } = await call("Target.attachToTarget", { targetId, flatten: true })

  let buttons = 0
  const tab = {
    send: (method, params) => call(method, params, sessionId),
    async run(code, ...values) {
      const { result, exceptionDetails } = await tab.send("Runtime.evaluate", {
        expression: `(${code})(...${JSON.stringify(values)})`,
        awaitPromise: true,
        returnByValue: true,
      })

      if (exceptionDetails) throw new Error(result.description)
      return result.value
    },
    frames: count => tab.run(count => runFrames(count), count),
    texts: selector =>
      tab.run(it => [...document.querySelectorAll(it)].map(found => found.textContent), selector),
    click: selector => tab.run(it => document.querySelector(it).click(), selector),
    resize: (width, height, deviceScaleFactor = 1) =>
      tab.send("Emulation.setDeviceMetricsOverride", {
        width, height, deviceScaleFactor, mobile: false,
      }),
    key: (type, key) => tab.send("Input.dispatchKeyEvent", { type, key, code: keyCodes[key] }),
    async press(key) {
      await tab.key("keyDown", key)
      await tab.key("keyUp", key)
    },

    // Presses one of the mouse's buttons over an element, or lets it go if it's down.
    async toggleButton(selector, button) {
      const measure = it => document.querySelector(it).getBoundingClientRect().toJSON()
      const { x, y } = await tab.run(measure, selector)
      buttons ^= buttonBits[button]
      const type = buttons & buttonBits[button] ? "mousePressed" : "mouseReleased"
      await tab.send("Input.dispatchMouseEvent", { type, x: x + 20, y: y + 20, button, buttons })
    },

    // The first frame of a hold only starts the game's clock.
    async hold(ladlefuls) {
      await tab.key("keyDown", " ")
      await tab.frames(2 * ladlefuls)
    },
    async pour(ladlefuls) {
      await tab.hold(ladlefuls)
      await tab.key("keyUp", " ")
    },
  }

  await tab.send("Page.enable")
  await tab.resize(1000, 700)
  for (const code of [takeOverFrames, prepare]) {
    await tab.send("Page.addScriptToEvaluateOnNewDocument", { source: `(${code})()` })
  }

  await tab.send("Page.navigate", { url: `http://127.0.0.1:${server.address().port}/` })
  await tab.run(async () => {
    while (!document.querySelector("#hold")) await runFrames(1)
    await runFrames(2)
  })

  return tab
}

export async function closeChromium() {
  server.close()
  call("Browser.close")
  await once(chromium, "exit")
  rmSync(profile, { recursive: true, force: true, maxRetries: 5 })
}
