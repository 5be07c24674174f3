// The built page in Chromium, with a real mouse and a clock that only moves when it's told to.
import { spawn, spawnSync } from "node:child_process"
import { once } from "node:events"
import { mkdtempSync, readFile, rmSync } from "node:fs"
import { createServer } from "node:http"
import { tmpdir } from "node:os"
import { join } from "node:path"

const keyCodes = { " ": 32, Escape: 27, r: 82 }
const buttonBits = { left: 1, right: 2, middle: 4 }

// This runs in the page, before the page's own script.
function takeOverFrames() {
  let now = 0
  const waiting = []
  window.requestAnimationFrame = callback => waiting.push(callback)
  window.isAnimating = () => waiting.length > 0
  window.play = async time => {
    for (const end = now + time; now < end; ) {
      now = Math.min(end, now + 100)
      for (const callback of waiting.splice(0)) callback(now)
      await new Promise(resolve => setTimeout(resolve))
    }
  }
}

async function serveSite() {
  const server = createServer((request, response) => {
    const path = request.url === "/" ? "/index.html" : request.url
    readFile(join(process.env.SITE, path), (error, body) => {
      const type = path.endsWith(".js") ? "text/javascript" : "text/html"
      response.writeHead(error ? 404 : 200, { "content-type": type }).end(body)
    })
  })
  await once(server.listen(0, "127.0.0.1"), "listening")
  return server
}

function startChromium(profile) {
  const names = ["chromium", "chromium-browser", "google-chrome", "chrome-headless-shell"]
  const program = process.env.CHROME_PATH ?? process.env.CHROME
    ?? names.find(name => !spawnSync(name, ["--version"]).error)
  if (!program) throw new Error("Chromium isn't on PATH, and CHROME_PATH isn't set.")

  // Chromium won't start as root with its sandbox on.
  const flags = ["--headless", "--remote-debugging-pipe", `--user-data-dir=${profile}`]
  if (process.getuid?.() === 0 || process.env.STET_NO_BROWSER_SANDBOX) flags.push("--no-sandbox")
  const child = spawn(program, flags, { stdio: ["ignore", "ignore", "ignore", "pipe", "pipe"] })
  const replies = new Map()
  let unread = ""
  child.stdio[4].setEncoding("utf8").on("data", text => {
    const messages = (unread + text).split("\0")
    unread = messages.pop()
    for (const message of messages.map(JSON.parse)) replies.get(message.id)?.(message)
  })

  const ask = (method, params, sessionId) => new Promise((resolve, reject) => {
    const id = replies.size + 1
    replies.set(id, ({ result, error }) => error ? reject(new Error(error.message)) : resolve(result))
    child.stdio[3].write(JSON.stringify({ id, method, params, sessionId }) + "\0")
  })
  return { child, ask }
}

function stepsOf(send) {
  const run = async expression => {
    const reply = await send("Runtime.evaluate", { expression, awaitPromise: true, returnByValue: true })
    if (reply.exceptionDetails) throw new Error(reply.result.description)
    return reply.result.value
  }

  let place = { x: 0, y: 0 }, buttons = 0
  const mouse = (type, button) =>
    send("Input.dispatchMouseEvent", { type, ...place, button, buttons, clickCount: 1 })
  const key = (type, key) =>
    send("Input.dispatchKeyEvent", { type, key, windowsVirtualKeyCode: keyCodes[key] })

  return {
    run,
    play: time => run(`play(${time})`),
    reading: id => run(`document.getElementById("${id}").innerText.replace(/\\s+/g, " ")`),
    keyDown: name => key("keyDown", name),
    keyUp: name => key("keyUp", name),
    async press(name) { await key("keyDown", name); await key("keyUp", name) },
    down(button) { buttons |= buttonBits[button]; return mouse("mousePressed", button) },
    up(button) { buttons &= ~buttonBits[button]; return mouse("mouseReleased", button) },
    async pointAt(selector) {
      const box = await run(`document.querySelector("${selector}").getBoundingClientRect().toJSON()`)
      place = { x: box.x + box.width / 2, y: box.y + box.height / 2 }
      await mouse("mouseMoved", Object.keys(buttonBits).find(name => buttons & buttonBits[name]))
    },
  }
}

export async function withPage(steps) {
  const server = await serveSite()
  const profile = mkdtempSync(join(tmpdir(), "space-net-"))
  const { child, ask } = startChromium(profile)
  const ended = once(child, "exit")
  setTimeout(() => { console.error("Out of time."); child.kill(); process.exit(1) }, 300_000).unref()
  try {
    const { targetId } = await ask("Target.createTarget", { url: "about:blank" })
    const { sessionId } = await ask("Target.attachToTarget", { targetId, flatten: true })
    const send = (method, params) => ask(method, params, sessionId)
    const page = stepsOf(send)
    await send("Emulation.setDeviceMetricsOverride", { width: 568, height: 320, deviceScaleFactor: 1, mobile: false })
    await send("Page.enable")
    await send("Page.addScriptToEvaluateOnNewDocument", { source: `(${takeOverFrames})()` })
    await send("Page.navigate", { url: `http://127.0.0.1:${server.address().port}/` })
    while (!await page.run("window.isAnimating?.()")) await new Promise(resolve => setTimeout(resolve, 50))
    await page.play(200)
    await steps(page)
  } finally {
    ask("Browser.close")
    await ended
    server.close()
    rmSync(profile, { recursive: true, force: true, maxRetries: 10 })
  }
}
