// Serves the built site on the loopback address, and drives a Chromium that draws on a GPU.
import { spawn } from "node:child_process"
import { existsSync, mkdtempSync, readFileSync, rmSync } from "node:fs"
import { createServer } from "node:http"
import { tmpdir } from "node:os"
import { extname, join } from "node:path"

const types = { ".html": "text/html", ".js": "text/javascript", ".svg": "image/svg+xml" }

export const sleep = ms => new Promise(wake => setTimeout(wake, ms))

// This is undefined if there's none.
export const chromium = process.env.CHROME || process.env.CHROME_PATH
  || process.env.PATH.split(":")
    .flatMap(folder => ["chromium", "google-chrome"].map(name => join(folder, name)))
    .find(existsSync)

async function serve(site) {
  const server = createServer((request, response) => {
    const path = new URL(request.url, "http://127.0.0.1").pathname
    const file = join(site, path === "/" ? "index.html" : path)
    if (!existsSync(file)) return response.writeHead(404).end()
    response.writeHead(200, { "content-type": types[extname(file)] }).end(readFileSync(file))
  })

  await new Promise(ready => server.listen(0, "127.0.0.1", ready))
  return server
}

// Gives `use` a function that sends a DevTools command, and the site's address.
export async function withChromium(site, use) {
  const profile = mkdtempSync(join(tmpdir(), "foxfire-"))
  const server = await serve(site)
  const needsNoSandbox = process.env.STET_NO_BROWSER_SANDBOX || process.getuid() === 0
  const browser = spawn(chromium, [
    "--headless", "--remote-debugging-pipe", `--user-data-dir=${profile}`,
    "--use-angle=swiftshader", "--ignore-gpu-blocklist", "--enable-gpu-rasterization",
    "--disable-gpu-process-crash-limit", "--disable-background-networking",
    ...needsNoSandbox ? ["--no-sandbox"] : [],
  ], { stdio: ["ignore", "ignore", "ignore", "pipe", "pipe"] })

  const exited = new Promise(done => browser.on("exit", done))
  const waiting = new Map()
  let unread = "", lastId = 0
  browser.stdio[4].setEncoding("utf8").on("data", chunk => {
    const messages = (unread + chunk).split("\0")
    unread = messages.pop()
    for (const reply of messages.map(JSON.parse)) waiting.get(reply.id)?.(reply)
  })

  const send = (method, params = {}, sessionId) => new Promise((resolve, reject) => {
    const timer = setTimeout(() => reject(Error(`${method} got no reply`)), 60_000)
    waiting.set(++lastId, ({ result, error }) => {
      clearTimeout(timer)
      if (error) reject(Error(`${method}: ${error.message}`)); else resolve(result)
    })

    browser.stdio[3].write(JSON.stringify({ id: lastId, method, params, sessionId }) + "\0")
  })

  try {
    return await use(send, `http://127.0.0.1:${server.address().port}/`)
  } finally {
    await send("Browser.close").catch(() => browser.kill("SIGKILL"))
    await exited
    server.close()
    rmSync(profile, { recursive: true, force: true, maxRetries: 10 })
  }
}

// A GPU that's made of software can't keep up with 60 frames a second.
function slowFrames() {
  const request = requestAnimationFrame
  window.requestAnimationFrame = draw => setTimeout(() => request(draw), 150)
}

// The page is asked for no motion, so that its picture comes to rest.
export async function openTab(sendToBrowser, address, width, height) {
  const { targetId } = await sendToBrowser("Target.createTarget", { url: "about:blank" })
  const { sessionId } = await sendToBrowser("Target.attachToTarget", { targetId, flatten: true })
  const send = (method, params) => sendToBrowser(method, params, sessionId)

  // Runs a function in the page, and waits for its result.
  async function run(code, ...values) {
    const { result, exceptionDetails } = await send("Runtime.evaluate", {
      expression: `(${code})(...${JSON.stringify(values)})`,
      awaitPromise: true,
      returnByValue: true,
    })

    if (exceptionDetails) throw Error(exceptionDetails.exception.description)
    return result.value
  }

  const press = (selector, text = "") => until(() => run((selector, text) => {
    const button = [...document.querySelectorAll(selector)].find(it => it.textContent.includes(text))
    button?.click()
    return button !== undefined
  }, selector, text), `${selector} ${text} isn't there`)

  // Drags through pores of a lying log, by the measures in site/src/picture/layout.stet.
  async function drag(...pores) {
    const box = await run(() => document.querySelector("#log").getBoundingClientRect().toJSON())
    const mouse = (type, pore) => send("Input.dispatchMouseEvent", {
      type,
      button: "left",
      x: box.x + box.width / 18 * (1.45 + pore % 15 + Math.floor(pore / 15) % 2 / 2),
      y: box.y + box.width / 18 * (1.75 + Math.floor(pore / 15) * 0.866),
    })

    await mouse("mousePressed", pores[0])
    for (const pore of pores) await mouse("mouseMoved", pore)
    await mouse("mouseReleased", pores.at(-1))
  }

  await send("Emulation.setDeviceMetricsOverride", { width, height, deviceScaleFactor: 1, mobile: false })
  await send("Emulation.setEmulatedMedia", { features: [{ name: "prefers-reduced-motion", value: "reduce" }] })
  await send("Page.enable")
  await send("Page.addScriptToEvaluateOnNewDocument", { source: `(${slowFrames})()` })
  await send("Page.navigate", { url: address })
  await until(() => run(() => document.querySelector("#log") !== null), "the page didn't open")
  return { send, run, press, drag }
}

export async function becomesTrue(condition) {
  for (const deadline = Date.now() + 60_000; Date.now() < deadline; await sleep(100)) {
    if (await condition()) return true
  }

  return false
}

export async function until(condition, complaint) {
  if (!await becomesTrue(condition)) throw Error(complaint)
}
