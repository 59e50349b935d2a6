// Opens the built site in Chromium. A page test can't enlarge the browser's text, and this can.
import { spawn } from "node:child_process"
import { once } from "node:events"
import { mkdtempSync, readFile, rmSync } from "node:fs"
import { createServer } from "node:http"
import { tmpdir } from "node:os"
import { extname, join } from "node:path"

const types = { ".html": "text/html", ".js": "text/javascript", ".css": "text/css" }

// This is the setting that the page tests go by too.
const sandboxFlags = process.env.STET_NO_BROWSER_SANDBOX === "1" ? ["--no-sandbox"] : []

function serveSite(request, response) {
  const file = join(process.env.SITE, request.url === "/" ? "index.html" : request.url)
  readFile(file, (error, body) => {
    response.writeHead(error ? 404 : 200, { "content-type": types[extname(file)] ?? "text/plain" })
    response.end(body)
  })
}

// Gives a function that sends one command of the DevTools protocol, and waits for its answer.
function connect(browser) {
  const waiting = new Map()
  let lastId = 0, unread = ""
  browser.stdio[4].setEncoding("utf8").on("data", text => {
    const messages = (unread + text).split("\0")
    unread = messages.pop()
    for (const message of messages.map(it => JSON.parse(it))) waiting.get(message.id)?.(message)
  })

  return async (method, params = {}, sessionId) => {
    const id = ++lastId
    browser.stdio[3].write(JSON.stringify({ id, method, params, sessionId }) + "\0")
    const { error, result } = await new Promise(resolve => waiting.set(id, resolve))
    const problem = error ?? result.exceptionDetails
    if (problem) throw new Error(`${method}: ${JSON.stringify(problem)}`)
    return result
  }
}

export async function withTab(steps) {
  const server = createServer(serveSite).listen(0, "127.0.0.1")
  await once(server, "listening")
  const origin = `http://127.0.0.1:${server.address().port}`
  const profile = mkdtempSync(join(tmpdir(), "rice-"))
  const browser = spawn(
    process.env.CHROME_PATH ?? process.env.CHROME ?? "chromium",
    ["--headless", "--remote-debugging-pipe", `--user-data-dir=${profile}`, ...sandboxFlags],
    { stdio: ["ignore", "ignore", "ignore", "pipe", "pipe"], timeout: 300_000 },
  )
  const [exit, command] = [once(browser, "exit"), connect(browser)]
  const stopped = exit.then(() => Promise.reject(new Error("Chromium stopped")))
  try {
    await Promise.race([openTab(command, origin).then(steps), stopped])
  } finally {
    command("Browser.close").catch(() => {})
    await exit
    server.close()
    rmSync(profile, { recursive: true, force: true, maxRetries: 5 })
  }
}

async function openTab(command, origin) {
  const { targetId } = await command("Target.createTarget", { url: "about:blank" })
  const { sessionId } = await command("Target.attachToTarget", { targetId, flatten: true })
  const send = (method, params) => command(method, params, sessionId)

  // Calls a function in the page.
  async function run(code, ...values) {
    const expression = `(${code})(...${JSON.stringify(values)})`
    const options = { expression, awaitPromise: true, returnByValue: true }
    return (await send("Runtime.evaluate", options)).result.value
  }

  async function setScreen({ width, height, textPercent, isTouch }) {
    const size = { width, height, deviceScaleFactor: 1, mobile: isTouch }
    await send("Emulation.setDeviceMetricsOverride", size)
    await send("Emulation.setTouchEmulationEnabled", { enabled: isTouch })
    await send("Page.setFontSizes", { fontSizes: { standard: 16 * textPercent / 100 } })
  }

  async function openGame(square) {
    await send("Page.navigate", { url: `${origin}/licenses.txt` })
    await run(throws => {
      localStorage.clear()
      localStorage.progress = JSON.stringify({ throws })
    }, square - 1)
    await send("Page.navigate", { url: origin })
    await run(async () => {
      while (!document.querySelector("#total")) await new Promise(requestAnimationFrame)
    })
  }

  return { send, run, setScreen, openGame }
}
