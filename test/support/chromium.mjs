// Serves the built site on the loopback address, and drives a real Chromium over its DevTools pipe.
import { spawn } from "node:child_process"
import { once } from "node:events"
import { mkdtemp, readFile, rm } from "node:fs/promises"
import { createServer } from "node:http"
import { tmpdir } from "node:os"
import { join } from "node:path"

async function serve(site, extraFiles) {
  const server = createServer(async (request, response) => {
    const path = request.url === "/" ? "index.html" : request.url
    const body = extraFiles[path] ?? await readFile(join(site, path)).catch(() => null)
    const type = path.endsWith(".js") ? "text/javascript" : "text/html"
    response.writeHead(body ? 200 : 404, { "content-type": type }).end(body)
  })
  await once(server.listen(0, "127.0.0.1"), "listening")
  return server
}

// Each message on the pipe is JSON, followed by a zero byte.
function connect(browser) {
  const waiting = new Map()
  let unread = ""
  browser.stdio[4].on("data", chunk => {
    const messages = (unread + chunk).split("\0")
    unread = messages.pop()
    for (const { id, result } of messages.map(text => JSON.parse(text))) waiting.get(id)?.(result)
  })
  return (method, params, sessionId) => new Promise(resolve => {
    const id = waiting.size + 1
    waiting.set(id, resolve)
    browser.stdio[3].write(JSON.stringify({ id, method, params, sessionId }) + "\0")
  })
}

// Opens the site with `firstScript` already run, and gives `use` a way to send DevTools commands.
// `extraFiles` are served beside it, by path, since the page may load scripts only from its own site.
export async function withPage(site, firstScript, use, extraFiles = {}) {
  const server = await serve(site, extraFiles)
  const profile = await mkdtemp(join(tmpdir(), "grafted-"))
  const flags = ["--headless", "--remote-debugging-pipe", "--window-size=1280,900"]

  // Chromium's own sandbox doesn't work for root, who runs the tests in a container.
  if (process.getuid() === 0) flags.push("--no-sandbox")
  const browser = spawn(process.env.CHROME_PATH ?? "chromium", [...flags, `--user-data-dir=${profile}`], {
    stdio: ["ignore", "ignore", "ignore", "pipe", "pipe"],
    timeout: 120_000,
  })
  server.unref()
  const send = connect(browser)
  try {
    const { targetId } = await send("Target.createTarget", { url: "about:blank" })
    const { sessionId } = await send("Target.attachToTarget", { targetId, flatten: true })
    const command = (method, params) => send(method, params, sessionId)
    await command("Page.enable")
    await command("Page.addScriptToEvaluateOnNewDocument", { source: firstScript })
    await command("Page.navigate", { url: `http://127.0.0.1:${server.address().port}/` })
    await use(command)
  } finally {
    send("Browser.close")
    await once(browser, "exit")
    await rm(profile, { recursive: true, force: true, maxRetries: 10 })
  }
}
