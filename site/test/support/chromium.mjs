// Opens the built site in Chromium, for what a page test can't ask, such as how a style comes out.
import { spawn, spawnSync } from "node:child_process"
import { once } from "node:events"
import { existsSync, mkdtempSync, readFileSync, rmSync, writeFileSync } from "node:fs"
import { createServer } from "node:http"
import { tmpdir } from "node:os"
import { extname, join } from "node:path"
import { setTimeout as sleep } from "node:timers/promises"

const types = { ".html": "text/html", ".js": "text/javascript", ".css": "text/css" }

function serve(request, response) {
  const file = join(process.env.SITE, request.url === "/" ? "index.html" : request.url)
  if (!existsSync(file)) return response.writeHead(404).end()
  response.writeHead(200, { "content-type": types[extname(file)] ?? "text/plain" })
  response.end(readFileSync(file))
}

// Returns a function that sends one DevTools command, and gives its result.
function connect(browser) {
  const waiting = new Map()
  let unread = ""
  browser.stdio[4].setEncoding("utf8").on("data", text => {
    const messages = (unread + text).split("\0")
    unread = messages.pop()
    for (const message of messages.map(it => JSON.parse(it))) waiting.get(message.id)?.(message)
  })

  return (method, params, sessionId) => new Promise((resolve, reject) => {
    const id = waiting.size + 1
    waiting.set(id, ({ result, error }) => error ? reject(Error(error.message)) : resolve(result))
    browser.stdio[3].write(JSON.stringify({ id, method, params, sessionId }) + "\0")
  })
}

// `work` is given `open`, which loads a saved game, and `run`, which calls a function in the page.
export async function withPage(work) {
  const program = [process.env.CHROME, process.env.CHROME_PATH, "chromium", "google-chrome"]
    .find(it => it && spawnSync(it, ["--version"]).status === 0)
  if (!program) return writeFileSync(process.env.SKIP_FILE, "Chromium wasn't found.")

  const server = createServer(serve).listen(0, "127.0.0.1")
  await once(server, "listening")
  const profile = mkdtempSync(join(tmpdir(), "skeleton-"))
  const flags = ["--headless", "--remote-debugging-pipe", `--user-data-dir=${profile}`]
  if (process.env.STET_NO_BROWSER_SANDBOX === "1") flags.push("--no-sandbox")
  const stdio = ["ignore", "ignore", "ignore", "pipe", "pipe"]
  const browser = spawn(program, flags, { stdio, timeout: 120_000 })
  const closed = once(browser, "close").then(() => server.close())
  const send = connect(browser)
  try {
    const { targetId } = await send("Target.createTarget", { url: "about:blank" })
    const { sessionId } = await send("Target.attachToTarget", { targetId, flatten: true })
    const tell = (method, params) => send(method, params, sessionId)
    await tell("Page.enable")

    async function run(code, ...values) {
      const expression = `(${code})(...${JSON.stringify(values)})`
      const { result, exceptionDetails } =
        await tell("Runtime.evaluate", { expression, awaitPromise: true, returnByValue: true })
      if (exceptionDetails) throw Error(result.description)
      return result.value
    }

    async function open(game) {
      const source = `localStorage.game = ${JSON.stringify(JSON.stringify(game))}`
      const { identifier } = await tell("Page.addScriptToEvaluateOnNewDocument", { source })
      await tell("Page.navigate", { url: `http://127.0.0.1:${server.address().port}/` })
      while (!await run(() => document.querySelector(".picture") !== null)) await sleep(50)
      await tell("Page.removeScriptToEvaluateOnNewDocument", { identifier })
    }

    await work({ open, run })
  } finally {
    send("Browser.close")
    await closed
    rmSync(profile, { recursive: true, force: true, maxRetries: 5 })
  }
}
