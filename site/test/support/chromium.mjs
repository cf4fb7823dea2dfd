// Drives the built site in a Chromium of its own, for what a page test can't do: kill the browser,
// or change its font.
import { spawn } from "node:child_process"
import { once } from "node:events"
import { mkdtempSync, readFileSync, rmSync } from "node:fs"
import { createServer } from "node:http"
import { tmpdir } from "node:os"
import { extname, join } from "node:path"
import { setTimeout as sleep } from "node:timers/promises"

const types = { ".html": "text/html", ".js": "text/javascript", ".css": "text/css", ".svg": "image/svg+xml" }

// Serves the site until the script ends, and returns its address.
export async function serve() {
  const server = createServer((request, response) => {
    const path = new URL(request.url, "http://site").pathname.replace(/\/$/, "/index.html")
    try {
      const body = readFileSync(join(process.env.SITE, path))
      response.writeHead(200, { "content-type": types[extname(path)] ?? "text/plain" }).end(body)
    } catch {
      response.writeHead(404).end()
    }
  })
  await once(server.listen(0, "127.0.0.1").unref(), "listening")
  return `http://127.0.0.1:${server.address().port}/`
}

// A folder for a browser's storage, which lasts until the script ends.
export function newProfile() {
  const folder = mkdtempSync(join(tmpdir(), "yard-"))
  process.on("exit", () => rmSync(folder, { recursive: true, force: true, maxRetries: 5 }))
  return folder
}

export class Browser {
  #process
  #replies = new Map()
  #sent = 0

  constructor(profile) {
    const flags = ["--headless", "--remote-debugging-pipe", "--no-first-run", `--user-data-dir=${profile}`]

    // Chromium won't start its sandbox as root.
    if (process.getuid() === 0) flags.push("--no-sandbox")
    this.#process = spawn(process.env.CHROME_PATH ?? "chromium", flags, {
      stdio: ["ignore", "ignore", "ignore", "pipe", "pipe"],
      detached: true,
    })

    // A script that fails leaves no browser behind.
    const end = () => process.kill(-this.#process.pid, "SIGKILL")
    process.prependListener("exit", end)
    this.#process.on("exit", () => process.off("exit", end))

    let unread = ""
    this.#process.stdio[4].setEncoding("utf8").on("data", text => {
      const messages = (unread + text).split("\0")
      unread = messages.pop()
      for (const message of messages.map(it => JSON.parse(it))) this.#replies.get(message.id)?.(message)
    })
  }

  async send(method, params = {}, sessionId) {
    const id = ++this.#sent
    this.#process.stdio[3].write(JSON.stringify({ id, method, params, sessionId }) + "\0")
    const reply = await new Promise(resolve => this.#replies.set(id, resolve))
    this.#replies.delete(id)
    if (reply.error) throw new Error(`${method}: ${reply.error.message}`)
    return reply.result
  }

  async open(address) {
    const { targetId } = await this.send("Target.createTarget", { url: "about:blank" })
    const { sessionId } = await this.send("Target.attachToTarget", { targetId, flatten: true })
    const tab = new Tab((method, params) => this.send(method, params, sessionId))
    await tab.visit(address)
    return tab
  }

  // Ends all of its processes at once, with no chance to save.
  async kill() {
    process.kill(-this.#process.pid, "SIGKILL")
    await once(this.#process, "close")
  }

  async quit() {
    this.send("Browser.close")
    await once(this.#process, "close")
  }
}

class Tab {
  constructor(send) {
    this.send = send
  }

  // Calls a function in the page, and returns its answer.
  async run(work, ...values) {
    const expression = `(${work})(...${JSON.stringify(values)})`
    const reply = await this.send("Runtime.evaluate", { expression, awaitPromise: true, returnByValue: true })
    if (reply.exceptionDetails) throw new Error(reply.exceptionDetails.exception.description)
    return reply.result.value
  }

  async visit(address) {
    await this.send("Page.navigate", { url: address })
    if (!(await becomesTrue(30_000, async () => (await this.texts("#prompt")).length > 0))) {
      throw new Error("the page didn't open")
    }
  }

  texts(selector) {
    return this.run(it => [...document.querySelectorAll(it)].map(found => found.textContent.trim()), selector)
  }

  // Presses the buttons that have these labels, in turn.
  async press(...labels) {
    for (const label of labels) {
      const isPressed = await becomesTrue(10_000, () =>
        this.run(wanted => {
          const button = [...document.querySelectorAll("button:enabled")]
            .findLast(it => (it.ariaLabel ?? it.textContent.trim()) === wanted)
          button?.click()
          return button !== undefined
        }, label))
      if (!isPressed) throw new Error(`there's no "${label}" to press`)
    }
  }
}

export async function becomesTrue(milliseconds, condition) {
  const deadline = Date.now() + milliseconds
  while (!(await condition())) {
    if (Date.now() > deadline) return false
    await sleep(20)
  }
  return true
}
