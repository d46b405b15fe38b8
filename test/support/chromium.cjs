// Serves the built site, and works it in Chromium by the DevTools protocol.
const { spawn } = require("node:child_process")
const { once } = require("node:events")
const fs = require("node:fs")
const http = require("node:http")
const { tmpdir } = require("node:os")
const path = require("node:path")
const { setTimeout: sleep } = require("node:timers/promises")

const types = { ".html": "text/html", ".js": "text/javascript", ".css": "text/css" }

function serve_site() {
  return http.createServer((request, response) => {
    const name = new URL(request.url, "http://site").pathname
    const file = path.join(process.env.SITE, name === "/" ? "index.html" : name)
    if (!fs.existsSync(file)) return response.writeHead(404).end()
    response.setHeader("Content-Type", types[path.extname(file)] ?? "application/octet-stream")
    response.end(fs.readFileSync(file))
  }).listen(0, "127.0.0.1")
}

// Returns a function that sends a command. Each message on the pipes ends with a zero byte.
function connect(browser) {
  const waiting = new Map()
  let unread = "", last_id = 0
  browser.stdio[4].setEncoding("utf8").on("data", text => {
    const messages = (unread + text).split("\0")
    unread = messages.pop()
    for (const { id, result, error } of messages.map(it => JSON.parse(it))) {
      if (error) waiting.get(id).reject(new Error(error.message))
      else waiting.get(id)?.resolve(result)
    }
  })

  return (method, params, sessionId) => new Promise((resolve, reject) => {
    waiting.set(++last_id, { resolve, reject })
    setTimeout(() => reject(new Error(`Chromium didn't answer ${method}`)), 60_000).unref()
    browser.stdio[3].write(JSON.stringify({ id: last_id, method, params, sessionId }) + "\0")
  })
}

// This lets `navigate` tell one showing of a page from the next.
function watch_showings() {
  addEventListener("pageshow", event => {
    window.showing = { id: Math.random(), was_cached: event.persisted }
  })
}

// Its targets are CSS selectors.
class Tab {
  constructor(send, origin) { Object.assign(this, { send, origin }) }

  // Calls a function in the page.
  async run(code, ...values) {
    const expression = `(${code})(...${JSON.stringify(values)})`
    const { result, exceptionDetails } =
      await this.send("Runtime.evaluate", { expression, returnByValue: true, awaitPromise: true })
    if (exceptionDetails) throw new Error(result.description)
    return result.value
  }

  // Has every later page call a function before its own script.
  run_before_each_page(code) {
    return this.send("Page.addScriptToEvaluateOnNewDocument", { source: `(${code})()` })
  }

  drawn() { return this.run(() => new Promise(done => requestAnimationFrame(() => setTimeout(done)))) }

  // Waits for the page that a command leads to. Returns whether the browser had kept it running.
  async navigate(method, params) {
    // While a logbook entry is being stored, the browser would ask whether to leave.
    while (!await this.run(() => dispatchEvent(new Event("beforeunload", { cancelable: true })))) {
      await sleep(20)
    }

    const left = await this.run(() => window.showing?.id)
    await this.send(method, params)
    for (let tries = 0; tries < 1000; tries++) {
      // There's a moment when neither page can answer.
      const shown = await this.run(() => document.querySelector("main") && window.showing)
        .catch(() => null)
      if (shown && shown.id !== left) return this.drawn().then(() => shown.was_cached)
      await sleep(20)
    }

    throw new Error(`${method} led to no page`)
  }

  visit(query) { return this.navigate("Page.navigate", { url: `${this.origin}/${query}` }) }
  visit_another_site() { return this.navigate("Page.navigate", { url: "data:text/html,<main>" }) }
  reload() { return this.navigate("Page.reload") }

  // Back is -1, and Forward is 1. The blank page that a tab starts with is left out.
  async moves_in_history() {
    const { currentIndex, entries } = await this.send("Page.getNavigationHistory")
    return entries.map((_, index) => index - currentIndex).slice(1).filter(steps => steps !== 0)
  }

  async go(steps) {
    const { currentIndex, entries } = await this.send("Page.getNavigationHistory")
    return this.navigate("Page.navigateToHistoryEntry", { entryId: entries[currentIndex + steps].id })
  }

  // `text` is how the element's own text begins.
  async click(target, text = "") {
    await this.run((target, text) => {
      [...document.querySelectorAll(target)].find(it => it.textContent.startsWith(text)).click()
    }, target, text)
    await this.drawn()
  }

  // In the window's pixels.
  middle_of(target) {
    return this.run(target => {
      const { left, top, width, height } = document.querySelector(target).getBoundingClientRect()
      return { x: left + width / 2, y: top + height / 2 }
    }, target)
  }

  // `type` is "mousePressed", "mouseMoved" or "mouseReleased".
  async mouse(type, x, y, button) {
    await this.send("Input.dispatchMouseEvent", { type, x, y, button })
    await this.drawn()
  }

  async press_in(target, key) {
    await this.run(target => document.querySelector(target).focus(), target)
    await this.send("Input.dispatchKeyEvent", { type: "keyDown", key })
    await this.drawn()
  }

  async type(target, text) {
    await this.run(target => {
      document.querySelector(target).focus()
      document.querySelector(target).select()
    }, target)
    await this.send("Input.insertText", { text })
    await this.drawn()
  }
}

// `use` is given a function that opens a new tab.
async function with_chromium(use) {
  const server = serve_site()
  await once(server, "listening")
  const profile = fs.mkdtempSync(path.join(tmpdir(), "chart-table-"))
  const browser = spawn(process.env.CHROME_PATH ?? "chromium", [
    "--headless", "--disable-background-networking", "--remote-debugging-pipe",
    `--user-data-dir=${profile}`, ...(process.getuid() === 0 ? ["--no-sandbox"] : []),
  ], { stdio: ["ignore", "ignore", "ignore", "pipe", "pipe"], timeout: 500_000 })
  const closed = once(browser, "close")
  const send = connect(browser)
  try {
    await use(async () => {
      const { targetId } = await send("Target.createTarget", { url: "about:blank" })
      const { sessionId } = await send("Target.attachToTarget", { targetId, flatten: true })
      const origin = `http://127.0.0.1:${server.address().port}`
      const tab = new Tab((method, params) => send(method, params, sessionId), origin)
      await tab.send("Page.enable")
      await tab.run_before_each_page(watch_showings)
      return tab
    })
  } finally {
    browser.kill()
    await closed
    server.closeAllConnections()
    server.close()

    // Chromium's helpers go on writing here for a moment, and rmSync's retries miss any new file.
    await fs.promises.rm(profile, { recursive: true, maxRetries: 10 })
  }
}

module.exports = { with_chromium }
