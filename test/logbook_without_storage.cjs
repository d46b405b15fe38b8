#!/usr/bin/env node
// A page test can't have the browser refuse to read its storage, or never answer. This opens the
// built site in a Chromium that does each, and reads what the logbook says.
const { spawn } = require("node:child_process")
const { once } = require("node:events")
const fs = require("node:fs")
const http = require("node:http")
const { tmpdir } = require("node:os")
const path = require("node:path")

const cases = [
  {
    open: () => { throw new DOMException("Access is denied.", "SecurityError") },
    says: "The browser refused to read your logbook, so earlier entries can't be shown.",
  },
  { open: () => new EventTarget(), says: "Reading your logbook…" },
]

// This runs in the page, before the page's own script.
async function probe(open, says) {
  IDBFactory.prototype.open = open
  const shown = () => document.querySelector("dialog .stack")?.textContent
  for (let tries = 0; tries < 300 && shown() !== says; tries++) {
    if (shown() === undefined) document.querySelector("[aria-label=Logbook]")?.click()
    await new Promise(resume => setTimeout(resume, 100))
  }

  await fetch("/said", { method: "POST", body: shown() })
}

function serve({ open, says }, report) {
  return http.createServer(async (request, response) => {
    const name = new URL(request.url, "http://site").pathname
    if (name === "/said") return report((await request.toArray()).join(""))
    const file = path.join(process.env.SITE, name === "/" ? "index.html" : name)
    response.setHeader("Content-Type", name.endsWith(".js") ? "text/javascript" : "text/html")
    if (name === "/probe.js") return response.end(`(${probe})(${open}, ${JSON.stringify(says)})`)
    if (!fs.existsSync(file)) return response.writeHead(404).end()
    const text = fs.readFileSync(file, "utf8")
    response.end(name === "/" ? text.replace("<title>", '<script src="/probe.js"></script>$&') : text)
  }).listen(0, "127.0.0.1")
}

async function logbook_text(tried) {
  const { promise, resolve } = Promise.withResolvers()
  const server = serve(tried, resolve)
  await once(server, "listening")
  const profile = fs.mkdtempSync(path.join(tmpdir(), "logbook-"))
  const browser = spawn(process.env.CHROME_PATH ?? "chromium", [
    "--headless", "--disable-background-networking", `--user-data-dir=${profile}`,
    ...(process.getuid() === 0 ? ["--no-sandbox"] : []),
    `http://127.0.0.1:${server.address().port}/`,
  ], { stdio: "ignore", timeout: 90_000 })
  const closed = once(browser, "close")
  const said = await Promise.race([promise, closed.then(() => "nothing before Chromium ended")])
  browser.kill()
  await closed
  server.closeAllConnections()
  server.close()

  // Chromium's helpers go on writing here for a moment, and rmSync's retries miss any new file.
  await fs.promises.rm(profile, { recursive: true, maxRetries: 10 })
  return said
}

async function main() {
  for (const tried of cases) {
    const said = await logbook_text(tried)
    if (said === tried.says) continue
    console.error(`The logbook should say "${tried.says}", but said "${said}"`)
    process.exitCode = 1
  }
}

main()
