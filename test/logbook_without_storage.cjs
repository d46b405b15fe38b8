#!/usr/bin/env node
// A page test can't have the browser refuse to read its storage, or never answer. This opens the
// built site in a Chromium that does each, and reads what the logbook says.
const { setTimeout: sleep } = require("node:timers/promises")
const { with_chromium } = require("./support/chromium.cjs")

const cases = [
  {
    break_storage: () => {
      IDBFactory.prototype.open = () => { throw new DOMException("Access is denied.", "SecurityError") }
    },
    says: "The browser refused to read your logbook, so earlier entries can't be shown.",
  },
  {
    break_storage: () => { IDBFactory.prototype.open = () => new EventTarget() },
    says: "Reading your logbook…",
  },
]

const logbook_text = tab => tab.run(() => document.querySelector("dialog .stack")?.textContent)

with_chromium(async open_tab => {
  for (const { break_storage, says } of cases) {
    const tab = await open_tab()
    await tab.run_before_each_page(break_storage)
    await tab.visit("")
    await tab.click("[aria-label=Logbook]")
    for (let tries = 0; tries < 300 && await logbook_text(tab) !== says; tries++) await sleep(100)

    const said = await logbook_text(tab)
    if (said === says) continue
    console.error(`The logbook should say "${says}", but said "${said}"`)
    process.exitCode = 1
  }
})
