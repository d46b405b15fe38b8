#!/usr/bin/env node
// Chromium keeps a page running when its tab goes to another, and Back shows it again as it was
// left. A page test's Back loads the page afresh, so this works the built site in Chromium itself.
const assert = require("node:assert/strict")
const { with_chromium } = require("./support/chromium.cjs")

const address = exercise => `?chart=3&exercise=${exercise}&level=crew`
const latitude = "[aria-label='Latitude minutes']", longitude = "[aria-label='Longitude minutes']"

// How many pencil marks there are, and then what's in each field.
const plot_on = tab => tab.run(() => [
  document.querySelectorAll(".mark").length,
  ...[...document.querySelectorAll(".answer input")].map(it => it.value),
])

async function go_to_kept_page(tab, steps) {
  assert(await tab.go(steps), "Chromium loaded the page afresh, so this tests nothing")
}

async function back_shows_later_work(tab) {
  await tab.visit(address("fix"))
  await tab.visit(address("heading"))
  await tab.click("[role=tab]", "Fix")
  await tab.click("button", "Rule a line")
  await tab.click("button", "Swing an arc")
  await tab.type(latitude, "20.5")
  await tab.type(longitude, "30.5")
  await go_to_kept_page(tab, -1)
  assert.deepEqual(await plot_on(tab), [2, "20.5", "30.5"])

  await tab.type(latitude, "2")
  await tab.reload()
  assert.deepEqual(await plot_on(tab), [2, "2", "30.5"])
  await tab.go(1)
  assert.deepEqual(await plot_on(tab), [2, "2", "30.5"])
}

async function another_exercise_has_later_work_after_back(tab) {
  await tab.visit(address("fix"))
  await tab.click("button", "Rule a line")
  await tab.click("[role=tab]", "Heading")
  await tab.visit(address("fix"))
  await tab.click("button", "Swing an arc")
  await tab.type(latitude, "20.5")
  await go_to_kept_page(tab, -1)
  await tab.click("[role=tab]", "Fix")
  assert.deepEqual(await plot_on(tab), [2, "20.5", ""])
}

const tests = [back_shows_later_work, another_exercise_has_later_work_after_back]

with_chromium([], async open_tab => {
  for (const test of tests) {
    await test(await open_tab()).catch(error => {
      console.error(`${test.name}: ${error.message}`)
      process.exitCode = 1
    })
  }
})
