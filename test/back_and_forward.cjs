#!/usr/bin/env node
// Chromium keeps a page running when its tab goes to another, and Back shows it again as it was
// left. A page test's Back loads the page afresh, so this works the built site in Chromium itself.
const assert = require("node:assert/strict")
const { with_chromium } = require("./support/chromium.cjs")

const address = exercise => `?chart=3&exercise=${exercise}&level=crew`
const latitude = "[aria-label='Latitude minutes']", longitude = "[aria-label='Longitude minutes']"

// How many pencil marks there are, and then what's in each field.
const plot_on = tab => tab.run(() => [
  document.querySelectorAll(".mark").length,
  ...[...document.querySelectorAll(".answer input")].map(it => it.value),
])

async function go_to_kept_page(tab, steps) {
  assert(await tab.go(steps), "Chromium loaded the page afresh, so this tests nothing")
}

async function back_shows_later_work(tab) {
  await tab.visit(address("fix"))
  await tab.visit(address("heading"))
  await tab.click("[role=tab]", "Fix")
  await tab.click("button", "Rule a line")
  await tab.click("button", "Swing an arc")
  await tab.type(latitude, "20.5")
  await tab.type(longitude, "30.5")
  await go_to_kept_page(tab, -1)
  assert.deepEqual(await plot_on(tab), [2, "20.5", "30.5"])

  await tab.type(latitude, "2")
  await tab.reload()
  assert.deepEqual(await plot_on(tab), [2, "2", "30.5"])
  await tab.go(1)
  assert.deepEqual(await plot_on(tab), [2, "2", "30.5"])
}

async function another_exercise_has_later_work_after_back(tab) {
  await tab.visit(address("fix"))
  await tab.click("button", "Rule a line")
  await tab.click("[role=tab]", "Heading")
  await tab.visit(address("fix"))
  await tab.click("button", "Swing an arc")
  await tab.type(latitude, "20.5")
  await go_to_kept_page(tab, -1)
  await tab.click("[role=tab]", "Fix")
  assert.deepEqual(await plot_on(tab), [2, "20.5", ""])
}

const exercises = ["Heading", "Fix", "Passage"]
const open_exercise = tab => tab.run(() => document.querySelector("[aria-selected=true]")?.textContent)

// Works and wanders at random. However a problem is reached, it has to be as it was last left.
async function wander(tab, seed) {
  const any_of = choices => choices[(seed = seed * 48271 % 2147483647) % choices.length]
  const latest = new Map(), taken = []
  const edits = {
    async draw() {
      await tab.press_in("[aria-label='Turn the rules']", "ArrowRight")
      await tab.click("button", "Rule a line")
    },
    type: () => tab.type(`.answer .figures > :nth-child(${any_of([1, 2])}) input`, `${taken.length}`),
    async add_waypoint() {
      if (await open_exercise(tab) === "Passage") await tab.click("button", "Add a waypoint")
    },

    // A reload may have left nothing to undo. Otherwise Undo takes one mark or one waypoint.
    async undo() {
      const steps_in = ([marks, ...fields]) => marks + fields.length / 2
      const before = steps_in(await plot_on(tab))
      await tab.click("[aria-label=Undo]")
      assert([before, before - 1].includes(steps_in(await plot_on(tab))), `after ${taken}`)
    },
  }

  const moves = {
    link: () => tab.visit(address(any_of(exercises).toLowerCase())),
    exercise: () => tab.click("[role=tab]", any_of(exercises)),
    reload: () => tab.reload(),
    async link_from_another_site() {
      await tab.visit_another_site()
      await moves.link()
    },
    async history() {
      do await tab.go(any_of((await tab.moves_in_history()).filter(it => Math.abs(it) <= 3)))
      while (!await open_exercise(tab))
    },
  }

  await tab.visit(address("fix"))
  await tab.visit(address("passage"))
  for (let turn = 0; turn < 40; turn++) {
    taken.push(any_of(Object.keys(edits)))
    await edits[taken.at(-1)]()
    latest.set(await open_exercise(tab), await plot_on(tab))

    taken.push(any_of([...Object.keys(moves), "exercise", "history", "history"]))
    await moves[taken.at(-1)]()
    const [shown, left] = [await plot_on(tab), latest.get(await open_exercise(tab))]
    if (left) assert.deepEqual(shown, left, `[${shown}] should be [${left}], after ${taken}`)
  }
}

const tests = {
  back_shows_later_work,
  another_exercise_has_later_work_after_back,
  first_wander: tab => wander(tab, 1),
  second_wander: tab => wander(tab, 2),
  third_wander: tab => wander(tab, 3),
}

with_chromium([], async open_tab => {
  for (const [name, test] of Object.entries(tests)) {
    await test(await open_tab()).catch(error => {
      console.error(`${name}: ${error.message}`)
      process.exitCode = 1
    })
  }
})
