#!/usr/bin/env node
// Chromium keeps a page running when its tab goes to another, and Back shows it again as it was
// left. A page test's Back loads the page afresh, so this works the built site in Chromium itself.
const assert = require("node:assert/strict")
const { with_chromium } = require("./support/chromium.cjs")

const address = exercise => `?chart=3&exercise=${exercise}&level=crew`
const latitude = "[aria-label='Latitude minutes']", longitude = "[aria-label='Longitude minutes']"

// How many pencil marks there are, and then what's in each field.
const plot_on = tab => tab.run(() => [
  document.querySelectorAll(".mark").length,
  ...[...document.querySelectorAll(".answer input")].map(it => it.value),
])

// A message has Chromium drop its kept pages. Without any, it's like a browser that won't.
async function never_drop_pages(tab) {
  await tab.run_before_each_page(() => { BroadcastChannel.prototype.postMessage = () => {} })
  tab.keeps_every_page = true
}

async function back(tab) {
  const was_kept = await tab.go(-1)
  assert(was_kept || !tab.keeps_every_page, "the page was loaded afresh, so this tests nothing")
}

async function back_shows_later_work(tab) {
  await tab.visit(address("fix"))
  await tab.visit(address("heading"))
  await tab.click("[role=tab]", "Fix")
  await tab.click("button", "Rule a line")
  await tab.click("button", "Swing an arc")
  await tab.type(latitude, "20.5")
  await tab.type(longitude, "30.5")
  await back(tab)
  assert.deepEqual(await plot_on(tab), [2, "20.5", "30.5"])

  await tab.type(latitude, "2")
  await tab.reload()
  assert.deepEqual(await plot_on(tab), [2, "2", "30.5"])
  await tab.go(1)
  assert.deepEqual(await plot_on(tab), [2, "2", "30.5"])
}

async function another_exercise_has_later_work_after_back(tab) {
  await tab.visit(address("fix"))
  await tab.click("button", "Rule a line")
  await tab.click("[role=tab]", "Heading")
  await tab.visit(address("fix"))
  await tab.click("button", "Swing an arc")
  await tab.type(latitude, "20.5")
  await back(tab)
  await tab.click("[role=tab]", "Fix")
  assert.deepEqual(await plot_on(tab), [2, "20.5", ""])
}

async function back_leaves_no_older_debrief_or_undo(tab) {
  await tab.visit(address("fix"))
  await tab.click("button", "Rule a line")
  await tab.type(latitude, "20")
  await tab.type(longitude, "30")
  await tab.click("#sail")
  await tab.visit(address("heading"))
  await tab.click("[role=tab]", "Fix")
  await tab.click("button", "Swing an arc")
  await tab.type(latitude, "21")
  await back(tab)
  await tab.click("[aria-label=Undo]")
  assert.deepEqual(await plot_on(tab), [2, "21", "30"])
}

async function back_leaves_no_older_drag(tab) {
  await tab.visit(address("fix"))
  const { x, y } = await tab.middle_of(".pin path")
  await tab.mouse("mousePressed", x, y, "left")
  await tab.mouse("mouseMoved", x, y + 50, "left")
  assert.notDeepEqual(await plot_on(tab), [0, "", ""])
  await tab.visit(address("heading"))
  await tab.mouse("mouseReleased", x, y + 50, "left")
  await tab.click("[role=tab]", "Fix")
  await tab.type(latitude, "20.5")
  await tab.type(longitude, "30.5")
  await back(tab)
  await tab.mouse("mouseMoved", x, y + 80, "none")
  await tab.press_in(latitude, "Escape")
  assert.deepEqual(await plot_on(tab), [0, "20.5", "30.5"])
}

async function back_keeps_work_that_there_was_no_room_to_store(tab) {
  await tab.visit(address("fix"))
  await tab.type(latitude, "2")
  await tab.run(() => {
    for (let size = 1 << 23; size >= 1; size >>= 1) {
      try { sessionStorage.filler = (sessionStorage.filler ?? "") + "x".repeat(size) } catch {}
    }
  })

  await tab.type(latitude, "20.5")
  await tab.visit(address("heading"))
  await tab.click("[role=tab]", "Fix")
  assert.deepEqual(await plot_on(tab), [0, "2", ""])
  await back(tab)
  assert.deepEqual(await plot_on(tab), [0, "20.5", ""])
}

// Chromium then has the two pages in different processes.
async function back_past_another_site_shows_later_work(tab) {
  if (tab.keeps_every_page) return
  await tab.visit(address("fix"))
  await tab.type(latitude, "20")
  await tab.visit_another_site()
  await tab.visit(address("fix"))
  await tab.type(latitude, "21")
  await tab.go(-2)
  assert.deepEqual(await plot_on(tab), [0, "21", ""])
  await tab.type(longitude, "30")
  await tab.go(2)
  assert.deepEqual(await plot_on(tab), [0, "21", "30"])
}

const exercises = ["Heading", "Fix", "Passage"]
const open_exercise = tab => tab.run(() => document.querySelector("[aria-selected=true]")?.textContent)

// Works and wanders at random. However a problem is reached, it has to be as it was last left. Set
// SEED to wander another way.
async function wandering_loses_nothing(tab) {
  let seed = Number(process.env.SEED ?? 3)
  const any_of = choices => choices[(seed = seed * 48271 % 2147483647) % choices.length]
  const latest = new Map(), taken = []
  const edits = {
    async draw() {
      await tab.press_in("[aria-label='Turn the rules']", "ArrowRight")
      await tab.click("button", "Rule a line")
    },
    type: () => tab.type(`.answer .figures > :nth-child(${any_of([1, 2])}) input`, `${taken.length}`),
    async add_waypoint() {
      if (await open_exercise(tab) === "Passage") await tab.click("button", "Add a waypoint")
    },

    // A reload may have left nothing to undo. Otherwise Undo takes one mark or one waypoint.
    async undo() {
      const steps_in = ([marks, ...fields]) => marks + fields.length / 2
      const before = steps_in(await plot_on(tab))
      await tab.click("[aria-label=Undo]")
      assert([before, before - 1].includes(steps_in(await plot_on(tab))), `after ${taken}`)
    },
  }

  const moves = {
    link: () => tab.visit(address(any_of(exercises).toLowerCase())),
    exercise: () => tab.click("[role=tab]", any_of(exercises)),
    reload: () => tab.reload(),
    async link_from_another_site() {
      if (!tab.keeps_every_page) await tab.visit_another_site()
      await moves.link()
    },
    async history() {
      do await tab.go(any_of((await tab.moves_in_history()).filter(it => Math.abs(it) <= 3)))
      while (!await open_exercise(tab))
    },
  }

  await tab.visit(address("fix"))
  await tab.visit(address("passage"))
  for (let turn = 0; turn < 30; turn++) {
    taken.push(any_of(Object.keys(edits)))
    await edits[taken.at(-1)]()
    latest.set(await open_exercise(tab), await plot_on(tab))

    taken.push(any_of([...Object.keys(moves), "exercise", "history", "history"]))
    await moves[taken.at(-1)]()
    const [shown, left] = [await plot_on(tab), latest.get(await open_exercise(tab))]
    if (left) assert.deepEqual(shown, left, `[${shown}] should be [${left}], after ${taken}`)
  }
}

const tests = [
  back_shows_later_work,
  another_exercise_has_later_work_after_back,
  back_leaves_no_older_debrief_or_undo,
  back_leaves_no_older_drag,
  back_keeps_work_that_there_was_no_room_to_store,
  back_past_another_site_shows_later_work,
  wandering_loses_nothing,
]

with_chromium(async open_tab => {
  for (const drops_pages of [true, false]) {
    for (const test of tests) {
      const tab = await open_tab()
      if (!drops_pages) await never_drop_pages(tab)
      await test(tab).catch(error => {
        console.error(`${test.name}${drops_pages ? "" : ", with every page kept"}: ${error.message}`)
        process.exitCode = 1
      })
    }
  }
})
