#!/usr/bin/env node
// A page test can only drag with the left mouse button, so this tries the right one in Chromium.
const assert = require("node:assert/strict")
const { with_chromium } = require("./support/chromium.cjs")

// Returns how many pixels the waypoint has moved, to the east and to the south.
async function drag_waypoint_east(tab, button) {
  const from = await tab.middle_of(".waypoint")
  await tab.mouse("mousePressed", from.x, from.y, button)
  await tab.mouse("mouseMoved", from.x + 80, from.y, button)
  await tab.mouse("mouseReleased", from.x + 80, from.y, button)
  const to = await tab.middle_of(".waypoint")
  return [to.x - from.x, to.y - from.y].map(Math.round)
}

with_chromium(async open_tab => {
  const tab = await open_tab()
  await tab.visit("?chart=1&exercise=passage&level=crew")
  assert.deepEqual(await drag_waypoint_east(tab, "right"), [0, 0])
  assert.deepEqual(await drag_waypoint_east(tab, "left"), [80, 0])
})
