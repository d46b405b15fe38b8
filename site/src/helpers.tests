// Steps that the page tests share.
import json
import test_tabs { BrowserTab, css, open_blank_tab, open_tab }
import ./chart/chart { ChartNumber }
import ./chart/sheet
import ./desk/work { Work }
import ./rules/syllabus { Assignment, Exercise, Level }
import ./rules/vector { Vector, polar }

pub fn address_of(chart: ChartNumber, exercise: Exercise, level: Level) -> Text {
  "/?chart={chart}&exercise={exercise.name}&level={level.name}"
}

// The frame rate is low so that waiting for the end of a replay is quick.
pub fn open_problem(chart: ChartNumber, exercise: Exercise, level: Level) -> BrowserTab {
  tab = open_tab(address_of(chart, exercise, level))
  tab.set_frame_rate(1)
  tab
}

pub fn at(x: Int, y: Int) -> Vector { Vector { x: F64(x), y: F64(y) } }

// The numbers in one of an element's attributes, such as a path or a transform.
pub fn numbers(tab: BrowserTab, target: Str, name: Str) -> List<F64> {
  text = tab.attribute(target, name) else panic("there's no such attribute")
  var spaced = ""
  for char in text.chars {
    spaced.push_char(if char is '0'..='9' | '.' | '-' { char } else { ' ' })
  }

  spaced.split(' ').list().filter_map(word => word.to_float())
}

pub fn position_of(tab: BrowserTab, target: Str) -> Vector {
  found = numbers(tab, target, "transform")
  Vector { x: found[0], y: found[1] }
}

// The buoy that's ringed as the one to reach.
pub fn goal_on(tab: BrowserTab) -> Vector {
  Vector { x: numbers(tab, css(".goal"), "cx")[0], y: numbers(tab, css(".goal"), "cy")[0] }
}

pub fn point_at(tab: BrowserTab, position: Vector) {
  tab.point_at(css("svg.chart"), position.x, position.y)
}

pub fn drag(tab: BrowserTab, from: Vector, to: Vector) {
  point_at(tab, from)
  tab.pointer_down()
  point_at(tab, to)
  tab.pointer_up()
}

// A point that's this far along an instrument from its origin, and this far to starboard.
pub fn part_of(tab: BrowserTab, selector: Str, along: F64, across: F64 = 0.0) -> Vector {
  degrees = numbers(tab, css(selector), "transform")[2]
  position_of(tab, css(selector)) + polar(degrees, along) + polar(degrees + 90.0, across)
}

// A hand is never exact, so these steps rely on things settling into place.
const tremor = Vector { x: 45.0, y: -30.0 }

pub fn slide_rules(tab: BrowserTab, to: Vector) {
  held = part_of(tab, ".rules", -700.0, across: 130.0)
  drag(tab, held, held + to + tremor - position_of(tab, css(".rules")))
}

pub fn aim_rules(tab: BrowserTab, toward: Vector) {
  drag(tab, part_of(tab, ".rules", 1750.0), toward)
}

pub fn carry_dividers(tab: BrowserTab, to: Vector) {
  drag(tab, position_of(tab, css(".dividers")), to + tremor)
}

pub fn open_dividers(tab: BrowserTab, to: Vector) {
  drag(tab, part_of(tab, ".dividers", -position_of(tab, css(".lead")).y), to)
}

pub fn turn_to_chart(tab: BrowserTab, number: Int) {
  tab.type("Chart", "{number}")
  tab.press("enter")
}

pub fn steer(tab: BrowserTab, heading: Str, minutes: Str) {
  tab.type("Heading by compass", heading)
  tab.type("Time in minutes", minutes)
  tab.click("Sail it")
}

// These are the minutes, since every chart has the same degrees.
pub fn type_pin(tab: BrowserTab, latitude: Str, longitude: Str) {
  tab.type("Latitude minutes", latitude)
  tab.type("Longitude minutes", longitude)
}

pub fn sail_pin(tab: BrowserTab, latitude: Str, longitude: Str) {
  type_pin(tab, latitude, longitude)
  tab.click("Sail it")
}

// Each leg has a heading and a time.
pub fn type_legs(tab: BrowserTab, legs: [(Str, Str)]) {
  for index, (heading, minutes) in legs {
    tab.type("Heading by compass, leg {index + 1}", heading)
    tab.type("Time in minutes, leg {index + 1}", minutes)
  }
}

pub fn sail_passage(tab: BrowserTab, legs: [(Str, Str)]) {
  type_legs(tab, legs)
  tab.click("Sail it")
}

// Opens a passage with one waypoint, which is plotted more exactly than a drag could put it.
pub fn open_passage_by(
  chart: ChartNumber,
  level: Level,
  latitude: F64,
  longitude: F64,
) -> BrowserTab {
  var plotted = Work(Assignment { chart, exercise: :passage, level })
  plotted.written.legs[0].to = sheet.point_at(latitude, longitude) else panic("it's off the chart")
  tab = open_blank_tab()
  tab.store(:session, "plot/{chart}/passage/{level.name}", json.encode(plotted.plot()))
  tab.visit(address_of(chart, :passage, level))
  tab
}

pub fn verdict(tab: BrowserTab) -> List<Text> { tab.texts(css(".verdict h3")) }
pub fn ticked(tab: BrowserTab) -> List<Text> { tab.texts(css(".checks li:has(.right) strong")) }

// The diagnosis from top to bottom, without its lessons. A slip that's closed has only its title.
pub fn diagnosis(tab: BrowserTab) -> List<Text> { tab.texts(css(".diagnosis :is(h3, h4, small)")) }

pub fn gives(figures: Str) -> Text { "This slip alone gives {figures}." }

// The logbook has to be open.
pub fn logbook_rows(tab: BrowserTab) -> List<Text> { tab.texts(css("dialog tbody tr:has(button)")) }

// A logbook entry for a passed fix, as the browser keeps it.
pub fn stored_entry(chart: Int) -> Text {
  """
    \{"sailed_at":"2026-01-01T00:00:00Z","assignment":\{"chart":{chart},"exercise":"fix","level":"crew"},
    "has_passed":true,"headline":"Passed","slips":[]}
    """
}
