// Each exercise on chart 1 is worked here as a learner would, with the sums done by hand.
import test_tabs { BrowserTab, css, open_tab, role }
import ../helpers {
  aim_rules, at, carry_dividers, drag, open_dividers, open_problem, position_of, sail_passage,
  sail_pin, slide_rules, steer, type_pin, verdict,
}
import ../rules/vector { Vector, polar }

with test_tabs

fn place(tab: BrowserTab, name: Str) -> Vector { position_of(tab, css(".place", text: name)) }
fn facts(tab: BrowserTab) -> List<Text> { tab.texts(css(".facts dd")) }
fn mistakes(tab: BrowserTab) -> List<Text> { tab.texts(css(".mistake h4")) }

test "the problem that README.md works through goes just as it says" {
  tab = open_problem(1, :heading, :crew)
  expect facts(tab) == ["5.0 kn", "slack", "12°W"]
  (start, buoy) = (position_of(tab, css(".start")), place(tab, "Bosun buoy"))
  slide_rules(tab, start)
  aim_rules(tab, buoy)
  expect tab.texts(css(".bearing-readout")) == ["112°", "292°"]
  carry_dividers(tab, start)
  open_dividers(tab, buoy)
  expect tab.texts(css(".span-readout")) == ["6.36 M"]

  debrief = css(".verdict :is(h3, p), .diagnosis :is(h3, h4, p, small)")
  steer(tab, "100", "76")
  expect tab.texts(debrief) == [
    "Aground on Kettle Rocks",
    "The boat strikes after 68 minutes.",
    "Most likely slip",
    "Variation applied backward",
    "From chart to compass, 12°W is added. Error west, compass best; error east, compass least.",
    "This slip alone gives 100°C for 76 min.",
  ]

  tab.click("Back to my plot")
  steer(tab, "124", "76")
  expect tab.texts(debrief) == ["Passed", "After 76 minutes, the boat is 0.03 M from Bosun buoy."]
  expect tab.texts(css("[role=tab]:has(.tick)")) == ["Heading"]
}

test "three position lines, and a pin where they cross, pass a fix" {
  tab = open_tab("/?exercise=fix")
  expect facts(tab) == ["192°M", "243°M", "319°M", "12°W"]
  for (name, away) in [
    ("Trevean Tower", 0.0), ("Pendarra Mast", 51.0), ("Invergarth Church", 127.0),
  ] {
    slide_rules(tab, place(tab, name))
    aim_rules(tab, place(tab, name) + polar(away, 3500.0))
    tab.click("Rule a line")
  }

  drag(tab, position_of(tab, css(".pin")) + at(0, -350), at(4950, 1600 - 350))
  expect tab.value("Latitude minutes").starts_with("22.4")
  tab.click("Sail it")
  expect verdict(tab) == ["Passed"] and mistakes(tab) == []
}

test "a tidal triangle that's drawn with the instruments gives a course that passes" {
  tab = open_tab("/?exercise=steer")
  expect facts(tab) == ["4.0 kn", "sets 134°T at 1.7 kn", "12°W"]
  start = position_of(tab, css(".start"))
  slide_rules(tab, start)
  aim_rules(tab, place(tab, "Selkie buoy"))
  tab.click("Rule a line")

  tide_end = start + polar(134.0, 1700.0)
  aim_rules(tab, tide_end)
  tab.click("Rule a line")
  carry_dividers(tab, start)
  open_dividers(tab, tide_end)
  tab.click("Swing an arc")

  carry_dividers(tab, tide_end)
  open_dividers(tab, tide_end + polar(180.0, 4000.0))
  tab.click("Swing an arc")
  slide_rules(tab, tide_end)
  aim_rules(tab, start + at(5000, 60))
  expect tab.texts(css(".bearing-readout")) == ["073°", "253°"]

  steer(tab, "085", "40")
  expect verdict(tab) == ["Passed"]
  expect tab.texts(css(".checks li")) == ["085°C exactly right", "40 min exactly right"]
  tab.click("Next exercise")
  expect tab.is_visible("Passage plan") and verdict(tab) == []
}

test "variation applied backward is named, and the answer can be mended" {
  tab = open_tab("/")
  steer(tab, "100", "76")
  expect mistakes(tab) == ["Variation applied backward"]
  expect tab.is_visible("This slip alone gives 100°C for 76 min.")
  expect tab.count(role(:img, "Wrong")) == 1 and tab.count(role(:img, "Right")) == 1
  tab.click("Back to my plot")
  expect tab.value("Heading by compass") == "100"
  steer(tab, "124", "76")
  expect verdict(tab) == ["Passed"] and tab.count(css(".diagnosis")) == 0
}

test "an answer that no slip explains isn't given a name" {
  tab = open_tab("/")
  steer(tab, "270", "76")
  expect verdict(tab) == ["Aground on the shore"] and mistakes(tab) == []
  expect tab.has_text(css(".diagnosis"), "No single classic slip gives your answer.")
}

test "a typed estimate moves the pin, and a reversed tide is named" {
  tab = open_tab("/?exercise=estimate")
  expect facts(tab) == ["047°C for 30 min", "2.50 M", "sets 324°T at 1.6 kn", "12°W"]
  type_pin(tab, "20.6", "30.72")
  expect position_of(tab, css(".pin")) == at(5800, 3400)
  tab.press("enter")
  expect mistakes(tab) == ["Tidal stream reversed"]
}

fn sail_safe_passage(tab: BrowserTab) {
  drag(tab, position_of(tab, css(".waypoint")), at(4400, 3126))
  sail_passage(tab, [("039", "29"), ("112", "41")])
}

test "a passage passes by way of a waypoint that's dragged clear" {
  tab = open_tab("/?exercise=passage")
  sail_safe_passage(tab)
  expect verdict(tab) == ["Passed"] and tab.count(role(:img, "Right")) == 4
}

// The track is 053°T for 5.05 miles. The tide takes 15° to stem, and leaves 5.39 knots.
test "faultless figures don't pass if the route crosses rocks" {
  tab = open_tab("/?exercise=passage")
  tab.click("Remove waypoint 1")
  tab.type("Heading by compass, leg 1", "080")
  tab.type("Time in minutes, leg 1", "56")
  tab.click("Sail it")
  expect verdict(tab) == ["Aground on Tinker Rocks"] and tab.count(role(:img, "Right")) == 2
}

test "a passage has up to four legs, each of which needs its figures" {
  tab = open_tab("/?exercise=passage")
  for _ in 0..2 { tab.click("Add a waypoint") }
  expect tab.is_disabled("Add a waypoint") and tab.count(css(".waypoint")) == 3
  tab.type("Heading by compass, leg 1", "080")
  tab.type("Time in minutes, leg 1", "14")
  tab.click("Sail it")
  expect tab.has_text(role(:alert), "Leg 2 needs a heading")
}

test "360 isn't a heading, and the complaint goes once it's mended" {
  tab = open_tab("/")
  steer(tab, "360", "76")
  expect tab.has_text(css(".answer .alert"), "North is 000.") and verdict(tab) == []
  tab.type("Heading by compass", "000")
  expect tab.count(css(".answer .alert")) == 0
}

test "a position that's off the chart is refused, and isn't logged" {
  tab = open_problem(1, :fix, :mate)
  sail_pin(tab, "25", "30")
  expect tab.texts(css(".answer .alert")) == ["That position is off the chart."]
  expect verdict(tab) == []
  tab.click("Logbook")
  expect tab.has_text(role(:dialog), "Nothing is logged yet.")
}

test "a half-written answer outlasts a look at another exercise, and its letters draw nothing" {
  tab = open_tab("/")
  tab.type("Heading by compass", "la")
  tab.click("Steer")
  expect tab.value("Heading by compass") == ""
  tab.click(role(:tab, "Heading"))
  expect tab.value("Heading by compass") == "la" and tab.count(css(".mark")) == 0
}

test "Next exercise leads through a whole chart, whose five ticks fit a phone" {
  tab = open_tab("/")
  tab.set_reduced_motion(true)
  steer(tab, "124", "76")
  for (latitude, longitude) in [("22.5", "32.2"), ("21.9", "32.2")] {
    tab.click("Next exercise")
    sail_pin(tab, latitude, longitude)
  }

  tab.click("Next exercise")
  steer(tab, "085", "40")
  tab.click("Next exercise")
  sail_safe_passage(tab)
  tab.resize(375, 700)
  expect tab.count(css(".tick")) == 5 and not tab.overflows_horizontally(css("[role=tablist]"))
  tab.click("Next exercise")
  expect tab.is_visible("PRACTICE CHART 2") and tab.count(css(".tick")) == 0
}
