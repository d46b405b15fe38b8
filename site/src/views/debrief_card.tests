// A passage is judged on the route that was plotted, as well as on the track that was sailed. Then
// come cautions, and the order of the slips that fit a wrong answer.
import test_tabs { BrowserTab, css, role, wait }
import ../helpers {
  at, drag, goal_on, logbook_rows, numbers, open_passage_by, open_problem, position_of,
  sail_passage, sail_pin, steer, turn_to_chart, verdict,
}

with test_tabs

fn sail_to_end(tab: BrowserTab, legs: [(Str, Str)]) {
  sail_passage(tab, legs)
  wait(7s)
}

fn ticked(tab: BrowserTab) -> List<Text> { tab.texts(css(".checks li:has(.right) strong")) }

test "a route through rocks fails, though its figures are good and the boat just misses them" {
  tab = open_problem(1, :passage, :mate)
  tab.click("Remove waypoint 1")
  sail_to_end(tab, [("341", "68")])
  expect verdict(tab) == ["Route crosses Tinker Rocks"] and tab.has_text(css(".verdict p"), "Leg 1")
  expect ticked(tab) == ["341°C", "68 min"] and tab.count(css(".diagnosis")) == 0
  expect tab.texts(css(".clock")) == ["68 min"] and tab.count(css(".strike, .passed")) == 0
  expect not tab.has_text(css(".verdict"), "strikes")

  tab.reload()
  expect tab.count(css(".tick")) == 0
  tab.click("Logbook")
  expect tab.texts(css(".stats dd")) == ["1", "0", "0"]
  expect logbook_rows(tab) == ["1 Chart 1 Passage, mate Route crosses Tinker Rocks"]
}

// The route runs from (6303, 8319) to (5400, 3200), and meets the danger line on its way from
// (5687, 4696) to (5630, 4670).
test "the chart marks where the route first touches the hazard, and the boat sails past it" {
  tab = open_problem(1, :passage, :mate)
  tab.click("Remove waypoint 1")
  sail_passage(tab, [("341", "68")])
  expect position_of(tab, css(".crossing")) == at(5662, 4685)
  wait(7s)
  expect position_of(tab, css(".crossing")) == at(5662, 4685)
  expect position_of(tab, css(".boat")).distance_to(at(5400, 3200)) < 300.0
  tab.click("Back to my plot")
  expect tab.count(css(".crossing")) == 0
}

test "a boat that strikes on an unsafe route is aground" {
  tab = open_problem(1, :passage, :mate)
  tab.click("Remove waypoint 1")
  sail_to_end(tab, [("343", "68")])
  expect verdict(tab) == ["Aground on Tinker Rocks"] and tab.count(css(".strike")) == 1
  expect tab.has_text(css(".verdict"), "The boat strikes after 49 minutes.")
  expect tab.count(css(".crossing")) == 0
}

test "an unsafe route still has its figures checked, and its slip named" {
  tab = open_problem(1, :passage, :mate)
  tab.click("Remove waypoint 1")
  sail_to_end(tab, [("331", "68")])
  expect verdict(tab) == ["Route crosses Tinker Rocks"]
  expect ticked(tab) == ["68 min"] and tab.count(role(:img, "Wrong")) == 1
  expect tab.texts(css(".mistake h4")) == ["Variation left out"]
}

test "the debrief says which leg is unsafe" {
  tab = open_problem(3, :passage, :crew)
  sail_to_end(tab, [("358", "38"), ("356", "38")])
  expect verdict(tab) == ["Route crosses Tinker Rocks"] and tab.has_text(css(".verdict p"), "Leg 2")
  expect ticked(tab).size == 4
}

test "the first hazard along the route is named, though the boat stops short of it" {
  tab = open_problem(5, :passage, :skipper)
  sail_to_end(tab, [("116", "1"), ("116", "1")])
  expect verdict(tab) == ["Route crosses Selkie Wreck"] and tab.has_text(css(".verdict p"), "Leg 1")
}

test "a route over land crosses the shore" {
  tab = open_problem(9, :passage, :crew)
  tab.click("Remove waypoint 1")
  sail_to_end(tab, [("128", "1")])
  expect verdict(tab) == ["Route crosses the shore"]
}

test "a clear route doesn't save a boat that's steered onto rocks" {
  tab = open_problem(1, :passage, :crew)
  drag(tab, position_of(tab, css(".waypoint")), at(4400, 3130))
  sail_passage(tab, [("080", "29"), ("080", "41")])
  expect verdict(tab) == ["Aground on Tinker Rocks"]
  expect tab.texts(css(".verdict p")) == ["The boat strikes after 27 minutes."]
}

test "work that's left for another chart is judged on its own chart, by the route that's drawn" {
  tab = open_problem(1, :passage, :crew)
  drag(tab, position_of(tab, css(".waypoint")), at(4400, 3130))
  (start, waypoint) = (position_of(tab, css(".start")), position_of(tab, css(".waypoint")))
  plotted = [start, waypoint, goal_on(tab)].flat_map(it => [it.x, it.y])
  expect numbers(tab, css(".route"), "d") == plotted

  turn_to_chart(tab, 3)
  sail_passage(tab, [("358", "38"), ("356", "38")])
  expect verdict(tab) == ["Route crosses Tinker Rocks"]

  turn_to_chart(tab, 1)
  sail_passage(tab, [("039", "29"), ("112", "41")])
  expect verdict(tab) == ["Passed"] and tab.is_visible("PRACTICE CHART 1")
  expect numbers(tab, css(".route"), "d") == plotted
    and position_of(tab, css(".waypoint")) == waypoint
  expect tab.count(css(".tick")) == 1 and tab.count(css(".passed")) == 2

  turn_to_chart(tab, 3)
  expect verdict(tab) == ["Route crosses Tinker Rocks"] and tab.is_visible("PRACTICE CHART 3")
  expect tab.count(css(".tick, .passed")) == 0
}

fn cautions(tab: BrowserTab) -> List<Text> { tab.texts(css(".caution h4")) }

// The right figures are 253 for 29, and then 293 for 14.
fn sail_chart_102(first_minutes: Str, second_minutes: Str) -> BrowserTab {
  tab = open_passage_by(102, :mate, 18.40, 27.28)
  sail_passage(tab, [("253", first_minutes), ("293", second_minutes)])
  tab
}

test "legs that are timed by boat speed pass with a caution, and are logged as a plain pass" {
  tab = sail_chart_102("31", each("16", "15"))
  expect verdict(tab) == ["Passed"] and ticked(tab).size == 4
  expect cautions(tab) == ["Time taken from speed through the water"]
  expect tab.texts(css(".cautions h3")) == ["Your answer passed, but is nearer to this slip"]
  expect tab.texts(css(".caution p, .caution small")) == [
    "The tide changes your speed too. Time the leg by speed over the ground.",
    "This slip alone gives 253°C for 31 min, then 293°C for 16 min.",
  ]
  expect tab.count(css(".diagnosis, .mistake")) == 0 and tab.count(role(:img, "Wrong")) == 0
  expect tab.texts(css("[role=tab]:has(.tick)")) == ["Passage"]
  tab.click("Logbook")
  expect logbook_rows(tab) == ["1 Chart 102 Passage, mate Passed"]
}

test "figures that are right, or as near to right as to a slip, get no caution" {
  (first, second) = each(("30", "15"), ("29", "14"))
  tab = sail_chart_102(first, second)
  expect verdict(tab) == ["Passed"] and tab.count(css(".cautions")) == 0
}

test "a slip that's out of tolerance is named and logged, and isn't a caution" {
  tab = sail_chart_102("32", "16")
  expect verdict(tab) == ["Not close enough"] and tab.count(css(".cautions")) == 0
  expect tab.texts(css(".mistake h4")) == ["Time taken from speed through the water"]
  tab.click("Logbook")
  expect logbook_rows(tab)
    == ["1 Chart 102 Passage, mate Not close enough Time taken from speed through the water"]
}

// The right figures are 192 for 65, and then 270 for 67.
test "a tide that's joined to the destination passes with a caution" {
  tab = open_passage_by(9, :mate, 16.30, 30.64)
  sail_passage(tab, [("192", "64"), ("272", "68")])
  expect verdict(tab) == ["Passed"] and cautions(tab) == ["Tide vector joined to the destination"]
}

test "an estimate by the spring rate passes with a caution, and is logged as a plain pass" {
  tab = open_problem(8864, :estimate, :navigator)
  sail_pin(tab, "18.82", "30.88")
  expect verdict(tab) == ["Passed"] and cautions(tab) == ["Spring rate used"]
  expect tab.has_text(css(".caution p"), "The spring rate is only for a day with the mean spring")
  expect tab.texts(css(".caution small")) == [gives("51°18.82′N 19°30.88′W")]
  tab.click("Logbook")
  expect logbook_rows(tab) == ["1 Chart 8864 Estimate, navigator Passed"]
}

// It's 0.07 miles from the right position, and 0.13 from the spring rate's.
test "a pin that's nearer to the right position than to a slip's gets no caution" {
  tab = open_problem(8864, :estimate, :navigator)
  sail_pin(tab, "18.88", "30.70")
  expect verdict(tab) == ["Passed"] and tab.count(css(".cautions")) == 0
}

test "a pin that's out of tolerance has its slip named, and gets no caution" {
  tab = open_problem(8864, :estimate, :navigator)
  sail_pin(tab, "18.80", "30.94")
  expect verdict(tab) == ["Not close enough"] and tab.count(css(".cautions")) == 0
  expect diagnosis(tab)[..2] == ["Most likely slip", "Spring rate used"]
}

// The last two are each 0.16 miles away.
test "cautions are listed nearest first, and those that tie keep their order" {
  tab = open_problem(7805, :estimate, :navigator)
  sail_pin(tab, "19.10", "35.71")
  expect verdict(tab) == ["Passed"] and tab.has_text(css(".checks"), "0.20 M from")
  expect cautions(tab) == ["Spring rate used", "Deviation left out", "Leeway left out"]
}

// The right figures are 171 for 48.
test "a course to steer that's nearer to the neap rate's passes with a caution" {
  tab = open_problem(1, :steer, :navigator)
  steer(tab, "169", "50")
  expect verdict(tab) == ["Passed"] and cautions(tab) == ["Neap rate used"]
  expect tab.texts(css(".caution small")) == [gives("167°C for 50 min")]
}

test "a course that's right, or as near to right as to a slip, gets no caution" {
  (heading, minutes) = each(("169", "49"), ("171", "48"))
  tab = open_problem(1, :steer, :navigator)
  steer(tab, heading, minutes)
  expect verdict(tab) == ["Passed"] and tab.count(css(".cautions")) == 0
}

// The diagnosis from top to bottom, without its lessons. A slip that's closed has only its title.
fn diagnosis(tab: BrowserTab) -> List<Text> { tab.texts(css(".diagnosis :is(h3, h4, small)")) }
fn lessons(tab: BrowserTab) -> List<Text> { tab.texts(css(".mistake p")) }
fn gives(figures: Str) -> Text { "This slip alone gives {figures}." }
fn closed_slip(title: Str) -> Text { css(".mistake summary", text: title) }

const leeway_lesson =
  "The boat slides away from the wind, so her water track is downwind of her heading."

const spring_lesson = "The spring rate is only for a day with the mean spring range. On a smaller range, the stream is weaker. Today's 3.1 m gives 1.6 kn."

test "the slip that gives my very figures leads, and the rest are closed until they're opened" {
  tab = open_problem(1, :steer, :navigator)
  steer(tab, "176", "48")
  expect diagnosis(tab) == [
    "Most likely slip",
    "Leeway left out",
    gives("176°C for 48 min"),
    "Less likely",
    "Deviation left out",
    "Tide vector joined to the destination",
    "Spring rate used",
    "Tidal hour one too early",
  ]
  expect lessons(tab) == [leeway_lesson]

  tab.click(closed_slip("Spring rate used"))
  expect lessons(tab) == [leeway_lesson, spring_lesson]
  expect diagnosis(tab)[6..]
    == ["Spring rate used", gives("176°C for 46 min"), "Tidal hour one too early"]

  for title in [
    "Deviation left out",
    "Tide vector joined to the destination",
    "Tidal hour one too early",
  ] {
    tab.click(closed_slip(title))
  }

  expect tab.texts(css("details.mistake small")) == [
    gives("177°C for 48 min"),
    gives("176°C for 46 min"),
    gives("176°C for 46 min"),
    gives("175°C for 50 min"),
  ]
}

test "a less likely slip opens and closes by keyboard, and is closed again in the next debrief" {
  tab = open_problem(1, :steer, :navigator)
  steer(tab, "176", "48")
  key = each("enter", "space")
  for _ in 0..3 { tab.press("tab") }
  expect tab.is_focused(closed_slip("Spring rate used"))
  for is_open in [true, false, true] {
    tab.press(key)
    expect tab.is_visible(spring_lesson) == is_open
  }

  tab.click("Back to my plot")
  tab.click("Sail it")
  expect lessons(tab) == [leeway_lesson]
}

test "the logbook has every slip that fits, in the order that they're tried" {
  tab = open_problem(1, :steer, :navigator)
  steer(tab, "175", "50")
  expect diagnosis(tab) == [
    "Most likely slip",
    "Tidal hour one too early",
    gives("175°C for 50 min"),
    "Less likely",
    "Leeway left out",
    "Deviation left out",
  ]
  tab.click("Logbook")
  expect logbook_rows(tab) == [
    "1 Chart 1 Steer, navigator Not close enough Deviation left out, or Leeway left out, or Tidal hour one too early",
  ]
}

test "slips that tie for nearest all lead, with their lessons" {
  tab = open_problem(1, :steer, :navigator)
  steer(tab, "176", "45")
  expect diagnosis(tab) == [
    "Equally likely slips",
    "Tide vector joined to the destination",
    gives("176°C for 46 min"),
    "Spring rate used",
    gives("176°C for 46 min"),
  ]
  expect lessons(tab) == [
    "Swing one hour of boat speed from the tide's end, and use the point where it cuts the track.",
    spring_lesson,
  ]
}

test "the likeliest slip is measured the short way round, through north" {
  tab = open_problem(6, :steer, :mate)
  steer(tab, "359", "74")
  expect diagnosis(tab) == [
    "Equally likely slips",
    "Variation left out",
    gives("000°C for 74 min"),
    "Deviation applied backward",
    gives("358°C for 74 min"),
  ]

  tab.click("Back to my plot")
  steer(tab, "358", "74")
  expect diagnosis(tab) == [
    "Most likely slip",
    "Deviation applied backward",
    gives("358°C for 74 min"),
    "Less likely",
    "Variation left out",
  ]
}

test "the slips that fit a position are in order of their distance from the pin" {
  tab = open_problem(2, :estimate, :navigator)
  sail_pin(tab, "18.78", "35.26")
  expect diagnosis(tab) == [
    "Most likely slip",
    "Both compass corrections applied backward",
    gives("51°18.75′N 19°35.29′W"),
    "Less likely",
    "Neap rate used",
    "Variation left out",
  ]
}

test "each problem's debrief keeps its own order when another is opened" {
  tab = open_problem(1, :steer, :navigator)
  steer(tab, "176", "48")
  steering = diagnosis(tab)
  tab.click("Estimate")
  tab.type("Level", "Crew: variation only")
  sail_pin(tab, "20.6", "30.72")
  estimating = diagnosis(tab)
  expect estimating[..2] == ["Most likely slip", "Tidal stream reversed"]

  tab.click("Steer")
  steer(tab, "100", "38")
  tab.type("Level", "Navigator: adds tables")
  expect diagnosis(tab) == steering
  tab.type("Level", "Crew: variation only")
  tab.click("Estimate")
  expect diagnosis(tab) == estimating
}

// The waypoint is on Selkie buoy.
test "in a passage, a slip is measured by its own figures, whether it's throughout or on one leg" {
  tab = open_passage_by(1, :navigator, 21.0, 27.84)
  sail_passage(tab, [("055", "82"), ("269", "25")])
  expect diagnosis(tab) == [
    "Most likely slip",
    "Tidal hour one too late on leg 2",
    gives("055°C for 82 min, then 269°C for 25 min"),
    "Less likely",
    "Deviation applied backward on leg 2",
  ]

  tab.click("Back to my plot")
  sail_passage(tab, [("049", "78"), ("275", "26")])
  expect diagnosis(tab) == [
    "Most likely slip",
    "Neap rate used",
    gives("049°C for 78 min, then 275°C for 26 min"),
    "Less likely",
    "Tide vector joined to the destination on leg 1",
    "Deviation left out on leg 1",
  ]
}

test "a lone slip is the most likely, and a boat that strikes is still aground" {
  tab = open_problem(1, :steer, :skipper)
  steer(tab, "100", "38")
  expect verdict(tab) == ["Aground on the shore"]
  expect diagnosis(tab)
    == ["Most likely slip", "Variation applied backward", gives("100°C for 38 min")]
}

test "a pass has no likely slips" {
  tab = open_problem(1, :steer, :navigator)
  steer(tab, "171", "48")
  expect verdict(tab) == ["Passed"] and diagnosis(tab) == []
  expect not tab.screen().contains("likely")
}
