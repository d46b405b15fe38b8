// The order in which a debrief lists the slips that fit a wrong answer.
import test_tabs { BrowserTab, css }
import ../helpers {
  diagnosis, gives, logbook_rows, open_passage_by, open_problem, sail_passage, sail_pin, steer,
  verdict,
}

with test_tabs

fn lessons(tab: BrowserTab) -> List<Text> { tab.texts(css(".mistake p")) }
fn closed_slip(title: Str) -> Text { css(".mistake summary", text: title) }

const leeway_lesson =
  "The boat slides away from the wind, so her water track is downwind of her heading."

const spring_lesson = "The spring rate is only for a day with the mean spring range. On a smaller range, the stream is weaker. Today's 3.1 m gives 1.6 kn."

test "the slip that gives my very figures leads, and the rest are closed until they're opened" {
  tab = open_problem(1, :steer, :navigator)
  steer(tab, "176", "48")
  expect diagnosis(tab) == [
    "Most likely slip",
    "Leeway left out",
    gives("176°C for 48 min"),
    "Less likely",
    "Deviation left out",
    "Tide vector joined to the destination",
    "Spring rate used",
    "Tidal hour one too early",
  ]
  expect lessons(tab) == [leeway_lesson]

  tab.click(closed_slip("Spring rate used"))
  expect lessons(tab) == [leeway_lesson, spring_lesson]
  expect diagnosis(tab)[6..]
    == ["Spring rate used", gives("176°C for 46 min"), "Tidal hour one too early"]

  for title in [
    "Deviation left out",
    "Tide vector joined to the destination",
    "Tidal hour one too early",
  ] {
    tab.click(closed_slip(title))
  }

  expect tab.texts(css("details.mistake small")) == [
    gives("177°C for 48 min"),
    gives("176°C for 46 min"),
    gives("176°C for 46 min"),
    gives("175°C for 50 min"),
  ]
}

test "a less likely slip opens and closes by keyboard, and is closed again in the next debrief" {
  tab = open_problem(1, :steer, :navigator)
  steer(tab, "176", "48")
  key = each("enter", "space")
  for _ in 0..3 { tab.press("tab") }
  expect tab.is_focused(closed_slip("Spring rate used"))
  for is_open in [true, false, true] {
    tab.press(key)
    expect tab.is_visible(spring_lesson) == is_open
  }

  tab.click("Back to my plot")
  tab.click("Sail it")
  expect lessons(tab) == [leeway_lesson]
}

test "the logbook has every slip that fits, in the order that they're tried" {
  tab = open_problem(1, :steer, :navigator)
  steer(tab, "175", "50")
  expect diagnosis(tab) == [
    "Most likely slip",
    "Tidal hour one too early",
    gives("175°C for 50 min"),
    "Less likely",
    "Leeway left out",
    "Deviation left out",
  ]
  tab.click("Logbook")
  expect logbook_rows(tab) == [
    "1 Chart 1 Steer, navigator Not close enough Deviation left out, or Leeway left out, or Tidal hour one too early",
  ]
}

test "slips that tie for nearest all lead, with their lessons" {
  tab = open_problem(1, :steer, :navigator)
  steer(tab, "176", "45")
  expect diagnosis(tab) == [
    "Equally likely slips",
    "Tide vector joined to the destination",
    gives("176°C for 46 min"),
    "Spring rate used",
    gives("176°C for 46 min"),
  ]
  expect lessons(tab) == [
    "Swing one hour of boat speed from the tide's end, and use the point where it cuts the track.",
    spring_lesson,
  ]
}

test "the likeliest slip is measured the short way round, through north" {
  tab = open_problem(6, :steer, :mate)
  steer(tab, "359", "74")
  expect diagnosis(tab) == [
    "Equally likely slips",
    "Variation left out",
    gives("000°C for 74 min"),
    "Deviation applied backward",
    gives("358°C for 74 min"),
  ]

  tab.click("Back to my plot")
  steer(tab, "358", "74")
  expect diagnosis(tab) == [
    "Most likely slip",
    "Deviation applied backward",
    gives("358°C for 74 min"),
    "Less likely",
    "Variation left out",
  ]
}

test "the slips that fit a position are in order of their distance from the pin" {
  tab = open_problem(2, :estimate, :navigator)
  sail_pin(tab, "18.78", "35.26")
  expect diagnosis(tab) == [
    "Most likely slip",
    "Both compass corrections applied backward",
    gives("51°18.75′N 19°35.29′W"),
    "Less likely",
    "Neap rate used",
    "Variation left out",
  ]
}

test "each problem's debrief keeps its own order when another is opened" {
  tab = open_problem(1, :steer, :navigator)
  steer(tab, "176", "48")
  steering = diagnosis(tab)
  tab.click("Estimate")
  tab.type("Level", "Crew: variation only")
  sail_pin(tab, "20.6", "30.72")
  estimating = diagnosis(tab)
  expect estimating[..2] == ["Most likely slip", "Tidal stream reversed"]

  tab.click("Steer")
  steer(tab, "100", "38")
  tab.type("Level", "Navigator: adds tables")
  expect diagnosis(tab) == steering
  tab.type("Level", "Crew: variation only")
  tab.click("Estimate")
  expect diagnosis(tab) == estimating
}

// The waypoint is on Selkie buoy.
test "in a passage, a slip is measured by its own figures, whether it's throughout or on one leg" {
  tab = open_passage_by(1, :navigator, 21.0, 27.84)
  sail_passage(tab, [("055", "82"), ("269", "25")])
  expect diagnosis(tab) == [
    "Most likely slip",
    "Tidal hour one too late on leg 2",
    gives("055°C for 82 min, then 269°C for 25 min"),
    "Less likely",
    "Deviation applied backward on leg 2",
  ]

  tab.click("Back to my plot")
  sail_passage(tab, [("049", "78"), ("275", "26")])
  expect diagnosis(tab) == [
    "Most likely slip",
    "Neap rate used",
    gives("049°C for 78 min, then 275°C for 26 min"),
    "Less likely",
    "Tide vector joined to the destination on leg 1",
    "Deviation left out on leg 1",
  ]
}

test "a lone slip is the most likely, and a boat that strikes is still aground" {
  tab = open_problem(1, :steer, :skipper)
  steer(tab, "100", "38")
  expect verdict(tab) == ["Aground on the shore"]
  expect diagnosis(tab)
    == ["Most likely slip", "Variation applied backward", gives("100°C for 38 min")]
}

test "a pass has no likely slips" {
  tab = open_problem(1, :steer, :navigator)
  steer(tab, "171", "48")
  expect verdict(tab) == ["Passed"] and diagnosis(tab) == []
  expect not tab.screen().contains("likely")
}
