import test_tabs { BrowserTab, css, open_tab, wait }
import ../chart/sheet
import ../helpers {
  at, drag, goal_on, logbook_rows, open_problem, position_of, steer, type_pin, verdict,
}
import ../rules/geometry { Point }
import ../rules/navigation { Order }
import ../words/briefing { fact }
import ../words/candidate { Candidate }

with test_tabs

fn titles(tab: BrowserTab) -> List<Text> { tab.texts(css(".listing h3")) }
fn rows(tab: BrowserTab) -> List<Text> { tab.texts(css(".listing tbody tr:has(td:nth-child(3))")) }
fn marked(tab: BrowserTab) -> List<Text> { tab.texts(css(".listing tr:has(mark)")) }

test "each exercise has just the tables that it needs, and the other levels have none" {
  tab = open_tab("/")
  expect titles(tab) == []
  tab.type("Level", "Navigator: adds tables")
  expect titles(tab) == ["Deviation card"] and tab.is_visible("slack")
  card = rows(tab)
  tab.click("Fix")
  expect titles(tab) == [] and tab.is_visible("Steering compass deviation")
  for exercise in ["Estimate", "Steer", "Passage"] {
    tab.click(exercise)
    expect titles(tab) == ["Tidal streams", "Deviation card"] and rows(tab)[13..] == card
    expect not tab.is_visible("Steering compass deviation") and not tab.is_visible("Tidal stream")
  }
}

// 2050 summer time is 4 h 38 min after high water, 3.1 m is halfway to springs, and the heading
// is 177°M.
test "the working marks the rows that it reads, and nothing shows them while plotting" {
  tab = open_problem(1, :steer, :navigator)
  expect tab.texts(css(".facts dd"))
    == ["5.0 kn", "2050 summer time", "1512 UT", "3.1 m", "from NE, 5° leeway", "12°W"]
  expect marked(tab) == [] and tab.count(css("#tide")) == 0
  tab.type("Heading by compass", "300")
  tab.type("Time in minutes", "45")
  plotting = tab.screen()

  tab.click("Sail it")
  tab.click("Show the working")
  expect tab.is_visible("2050 summer time, less an hour") and tab.count(css("#tide")) == 1
  expect tab.texts(css(".facts div")).has("Stream 106°T, 1.6 kn")
  expect marked(tab)
    == ["HW+5 (used) 106°T 2.1 1.1", "150°C (used) 6°E 156°M", "180°C (used) 6°E 186°M"]

  tab.click("Back to my plot")
  expect marked(tab) == [] and tab.count(css("#tide, .construction")) == 0
  expect tab.screen() == plotting
}

test "the tables are beside the chart, or below it on a phone, and never scroll sideways" {
  tab = open_problem(1, :steer, :navigator)
  (width, height) = each((1280, 720), (320, 640))
  tab.resize(width, height)
  for is_sailed in [false, true] {
    if is_sailed {
      steer(tab, "300", "45")
      tab.click("Show the working")
    }

    expect not tab.overflows_horizontally(css("html"))
      and not tab.overflows_horizontally(css(".notebook"))
    chart = tab.bounding_box(css("svg.chart"))
    for place in 1..=2 {
      listing = ".listing:nth-child({place} of .listing)"
      box = tab.bounding_box(css("{listing} table"))
      expect box.x >= chart.x + chart.width or box.y >= chart.y + chart.height
      expect box.x + box.width <= F64(width)
      expect not tab.overflows_horizontally(css("{listing} :has(> table)"))
    }
  }
}

fn candidate_at(tab: BrowserTab) -> Candidate {
  (labels, values) = (tab.texts(css(".facts dt")), tab.texts(css(".facts dd")))
  Candidate {
    facts: List.filled_by(labels.size, i => fact(labels[i], values[i])),
    rows: rows(tab),
    notes: tab.texts(css(".listing small")),
  }
}

fn charted(tab: BrowserTab, target: Str) -> Point { Point.nearest(position_of(tab, target)) }

fn write_answer(tab: BrowserTab, exercise: Str, learner: Candidate) {
  if exercise is "Fix" | "Estimate" {
    pin = if exercise == "Fix" {
      learner.fix(
        learner.facts[..3].map(it => (it.label, charted(tab, css(".place", text: it.label))))
      )
    } else {
      learner.estimate(charted(tab, css(".start")))
    }

    type_pin(tab, sheet.latitude_minutes(pin).to_fixed(2), sheet.longitude_minutes(pin).to_fixed(2))
    return
  }

  start = charted(tab, css(".start"))
  buoy = Point.nearest(goal_on(tab))
  if exercise == "Passage" {
    waypoint = charted(tab, css(".waypoint"))
    type_order(tab, learner.order(start, waypoint), ", leg 1")
    type_order(tab, learner.order(waypoint, buoy), ", leg 2")
  } else {
    type_order(tab, learner.order(start, buoy), "")
  }
}

fn type_order(tab: BrowserTab, order: Order, leg: Str) {
  tab.type("Heading by compass{leg}", "{order.heading}")
  tab.type("Time in minutes{leg}", "{order.minutes}")
}

// Each passage goes by a waypoint that leaves both legs in clear water.
test "a candidate with only the page passes all five problems, which outlast a reload" {
  set_time_limit(300s)
  (chart, x, y) = each((1, 7300, 5050), (102, 7200, 6050), (5755, 2150, 5450), (9999, 8900, 3400))
  tab = open_tab("/?chart={chart}&level=navigator")
  tab.set_reduced_motion(true)
  exercises: List<Text> = ["Heading", "Fix", "Estimate", "Steer", "Passage"]
  for done, exercise in exercises {
    tab.click(css("[role=tab]:nth-child({done + 1})"))
    if exercise == "Passage" { drag(tab, position_of(tab, css(".waypoint")), at(x, y)) }
    learner = candidate_at(tab)
    tab.click("Rule a line")
    write_answer(tab, exercise, learner)

    tab.reload()
    expect tab.address() == "/?chart={chart}&exercise={exercise.lower_ascii()}&level=navigator"
    expect candidate_at(tab) == learner and tab.count(css(".mark")) == 1

    // Entries are ordered by their time, and a test's clock stands still.
    wait(10ms)
    tab.click("Sail it")
    expect verdict(tab) == ["Passed"] and tab.count(css(".cautions")) == 0
    expect tab.texts(css("[role=tab]:has(.tick)")) == exercises[..=done]
  }

  for level in ["Crew: variation only", "Mate: adds deviation", "Skipper: adds leeway"] {
    tab.type("Level", level)
    expect tab.count(css(".tick")) == 0
  }

  tab.click("Logbook")
  expect logbook_rows(tab).reversed()
    == List.filled_by(5, i => "{i + 1} Chart {chart} {exercises[i]}, navigator Passed")
}
