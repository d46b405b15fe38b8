// The cautions that a debrief gives with a pass.
import test_tabs { BrowserTab, css, role }
import ../helpers {
  diagnosis, gives, logbook_rows, open_passage_by, open_problem, sail_passage, sail_pin, steer,
  ticked, verdict,
}

with test_tabs

fn cautions(tab: BrowserTab) -> List<Text> { tab.texts(css(".caution h4")) }

// The right figures are 253 for 29, and then 293 for 14.
fn sail_chart_102(first_minutes: Str, second_minutes: Str) -> BrowserTab {
  tab = open_passage_by(102, :mate, 18.40, 27.28)
  sail_passage(tab, [("253", first_minutes), ("293", second_minutes)])
  tab
}

test "legs that are timed by boat speed pass with a caution, and are logged as a plain pass" {
  tab = sail_chart_102("31", each("16", "15"))
  expect verdict(tab) == ["Passed"] and ticked(tab).size == 4
  expect cautions(tab) == ["Time taken from speed through the water"]
  expect tab.texts(css(".cautions h3")) == ["Your answer passed, but is nearer to this slip"]
  expect tab.texts(css(".caution p, .caution small")) == [
    "The tide changes your speed too. Time the leg by speed over the ground.",
    "This slip alone gives 253°C for 31 min, then 293°C for 16 min.",
  ]
  expect tab.count(css(".diagnosis, .mistake")) == 0 and tab.count(role(:img, "Wrong")) == 0
  expect tab.texts(css("[role=tab]:has(.tick)")) == ["Passage"]
  tab.click("Logbook")
  expect logbook_rows(tab) == ["1 Chart 102 Passage, mate Passed"]
}

test "figures that are right, or as near to right as to a slip, get no caution" {
  (first, second) = each(("30", "15"), ("29", "14"))
  tab = sail_chart_102(first, second)
  expect verdict(tab) == ["Passed"] and tab.count(css(".cautions")) == 0
}

test "a slip that's out of tolerance is named and logged, and isn't a caution" {
  tab = sail_chart_102("32", "16")
  expect verdict(tab) == ["Not close enough"] and tab.count(css(".cautions")) == 0
  expect tab.texts(css(".mistake h4")) == ["Time taken from speed through the water"]
  tab.click("Logbook")
  expect logbook_rows(tab)
    == ["1 Chart 102 Passage, mate Not close enough Time taken from speed through the water"]
}

// The right figures are 192 for 65, and then 270 for 67.
test "a tide that's joined to the destination passes with a caution" {
  tab = open_passage_by(9, :mate, 16.30, 30.64)
  sail_passage(tab, [("192", "64"), ("272", "68")])
  expect verdict(tab) == ["Passed"] and cautions(tab) == ["Tide vector joined to the destination"]
}

test "an estimate by the spring rate passes with a caution, and is logged as a plain pass" {
  tab = open_problem(8864, :estimate, :navigator)
  sail_pin(tab, "18.82", "30.88")
  expect verdict(tab) == ["Passed"] and cautions(tab) == ["Spring rate used"]
  expect tab.has_text(css(".caution p"), "The spring rate is only for a day with the mean spring")
  expect tab.texts(css(".caution small")) == [gives("51°18.82′N 19°30.88′W")]
  tab.click("Logbook")
  expect logbook_rows(tab) == ["1 Chart 8864 Estimate, navigator Passed"]
}

// It's 0.07 miles from the right position, and 0.13 from the spring rate's.
test "a pin that's nearer to the right position than to a slip's gets no caution" {
  tab = open_problem(8864, :estimate, :navigator)
  sail_pin(tab, "18.88", "30.70")
  expect verdict(tab) == ["Passed"] and tab.count(css(".cautions")) == 0
}

test "a pin that's out of tolerance has its slip named, and gets no caution" {
  tab = open_problem(8864, :estimate, :navigator)
  sail_pin(tab, "18.80", "30.94")
  expect verdict(tab) == ["Not close enough"] and tab.count(css(".cautions")) == 0
  expect diagnosis(tab)[..2] == ["Most likely slip", "Spring rate used"]
}

// The last two are each 0.16 miles away.
test "cautions are listed nearest first, and those that tie keep their order" {
  tab = open_problem(7805, :estimate, :navigator)
  sail_pin(tab, "19.10", "35.71")
  expect verdict(tab) == ["Passed"] and tab.has_text(css(".checks"), "0.20 M from")
  expect cautions(tab) == ["Spring rate used", "Deviation left out", "Leeway left out"]
}

// The right position is 51°18.64′N 19°30.28′W.
test "a fix passes with a caution just where it's nearer to a slip's position" {
  tab = open_problem(7, :fix, :skipper)
  sail_pin(tab, "18.50", "30.40")
  expect verdict(tab) == ["Passed"]
  expect tab.texts(css(".checks small")) == ["0.16 M from 51°18.64′N 19°30.28′W"]
  expect cautions(tab) == ["Deviation applied to a hand compass"]

  tab.click("Back to my plot")
  sail_pin(tab, "18.59", "30.32")
  expect verdict(tab) == ["Passed"] and tab.count(css(".cautions")) == 0
}

// The right figures are 171 for 48.
test "a course to steer that's nearer to the neap rate's passes with a caution" {
  tab = open_problem(1, :steer, :navigator)
  steer(tab, "169", "50")
  expect verdict(tab) == ["Passed"] and cautions(tab) == ["Neap rate used"]
  expect tab.texts(css(".caution small")) == [gives("167°C for 50 min")]
}

test "a course that's right, or as near to right as to a slip, gets no caution" {
  (heading, minutes) = each(("169", "49"), ("171", "48"))
  tab = open_problem(1, :steer, :navigator)
  steer(tab, heading, minutes)
  expect verdict(tab) == ["Passed"] and tab.count(css(".cautions")) == 0
}
