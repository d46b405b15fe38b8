import test_tabs { css, open_tab, role, wait }
import ../helpers { at, drag, numbers, position_of, sail_passage, sail_pin, steer, verdict }

with test_tabs

// 102°C is 090°T. In 30 minutes that's 2 miles east, and the tide adds 0.85 of a mile toward 134°.
test "the boat points along her heading, and is carried sideways by the tide" {
  tab = open_tab("/?exercise=steer")
  tab.set_frame_rate(4)
  start = position_of(tab, css(".start"))
  steer(tab, "102", "30")
  expect position_of(tab, css(".boat")).distance_to(start) < 300.0
  wait(6s)
  end = start + at(2611, 590)
  expect numbers(tab, css(".boat"), "transform") == [end.x, end.y, 90.0]
  expect numbers(tab, css(".wake"), "d") == [start.x, start.y, end.x, end.y]
  expect numbers(tab, css("#tide"), "patternTransform") == [611.0, 590.0, 134.0]
  expect tab.texts(css(".clock")) == ["30 min"] and tab.count(css(".strike")) == 0
  expect tab.is_visible("After 30 minutes, the boat is 0.96 M from Selkie buoy.")
}

test "the slider takes over from a replay, and Replay starts again" {
  tab = open_tab("/?exercise=steer")
  tab.set_frame_rate(4)
  steer(tab, "102", "30")
  tab.type("Time under way", "500")
  wait(6s)
  expect position_of(tab, css(".boat")).distance_to(position_of(tab, css(".start")) + at(1306, 295))
    < 2.0
  expect tab.texts(css(".clock")) == ["15 min"]
  tab.click("Replay")
  tab.click("Replay")
  wait(6s)
  expect tab.texts(css(".clock")) == ["30 min"]
}

test "the boat stops where she strikes, and a debrief that's left and reopened is at its end" {
  tab = open_tab("/")
  steer(tab, "282", "999")
  tab.click("Fix")
  expect tab.count(css(".boat")) == 0
  tab.click(role(:tab, "Heading"))
  boat = position_of(tab, css(".boat"))
  expect boat == position_of(tab, css(".strike")) and boat.y == 5618.0 and 2000.0 < boat.x < 3000.0
}

test "the drawing keys do nothing during a debrief" {
  tab = open_tab("/")
  steer(tab, "124", "76")
  tab.press("l")
  expect tab.count(css(".mark")) == 0
  tab.click("Back to my plot")
  tab.press("l")
  expect tab.count(css(".mark")) == 1 and tab.is_focused("Sail it")
}

test "the working is shown on request, in figures and as a triangle on the chart" {
  tab = open_tab("/?exercise=steer")
  steer(tab, "102", "30")
  expect tab.count(css(".construction")) == 0
  tab.click("Show the working")
  expect tab.texts(css(".facts dd"))
    == ["090°T, 3.37 M", "134°T, 1.7 kn", "073°T, 4.0 kn", "085°M", "5.04 kn", "085°C for 40 min"]
  expect numbers(tab, css(".tide .shaft"), "d") == [4231.0, 3000.0, 5454.0, 4181.0]
  expect numbers(tab, css(".water_track .shaft"), "d") == [5454.0, 4181.0, 9276.0, 3000.0]
}

test "a wrong fix is sailed from where the boat really is, alongside the track that was meant" {
  tab = open_tab("/?exercise=fix")
  sail_pin(tab, "22.46", "31.2")
  tab.type("Time under way", "1000")
  expect numbers(tab, css(".route"), "d") == [5500.0, 1540.0, 5400.0, 3200.0]
  expect numbers(tab, css(".wake"), "d")[..2] == [4894.0, 1539.0]
  expect position_of(tab, css(".boat")).distance_to(at(4794, 3199)) < 50.0
  tab.click("Show the working")
  expect position_of(tab, css(".found")) == at(4894, 1539)
}

// In SVG, whatever comes later is drawn on top.
test "the track runs under a waypoint's number" {
  tab = open_tab("/?exercise=passage")
  drag(tab, position_of(tab, css(".waypoint")), at(4400, 3130))
  sail_passage(tab, [("039", "29"), ("112", "41")])
  tab.type("Time under way", "1000")
  expect verdict(tab) == ["Passed"]
  expect tab.texts(css("g:has(> .wake) ~ .waypoint")) == ["1"]
}

test "nothing in a debrief is drawn over the waypoints, whether or not the boat strikes" {
  (minutes, headline) = each(("1", "Route crosses Tinker Rocks"), ("14", "Aground on Tinker Rocks"))
  tab = open_tab("/?exercise=passage")
  for _ in 0..2 { tab.click("Add a waypoint") }
  sail_passage(tab, [("080", minutes); 4])
  tab.type("Time under way", "1000")
  tab.click("Show the working")
  expect verdict(tab) == [headline]
  expect tab.texts(css(".chart > :last-child > .waypoint")) == ["1", "2", "3"]
  expect tab.count(css(".waypoint ~ :not(.waypoint)")) == 0
}
