// A passage is judged on the route that was plotted, as well as on the track that was sailed.
import test_tabs { BrowserTab, css, role, wait }
import ../helpers {
  at, drag, goal_on, logbook_rows, numbers, open_problem, position_of, sail_passage, steer, ticked,
  turn_to_chart, verdict,
}

with test_tabs

fn sail_to_end(tab: BrowserTab, legs: [(Str, Str)]) {
  sail_passage(tab, legs)
  wait(7s)
}

test "a route through rocks fails, though its figures are good and the boat just misses them" {
  tab = open_problem(1, :passage, :mate)
  tab.click("Remove waypoint 1")
  sail_to_end(tab, [("341", "68")])
  expect verdict(tab) == ["Route crosses Tinker Rocks"] and tab.has_text(css(".verdict p"), "Leg 1")
  expect ticked(tab) == ["341°C", "68 min"] and tab.count(css(".diagnosis")) == 0
  expect tab.texts(css(".clock")) == ["68 min"] and tab.count(css(".strike, .passed")) == 0
  expect not tab.has_text(css(".verdict"), "strikes")

  tab.reload()
  expect tab.count(css(".tick")) == 0
  tab.click("Logbook")
  expect tab.texts(css(".stats dd")) == ["1", "0", "0"]
  expect logbook_rows(tab) == ["1 Chart 1 Passage, mate Route crosses Tinker Rocks"]
}

// The route runs from (6303, 8319) to (5400, 3200), and meets the danger line on its way from
// (5687, 4696) to (5630, 4670).
test "the chart marks where the route first touches the hazard, and the boat sails past it" {
  tab = open_problem(1, :passage, :mate)
  tab.click("Remove waypoint 1")
  sail_passage(tab, [("341", "68")])
  expect position_of(tab, css(".crossing")) == at(5662, 4685)
  wait(7s)
  expect position_of(tab, css(".crossing")) == at(5662, 4685)
  expect position_of(tab, css(".boat")).distance_to(at(5400, 3200)) < 300.0
  tab.click("Back to my plot")
  expect tab.count(css(".crossing")) == 0
}

test "a boat that strikes on an unsafe route is aground" {
  tab = open_problem(1, :passage, :mate)
  tab.click("Remove waypoint 1")
  sail_to_end(tab, [("343", "68")])
  expect verdict(tab) == ["Aground on Tinker Rocks"] and tab.count(css(".strike")) == 1
  expect tab.has_text(css(".verdict"), "The boat strikes after 49 minutes.")
  expect tab.count(css(".crossing")) == 0
}

test "a boat that reaches the chart's edge is off the chart" {
  tab = open_problem(1, :heading, :crew)
  steer(tab, "020", "999")
  wait(7s)
  expect verdict(tab) == ["Off the chart"]
  expect tab.texts(css(".verdict p")) == ["The boat reaches uncharted water after 68 minutes."]
  expect position_of(tab, css(".strike")).y == 0.0 and tab.count(css(".mistake")) == 0
  tab.click("Logbook")
  expect logbook_rows(tab) == ["1 Chart 1 Heading, crew Off the chart"]
}

test "an unsafe route still has its figures checked, and its slip named" {
  tab = open_problem(1, :passage, :mate)
  tab.click("Remove waypoint 1")
  sail_to_end(tab, [("331", "68")])
  expect verdict(tab) == ["Route crosses Tinker Rocks"]
  expect ticked(tab) == ["68 min"] and tab.count(role(:img, "Wrong")) == 1
  expect tab.texts(css(".mistake h4")) == ["Variation left out"]
}

test "the debrief says which leg is unsafe" {
  tab = open_problem(3, :passage, :crew)
  sail_to_end(tab, [("358", "38"), ("356", "38")])
  expect verdict(tab) == ["Route crosses Tinker Rocks"] and tab.has_text(css(".verdict p"), "Leg 2")
  expect ticked(tab).size == 4
}

test "the first hazard along the route is named, though the boat stops short of it" {
  tab = open_problem(5, :passage, :skipper)
  sail_to_end(tab, [("116", "1"), ("116", "1")])
  expect verdict(tab) == ["Route crosses Selkie Wreck"] and tab.has_text(css(".verdict p"), "Leg 1")
}

test "a route over land crosses the shore" {
  tab = open_problem(9, :passage, :crew)
  tab.click("Remove waypoint 1")
  sail_to_end(tab, [("128", "1")])
  expect verdict(tab) == ["Route crosses the shore"]
}

test "a clear route doesn't save a boat that's steered onto rocks" {
  tab = open_problem(1, :passage, :crew)
  drag(tab, position_of(tab, css(".waypoint")), at(4400, 3130))
  sail_passage(tab, [("080", "29"), ("080", "41")])
  expect verdict(tab) == ["Aground on Tinker Rocks"]
  expect tab.texts(css(".verdict p")) == ["The boat strikes after 27 minutes."]
}

test "work that's left for another chart is judged on its own chart, by the route that's drawn" {
  tab = open_problem(1, :passage, :crew)
  drag(tab, position_of(tab, css(".waypoint")), at(4400, 3130))
  (start, waypoint) = (position_of(tab, css(".start")), position_of(tab, css(".waypoint")))
  plotted = [start, waypoint, goal_on(tab)].flat_map(it => [it.x, it.y])
  expect numbers(tab, css(".route"), "d") == plotted

  turn_to_chart(tab, 3)
  sail_passage(tab, [("358", "38"), ("356", "38")])
  expect verdict(tab) == ["Route crosses Tinker Rocks"]

  turn_to_chart(tab, 1)
  sail_passage(tab, [("039", "29"), ("112", "41")])
  expect verdict(tab) == ["Passed"] and tab.is_visible("PRACTICE CHART 1")
  expect numbers(tab, css(".route"), "d") == plotted
    and position_of(tab, css(".waypoint")) == waypoint
  expect tab.count(css(".tick")) == 1 and tab.count(css(".passed")) == 2

  turn_to_chart(tab, 3)
  expect verdict(tab) == ["Route crosses Tinker Rocks"] and tab.is_visible("PRACTICE CHART 3")
  expect tab.count(css(".tick, .passed")) == 0
}
