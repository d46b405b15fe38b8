// What lies on the chart for each problem.
import test_tabs { css, open_tab }
import ../helpers { at, goal_on, position_of, slide_rules }

with test_tabs

test "each exercise keeps its own pencil work" {
  tab = open_tab("/")
  tab.click("Rule a line")
  tab.click("Fix")
  expect tab.count(css(".mark")) == 0 and tab.is_disabled("Undo")
  tab.click("Heading")
  expect tab.count(css(".mark")) == 1
}

test "the buoy that's ringed is the one that the problem names" {
  tab = open_tab("/")
  expect tab.has_text(css(".notebook"), "bound for Bosun buoy")
  expect goal_on(tab) == position_of(tab, css(".place", text: "Bosun buoy"))
}

test "nothing settles on the position that a fix has to find" {
  tab = open_tab("/?exercise=fix")
  slide_rules(tab, at(4894, 1539))
  expect 30.0 < position_of(tab, css(".rules")).distance_to(at(4894, 1539)) < 80.0
}
