// Undo and Redo, as they apply to a passage's waypoints.
import test_tabs { BrowserTab, css, open_tab }
import ../helpers { numbers, open_passage_by, type_legs, verdict }

with test_tabs

fn route(tab: BrowserTab) -> List<F64> { numbers(tab, css(".route"), "d") }

fn figures(tab: BrowserTab) -> List<Text> {
  List.filled_by(tab.count(css(".leg")), i => {
    heading = tab.value("Heading by compass, leg {i + 1}")
    "{heading}/{tab.value("Time in minutes, leg {i + 1}")}"
  })
}

fn open_four_legs() -> BrowserTab {
  tab = open_tab("/?exercise=passage")
  for _ in 0..2 { tab.click("Add a waypoint") }
  type_legs(tab, [("010", "11"), ("020", "12"), ("030", "13"), ("040", "14")])
  tab
}

test "a double click removes one waypoint, which Undo brings back before it takes a line" {
  tab = open_four_legs()
  tab.click("Rule a line")
  plotted = route(tab)
  tab.double_click("Remove waypoint 1")
  expect tab.count(css(".waypoint")) == 2 and figures(tab) == ["/", "030/13", "040/14"]
  tab.click("Undo")
  expect figures(tab) == ["010/11", "020/12", "030/13", "040/14"]
  expect route(tab) == plotted and tab.count(css(".mark")) == 1
  tab.click("Undo")
  expect route(tab) == plotted and tab.count(css(".mark")) == 0
}

test "Undo leaves what has been typed on other legs, and Redo brings back what it replaced" {
  tab = open_four_legs()
  tab.click("Remove waypoint 2")
  tab.type("Heading by compass, leg 2", "025")
  tab.type("Time in minutes, leg 2", "25")
  tab.type("Heading by compass, leg 3", "045")
  tab.click("Undo")
  expect figures(tab) == ["010/11", "020/12", "030/13", "045/14"]
  tab.click("Redo")
  expect figures(tab) == ["010/11", "025/25", "045/14"]
}

test "a passage still passes after a waypoint is added and taken back" {
  tab = open_passage_by(1, :crew, 20.87, 32.96)
  type_legs(tab, [("039", "29"), ("112", "41")])
  tab.click("Add a waypoint")
  expect figures(tab) == ["039/29", "/", "/"]
  tab.click("Undo")
  tab.click("Sail it")
  expect verdict(tab) == ["Passed"]
}

test "the keys undo a step whose button has gone, or has been disabled" {
  tab = open_tab("/?exercise=passage")
  tab.press_in("Remove waypoint 1", "enter")
  tab.press("ctrl+z")
  expect tab.count(css(".waypoint")) == 1
  for _ in 0..2 { tab.press_in("Add a waypoint", "enter") }
  tab.press("ctrl+z")
  expect tab.count(css(".waypoint")) == 2
  tab.press("ctrl+shift+z")
  expect tab.count(css(".waypoint")) == 3
}

// A short window scrolls as the form shrinks, which brings another button under the pointer.
test "a double click on any Remove takes just its own waypoint, wherever the form is scrolled" {
  set_time_limit(120s)
  tab = open_four_legs()
  (across, down) = each((1280, 800), (1280, 560))
  (number, left) = each((1, "/ 030/13 040/14"), (2, "010/11 / 040/14"), (3, "010/11 020/12 /"))
  tab.resize(across, down)
  tab.focus("How it's done")
  plotted = route(tab)
  tab.double_click("Remove waypoint {number}")
  expect route(tab) == plotted[..2 * number] + plotted[2 * number + 2..]
  expect figures(tab).join(" ") == left
}
