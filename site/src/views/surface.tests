// How a drag ends, other than by letting go.
import test_tabs { BrowserTab, css, open_tab }
import ../helpers { at, numbers, part_of, point_at, position_of }

with test_tabs

fn hold_first_waypoint(tab: BrowserTab) {
  point_at(tab, position_of(tab, css(".waypoint", text: "1")))
  tab.pointer_down()
  point_at(tab, at(6000, 6000))
}

test "Escape puts back what's being dragged, and drops a half-drawn line" {
  tab = open_tab("/")
  ring = position_of(tab, css(".rules"))
  for held in [ring, part_of(tab, ".pencil", 500.0)] {
    point_at(tab, held)
    tab.pointer_down()
    point_at(tab, at(6000, 6000))
    tab.press("escape")
    point_at(tab, at(5000, 6000))
    tab.pointer_up()
  }

  expect position_of(tab, css(".rules")) == ring and tab.count(css(".mark")) == 0
}

test "Escape puts the pin back, with the figures that had been typed" {
  tab = open_tab("/?exercise=fix")
  tab.type("Latitude minutes", "20")
  point_at(tab, part_of(tab, ".pin", 350.0))
  tab.pointer_down()
  point_at(tab, at(6000, 6000))
  expect tab.value("Latitude minutes").starts_with("17.6")
  tab.press("escape")
  tab.pointer_up()
  expect tab.value("Latitude minutes") == "20" and tab.value("Longitude minutes") == ""
}

test "Escape puts a waypoint back, and leaves a figure that was typed while it was held" {
  tab = open_tab("/?exercise=passage")
  plotted = position_of(tab, css(".waypoint"))
  hold_first_waypoint(tab)
  tab.press_in("Heading by compass, leg 2", "7")
  tab.press("escape")
  tab.pointer_up()
  expect position_of(tab, css(".waypoint")) == plotted
  expect tab.value("Heading by compass, leg 2") == "7"
}

test "an interrupted touch is put back, and the next finger is a first one" {
  (tab, paper) = (open_tab("/"), css("svg.chart"))
  ring = position_of(tab, css(".rules"))
  for _ in 0..2 {
    tab.finger_down(paper, ring.x, ring.y)
    tab.finger_move(paper, 9000.0, 5000.0)
    expect position_of(tab, css(".rules")).distance_to(at(9000, 5000)) < 30.0
    tab.cancel_touch()
    expect position_of(tab, css(".rules")) == ring
  }
}

test "a finger doesn't take over a mouse's drag, or end it" {
  tab = open_tab("/")
  point_at(tab, position_of(tab, css(".rules")))
  tab.pointer_down()
  tab.finger_down(css("svg.chart"), 0.0, 4000.0)
  tab.finger_move(css("svg.chart"), 2000.0, 2000.0)
  tab.finger_up()
  point_at(tab, at(9000, 5000))
  tab.pointer_up()
  expect position_of(tab, css(".rules")).distance_to(at(9000, 5000)) < 30.0
  expect position_of(tab, css(".dividers")) == at(0, 4000)
}

test "a drag doesn't pass to the next waypoint when its own is removed" {
  tab = open_tab("/?exercise=passage")
  tab.click("Add a waypoint")
  second = position_of(tab, css(".waypoint", text: "2"))
  hold_first_waypoint(tab)
  tab.press_in("Remove waypoint 1", "enter")
  point_at(tab, at(7000, 7000))
  tab.pointer_up()
  expect position_of(tab, css(".waypoint")) == second
}

test "once a waypoint is added or removed, a drag that began before moves none of them" {
  tab = open_tab("/?exercise=passage")
  for button in [
    "Add a waypoint", "Add a waypoint", "Remove waypoint 2", "Remove waypoint 1", "Undo", "Redo",
  ] {
    hold_first_waypoint(tab)
    tab.press_in(button, "enter")
    route = numbers(tab, css(".route"), "d")
    point_at(tab, at(7000, 7000))
    expect numbers(tab, css(".route"), "d") == route
    tab.press("escape")
    tab.pointer_up()
    expect numbers(tab, css(".route"), "d") == route
  }
}
