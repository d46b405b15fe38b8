// Working the rules, the pencil and the dividers, by mouse and by keyboard.
import test_tabs { BrowserTab, css, open_tab }
import ../helpers {
  aim_rules, at, carry_dividers, drag, numbers, open_dividers, part_of, point_at, position_of,
  slide_rules,
}

with test_tabs

fn bearings(tab: BrowserTab) -> List<Text> { tab.texts(css(".bearing-readout")) }

test "the rules read the bearing that they lie on, and keep it as they slide" {
  tab = open_tab("/")
  slide_rules(tab, at(4955, 6030))
  expect bearings(tab) == ["040°", "220°"]
  aim_rules(tab, at(2000, 2000))
  expect bearings(tab) == ["323°", "143°"]
  slide_rules(tab, position_of(tab, css(".start")))
  expect position_of(tab, css(".rules")) == position_of(tab, css(".start"))
  expect bearings(tab) == ["323°", "143°"]
}

test "the keys turn the rules through north, slide them and open the dividers" {
  tab = open_tab("/")
  for _ in 0..4 { tab.press_in("Turn the rules", "shift+left") }
  expect bearings(tab) == ["000°", "180°"]
  tab.press("left")
  expect bearings(tab) == ["359°", "179°"]
  ring = position_of(tab, css(".rules"))
  tab.press_in("Slide the rules", "up")
  expect position_of(tab, css(".rules")) == ring + at(0, -50)
  tab.press_in("Open the dividers", "shift+up")
  expect tab.texts(css(".span-readout")) == ["1.50 M"]
}

test "the dividers measure a span, carry it, and swing it as an arc" {
  tab = open_tab("/")
  open_dividers(tab, at(1500, 6000))
  expect tab.texts(css(".span-readout")) == ["2.50 M"]
  carry_dividers(tab, position_of(tab, css(".start")))
  tab.click("Swing an arc")
  expect position_of(tab, css("circle.mark")) == position_of(tab, css(".start"))
  expect numbers(tab, css("circle.mark"), "r") == [2500.0]
}

test "the dividers lie on the chart, whichever latitude scale they stand on" {
  tab = open_tab("/")
  expect position_of(tab, css(".span-readout")) == at(420, 4500)
  carry_dividers(tab, at(12_100, 6000))
  expect position_of(tab, css(".span-readout")).x == 11_580.0
}

test "the pencil draws from the ring as far as it's dragged" {
  tab = open_tab("/")
  for _ in 0..5 { tab.press_in("Turn the rules", "shift+right") }
  ring = position_of(tab, css(".rules"))
  drag(tab, part_of(tab, ".pencil", 500.0), at(1000, 1000))
  ends = numbers(tab, css(".mark"), "d")
  expect (ends[0], ends[1], ends[3]) == (ring.x, ring.y, ring.y) and ends[2].is_near(1000.0, 20.0)
}

test "a line that's ruled twice is one mark, and rubbing out can be undone" {
  tab = open_tab("/")
  expect tab.is_disabled("Undo") and tab.is_disabled("Rub out all")
  pencil = part_of(tab, ".pencil", 500.0)
  drag(tab, pencil, pencil)
  expect tab.count(css(".mark")) == 1
  tab.click("Rule a line")
  tab.press("a")
  expect tab.count(css(".mark")) == 2
  tab.click("Rub out all")
  expect tab.count(css(".mark")) == 0
  tab.click("Undo")
  tab.press("ctrl+z")
  expect tab.count(css(".mark")) == 1
  tab.click("Redo")
  expect tab.count(css(".mark")) == 2
}

test "a stroke of the pencil that's taken back to the ring draws nothing" {
  tab = open_tab("/")
  point_at(tab, part_of(tab, ".pencil", 500.0))
  tab.pointer_down()
  point_at(tab, part_of(tab, ".rules", 1500.0))
  expect tab.count(css(".mark")) == 1
  point_at(tab, position_of(tab, css(".rules")))
  tab.pointer_up()
  expect tab.count(css(".mark")) == 0 and tab.is_disabled("Undo")
}

test "the keys draw, rub out, undo, and swing the blue leg about the needle" {
  tab = open_tab("/")
  tab.press_in("Draw along the rules", "enter")
  expect tab.count(css(".mark")) == 1
  for (key, marks) in [("a", 2), ("shift+x", 0), ("ctrl+z", 2)] {
    tab.press(key)
    expect tab.count(css(".mark")) == marks
  }

  expect numbers(tab, css(".dividers"), "transform") == [0.0, 4000.0, 180.0]
  tab.press_in("Open the dividers", "shift+left")
  expect numbers(tab, css(".dividers"), "transform") == [0.0, 4000.0, 170.0]
  expect tab.texts(css(".span-readout")) == ["1.00 M"]
}
