import test_tabs { css, open_tab, role }

with test_tabs

test "the help lists the keys, which don't draw while it's open" {
  tab = open_tab("/")
  tab.click("Help")
  expect tab.has_text(role(:dialog), "Rule a line")
  tab.press("l")
  tab.press("escape")
  expect tab.count(role(:dialog)) == 0 and tab.count(css(".mark")) == 0
}

test "the help gives each rule under its own heading" {
  tab = open_tab("/")
  tab.click("Help")
  for (heading, rule) in [
    ("Dividers", "collar to open or close them"),
    ("The chart", "under 0.15 miles wide, however long it is"),
    ("The chart", "The second finger puts back whatever the first was dragging"),
    ("Passages", "fails if that route or the boat's track touches a hazard"),
    ("Navigator's tidal streams", "A tidal hour runs from 30 minutes before its time to 30 after"),
    ("Navigator's deviation card", "Enter it by the heading that you have"),
    ("The likeliest slip", "the one whose own figures come nearest to yours"),
    ("The likeliest slip", "degrees the short way round, plus minutes"),
    ("The likeliest slip", "to the nearest hundredth of a mile"),
    ("Cautions", "In any exercise, an answer that comes of a slip can still"),
    ("Cautions", "A pass comes with a caution if"),
    ("Undo and Redo", "rubbing out, or adding or removing a waypoint"),
    ("Your work", "through a reload, Back or Forward"),
  ] {
    expect tab.texts(css("dialog section")).any(it => it.starts_with(heading) and it.contains(rule))
  }
}
