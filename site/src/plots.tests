import test_tabs { BrowserTab, css, open_tab }
import ./helpers { logbook_rows, steer, turn_to_chart, verdict }

with test_tabs

test "pencil work and a half-written answer outlast a reload" {
  tab = open_tab("/")
  tab.click("Rule a line")
  tab.type("Heading by compass", "12")
  tab.reload()
  expect tab.count(css(".mark")) == 1 and tab.value("Heading by compass") == "12"
}

// All that the learner has drawn, plotted and typed on the open problem.
fn plot_on(tab: BrowserTab) -> List<Text?> {
  var found = List<Text?>()
  for (selector, name) in [
    ("path.mark", "d"), ("circle.mark", "transform"), ("circle.mark", "r"), (".route", "d"),
    (".pin", "transform"),
  ] {
    for place in 1..=tab.count(css(selector)) {
      found.push(tab.attribute(css("{selector}:nth-child({place} of {selector})"), name))
    }
  }

  for row in 1..=tab.count(css(".figures")) {
    for column in 1..=2 {
      found.push(
        tab.value(css(".figures:nth-child({row} of .figures) > :nth-child({column}) input"))
      )
    }
  }

  found
}

fn expect_kept(tab: BrowserTab, change: fn()) {
  before = plot_on(tab)
  change()
  changed = plot_on(tab)
  tab.reload()
  expect changed != before and plot_on(tab) == changed
}

test "whatever has just changed in a plot, a reload leaves it as it was" {
  set_time_limit(120s)
  tab = open_tab("/?exercise=passage")
  expect_kept(tab, () => tab.click("Rule a line"))
  expect_kept(tab, () => tab.click("Swing an arc"))
  expect_kept(tab, () => tab.press_in("Move waypoint 1", "shift+up"))
  expect_kept(tab, () => tab.click("Add a waypoint"))
  expect_kept(tab, () => tab.type("Heading by compass, leg 3", " 07°"))
  expect_kept(tab, () => tab.type("Time in minutes, leg 1", "soon"))
  expect_kept(tab, () => tab.click("Remove waypoint 1"))
  expect_kept(tab, () => tab.click("Rub out all"))
  tab.click("Remove waypoint 1")
  expect_kept(tab, () => tab.click("Undo"))
  tab.click("Fix")
  expect_kept(tab, () => tab.type("Longitude minutes", "30,5"))
  expect_kept(tab, () => tab.press_in("Move the pin", "down"))
}

fn choose(tab: BrowserTab, chart: Int, exercise: Str, level: Str) {
  turn_to_chart(tab, chart)
  tab.click(test_tabs.role(:tab, exercise))
  tab.type("Level", level)
}

test "each problem gets its own plot back, and each tab keeps its own" {
  set_time_limit(120s)
  (tab, other) = (open_tab("/"), open_tab("/"))
  (crew, mate) = ("Crew: variation only", "Mate: adds deviation")
  problems = [(1, "Heading", crew), (1, "Steer", crew), (1, "Steer", mate), (2, "Steer", mate)]
  for index, (chart, exercise, level) in problems {
    choose(tab, chart, exercise, level)
    expect tab.value("Heading by compass") == ""
    tab.type("Heading by compass", "{index}")
  }

  other.type("Heading by compass", "99")
  tab.reload()
  for index, (chart, exercise, level) in problems {
    choose(tab, chart, exercise, level)
    expect tab.value("Heading by compass") == "{index}"
  }

  other.reload()
  expect other.value("Heading by compass") == "99"
}

test "an answer that was sailed is still there after a reload, and isn't logged again" {
  tab = open_tab("/")
  steer(tab, "124", "76")
  tab.reload()
  expect verdict(tab) == [] and tab.value("Heading by compass") == "124"
  tab.click("Logbook")
  expect logbook_rows(tab) == ["1 Chart 1 Heading, crew Passed"]
}

test "a plot that can't be read is left out, and one that can't be kept is still on the page" {
  tab = open_tab("/")
  unreadable = each("lines", `{"marks":[],"written":{"legs":[]}}`)
  tab.store(:session, "plot/1/heading/crew", unreadable)
  tab.reload()
  tab.set_storage_full(true)
  tab.click("Rule a line")
  steer(tab, "124", "76")
  expect verdict(tab) == ["Passed"] and tab.count(css(".mark")) == 1
}
