import test_tabs { BrowserTab, css, open_tab, role, wait }
import ../helpers { logbook_rows, steer, stored_entry, verdict }

with test_tabs

// These tests wait, and have no need to draw each frame of a replay meanwhile.
fn open_still_tab() -> BrowserTab {
  tab = open_tab("/")
  tab.set_reduced_motion(true)
  tab
}

test "every try is logged, newest first, and outlasts a reload" {
  tab = open_still_tab()
  tab.click("Logbook")
  expect tab.has_text(role(:dialog), "Nothing is logged yet.")
  tab.click("Close")
  steer(tab, "100", "76")
  wait(1s)
  expect tab.count(css(".tick")) == 0
  tab.click("Back to my plot")
  steer(tab, "124", "76")
  wait(1s)
  tab.click("Steer")
  steer(tab, "061", "40")
  wait(1s)

  tab.reload()
  expect tab.texts(css("[role=tab]:has(.tick)")) == ["Heading"]
  tab.click("Logbook")
  expect tab.texts(css(".stats dd")) == ["2", "1", "0"]
  expect tab.texts(css(".habits li"))
    == ["Variation applied backward fitted your answers to 2 problems."]
  expect logbook_rows(tab) == [
    "3 Chart 1 Steer, crew Not close enough Variation applied backward",
    "2 Chart 1 Heading, crew Passed",
    "1 Chart 1 Heading, crew Aground on Kettle Rocks Variation applied backward",
  ]
}

test "a later visit opens where the last left off, and an entry leads back to its problem" {
  tab = open_still_tab()
  steer(tab, "124", "76")
  tab.click("Fix")
  tab.type("Level", "Mate: adds deviation")
  wait(1s)
  tab.visit("/")
  expect tab.address() == "/?chart=1&exercise=fix&level=mate" and tab.count(css(".tick")) == 0
  tab.click("Logbook")
  tab.click("Chart 1")
  expect tab.address() == "/?chart=1&exercise=heading&level=crew" and tab.count(role(:dialog)) == 0
}

test "two tabs write to one logbook, and each keeps its own problem" {
  (one, other) = (open_still_tab(), open_still_tab())
  other.click("Steer")
  steer(one, "124", "76")
  steer(other, "085", "40")
  wait(1s)
  one.click("Logbook")
  expect one.texts(css(".stats dd")) == ["2", "2", "2"]
}

test "an answer is still marked when the browser can't save it" {
  tab = open_still_tab()
  tab.set_storage_full(true)
  steer(tab, "124", "76")
  expect verdict(tab) == ["Passed"]
}

fn notices(tab: BrowserTab) -> List<Text> { tab.texts(css("dialog .alert, dialog .empty")) }

test "a logbook whose only entry is damaged says so, and isn't called empty" {
  tab = open_tab("/")
  tab.store_file("logbook/damaged", `{"sailed_at":`.bytes)
  tab.reload()
  tab.click("Logbook")
  expect notices(tab)
    == ["1 entry couldn't be read. It's still stored, but isn't shown or counted."]
}

fn damaged_entries() -> List<List<u8>> {
  [
    [],
    [0xff, 0xfe, 0x00],
    concat(["null"]),
    concat([stored_entry(1)[..40]]),
    concat([stored_entry(10_000)]),
    concat([stored_entry(1).replace("[]", `["unheard_of"]`)]),
  ]
}

test "each entry is either shown and totalled, or counted as unreadable and left as it is" {
  set_time_limit(120s)
  (sound, damaged) = (each(0, 2), damaged_entries()[..each(0, 2, 6)].list())
  tab = open_tab("/")
  for chart in 1..=sound {
    tab.store_file("logbook/sound-{chart}", stored_entry(chart).bytes)
  }

  for index, bytes in damaged { tab.store_file("logbook/damaged-{index}", bytes) }
  tab.reload()
  tab.click("Logbook")
  unread: List<Text> = if damaged.is_empty() {
    []
  } else {
    ["{damaged.size} entries couldn't be read. They're still stored, but aren't shown or counted."]
  }

  expect tab.texts(css("dialog .alert")) == unread
  expect tab.has_text(role(:dialog), "Nothing is logged yet") == (sound + damaged.size == 0)
  expect logbook_rows(tab).size == sound

  tab.click("Close")
  steer(tab, "100", "76")
  tab.reload()
  tab.click("Logbook")
  expect notices(tab) == unread
  expect tab.texts(css(".stats dd")) == ["{sound + 1}", "{sound}", "{sound}"]
  for index, bytes in damaged {
    expect tab.stored_file("logbook/damaged-{index}")?.body == bytes
  }
}

test "sixty sailings are each logged once, beside an entry that's damaged" {
  set_time_limit(240s)
  tab = open_still_tab()
  tab.store_file("logbook/damaged", `{"sailed_at":`.bytes)
  tab.reload()
  steer(tab, "100", "76")
  tab.click("Back to my plot")
  tab.type("Heading by compass", "124")
  for _ in 0..59 {
    // Entries are ordered by their times, and a test's clock stands still until it waits.
    wait(10ms)
    tab.press_in("Sail it", "enter")
    tab.press_in("Back to my plot", "enter")
  }

  tab.click("Fix")
  tab.reload()
  tab.click("Logbook")
  expect tab.texts(css(".stats dd")) == ["1", "1", "0"]
  expect tab.has_text(css("dialog .alert"), "1 entry couldn't be read.")
  expect logbook_rows(tab)[0] == "60 Chart 1 Heading, crew Passed"
  tab.click("Entry")
  expect logbook_rows(tab)[..2] == [
    "1 Chart 1 Heading, crew Aground on Kettle Rocks Variation applied backward",
    "2 Chart 1 Heading, crew Passed",
  ]
}
