import test_tabs { BrowserTab, css, open_tab }
import ../helpers { steer }

with test_tabs

fn open(exercise: Str) -> BrowserTab { open_tab("/?exercise={exercise}&level=navigator") }
fn titles(tab: BrowserTab) -> List<Text> { tab.texts(css(".listing h3")) }
fn rows(tab: BrowserTab) -> List<Text> { tab.texts(css(".listing tbody tr:has(td:nth-child(3))")) }
fn marked(tab: BrowserTab) -> List<Text> { tab.texts(css(".listing tr:has(mark)")) }

test "each exercise has just the tables that it needs, and the other levels have none" {
  tab = open_tab("/")
  expect titles(tab) == []
  tab.type("Level", "Navigator: adds tables")
  expect titles(tab) == ["Deviation card"] and tab.is_visible("slack")
  card = rows(tab)
  tab.click("Fix")
  expect titles(tab) == [] and tab.is_visible("Steering compass deviation")
  for exercise in ["Estimate", "Steer", "Passage"] {
    tab.click(exercise)
    expect titles(tab) == ["Tidal streams", "Deviation card"] and rows(tab)[13..] == card
    expect not tab.is_visible("Steering compass deviation") and not tab.is_visible("Tidal stream")
  }
}

// 2050 summer time is 4 h 38 min after high water, 3.1 m is halfway to springs, and the heading
// is 177°M.
test "the working marks the rows that it reads, and nothing shows them while plotting" {
  tab = open("steer")
  expect tab.texts(css(".facts dd"))
    == ["5.0 kn", "2050 summer time", "1512 UT", "3.1 m", "from NE, 5° leeway", "12°W"]
  expect marked(tab) == [] and tab.count(css("#tide")) == 0
  tab.type("Heading by compass", "300")
  tab.type("Time in minutes", "45")
  plotting = tab.screen()

  tab.click("Sail it")
  tab.click("Show the working")
  expect tab.is_visible("2050 summer time, less an hour") and tab.count(css("#tide")) == 1
  expect tab.texts(css(".facts div")).has("Stream 106°T, 1.6 kn")
  expect marked(tab)
    == ["HW+5 (used) 106°T 2.1 1.1", "150°C (used) 6°E 156°M", "180°C (used) 6°E 186°M"]

  tab.click("Back to my plot")
  expect marked(tab) == [] and tab.count(css("#tide, .construction")) == 0
  expect tab.screen() == plotting
}

test "the tables are beside the chart, or below it on a phone, and never scroll sideways" {
  tab = open("steer")
  (width, height) = each((1280, 720), (320, 640))
  tab.resize(width, height)
  for is_sailed in [false, true] {
    if is_sailed {
      steer(tab, "300", "45")
      tab.click("Show the working")
    }

    expect not tab.overflows_horizontally(css("html"))
      and not tab.overflows_horizontally(css(".notebook"))
    chart = tab.bounding_box(css("svg.chart"))
    for place in 1..=2 {
      listing = ".listing:nth-child({place} of .listing)"
      box = tab.bounding_box(css("{listing} table"))
      expect box.x >= chart.x + chart.width or box.y >= chart.y + chart.height
      expect box.x + box.width <= F64(width)
      expect not tab.overflows_horizontally(css("{listing} :has(> table)"))
    }
  }
}
