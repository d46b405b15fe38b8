import test_tabs { css, open_tab }
import ../helpers { sail_pin, steer, verdict }

with test_tabs

test "Skipper still gives its figures, with no tables, and the debrief shows them again" {
  tab = open_tab("/?chart=1&exercise=steer&level=skipper")
  given = tab.texts(css(".facts div"))
  expect given.has("Tidal stream sets 331°T at 1.8 kn")
    and given.has("Steering compass deviation 6°E")
  expect tab.count(css(".listing")) == 0

  steer(tab, "090", "30")
  expect tab.texts(css(".facts div")) == []
  tab.click("The question")
  expect tab.texts(css(".facts div")) == given and tab.count(css(".listing")) == 0
  expect verdict(tab).size == 1
}

test "at every level, the debrief has the whole question, with any tables" {
  level = each("crew", "mate", "skipper", "navigator")
  tab = open_tab("/?exercise=estimate&level={level}")
  question = css(".facts div, .listing small, .listing tr")
  given = tab.texts(question)
  expect tab.count(css(".listing")) == if level == "navigator" { 2 } else { 0 }

  sail_pin(tab, "20", "30")
  tab.click("The question")
  expect tab.texts(question) == given and verdict(tab).size == 1
}
