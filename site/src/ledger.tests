import test_tabs { css, open_tab, wait }
import ./helpers { steer, stored_entry }

with test_tabs

test "a long logbook keeps every entry as it was, while two tabs each add one" {
  set_time_limit(240s)
  one = open_tab("/")
  for chart in 1..=260 { one.store_file("logbook/{chart}", stored_entry(chart).bytes) }
  one.reload()
  other = open_tab("/?exercise=steer")
  for tab in [one, other] { tab.set_reduced_motion(true) }
  steer(one, "100", "76")
  steer(other, "085", "40")
  wait(1s)
  one.reload()
  one.click("Logbook")
  expect one.texts(css(".stats dd")) == ["262", "261", "261"]
  expect one.texts(css("tbody tr:first-child td:first-child")) == ["262"]
}
