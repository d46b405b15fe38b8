import test_tabs { css, open_tab }

with test_tabs

test "pencil work and a half-written answer outlast a reload" {
  tab = open_tab("/")
  tab.click("Rule a line")
  tab.type("Heading by compass", "12")
  tab.reload()
  expect tab.count(css(".mark")) == 1 and tab.value("Heading by compass") == "12"
}
