import test_tabs { css, open_tab }

with test_tabs

test "an address that leads nowhere offers a new search" {
  tab = open_tab(each("/nowhere", "/?ask=some.US.grant"))
  expect tab.count(css("table")) == 0
  tab.click("Start a new search")
  expect tab.count(css("#matches table")) == 1
}
