import test_tabs { css, open_tab, wait }

with test_tabs

test "the bin moves only while the handle is held" {
  tab = open_tab("/")
  wait(1s)
  expect tab.texts(css(".distance")) == ["0 m"]
  tab.click("Take the handle")
  wait(2s)
  tab.click("Let go")
  wait(2s)
  expect tab.texts(css(".distance")) == ["3 m"]
  tab.click("Start over")
  expect tab.texts(css(".distance")) == ["0 m"]
}
