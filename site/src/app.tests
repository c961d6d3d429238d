import test_tabs { css, open_tab }

with test_tabs

test "each camp has its own tent" {
  tab = open_tab("/")
  expect tab.texts(css("#camp")) == ["Calving Ground"]
  tab.click("A Hurried Pitch")
  expect tab.texts(css("#camp")) == ["A Hurried Pitch"]
}
