import test_tabs { css, open_tab }

with test_tabs

test "the hall is drawn with each bay's own cloud and light" {
  tab = open_tab("/")
  expect tab.count(css(".drawn-west .puff")) == 3 and tab.count(css(".drawn-middle .puff")) == 1
  expect tab.count(css(".drawn-west .sunbeams.showing")) == 0
  expect tab.count(css(".drawn-east .sunbeams.showing")) == 1
  expect tab.texts(css(".drawn-middle text")) == ["Trencher", "Underboard"]
}
