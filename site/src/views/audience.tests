import test_tabs { css, open_tab }

with test_tabs

test "petitioners come one at a time, and a refusal costs their village" {
  tab = open_tab("/")
  expect tab.is_visible("Hob Saltcellar") and tab.is_visible("A petition · 1 more waiting")
  expect tab.texts(css(".request")) == ["★ Rain by the 3rd of Spring"]
  tab.click("Refuse (−3)")
  expect tab.is_visible("Wren Trestle") and tab.is_visible("A petition")
  expect tab.texts(css(".loyalty")) == ["35", "35", "32", "35", "35", "35"]
}
