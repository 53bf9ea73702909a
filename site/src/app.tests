import test_tabs { css, open_tab }
import ./playing { resume }
import ./rules/stewards { govern }

with test_tabs

test "the hall is drawn with each bay's own cloud and light" {
  tab = open_tab("/")
  expect tab.count(css(".drawn-west .puff")) == 3 and tab.count(css(".drawn-middle .puff")) == 1
  expect tab.count(css(".drawn-west .sunbeams.showing")) == 0
  expect tab.count(css(".drawn-east .sunbeams.showing")) == 1
  expect tab.texts(css(".drawn-middle text")) == ["Trencher", "Underboard"]
}

test "the court and the chronicle both fit a phone" {
  set_time_limit(120s)
  tab = resume(govern(1, :glib, until_day: 7))
  tab.resize(360, 740)
  expect not tab.overflows_horizontally(css("html"))
  tab.click("Abdicate")
  tab.click("Give them up")
  expect tab.is_visible("Begin a new reign") and not tab.overflows_horizontally(css("html"))
}
