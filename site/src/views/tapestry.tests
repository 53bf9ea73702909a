import test_tabs { css, open_tab }
import ../testing/page_steps { abdicate, play_on, promise }

test "threads and weather are woven at the days when they happened" with test_tabs {
  tab = open_tab("/")
  promise(tab, "Rain", "On", "2nd of Spring")
  tab.type("Condition", "If I break my word to Hob Saltcellar (No. 1)")
  promise(tab, "Dry weather", "On", "3rd of Spring")
  tab.click("West vent")
  play_on(tab, 3)
  abdicate(tab)

  // The first three days are at 83, 121 and 159, and the Middle bay's lanes at 100 and 128.
  expect tab.attribute(css(".strand-1.is-broken .taut"), "x1") == "83"
  expect tab.attribute(css(".strand-1 .taut"), "x2") == "121"
  expect tab.attribute(css(".strand-2.is-kept .slack"), "x2") == "121"
  expect tab.attribute(css(".strand-2 .taut"), "x2") == "159"
  expect tab.attribute(css(".stitch"), "d") == "M121 100C155 100 87 128 121 128"
  expect tab.count(css(".sky")) == 9 and tab.count(css(".band-west .woven-rain")) == 1
  expect tab.count(css(".band-middle .woven-overcast")) == 1
}
