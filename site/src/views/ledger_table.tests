import test_tabs { css, open_tab }
import ../testing/mornings { eventful_morning }
import ../testing/page_steps { beg_release, play_day, promise, resume }

with test_tabs

test "the ledger follows a promise and the one that hangs on it to their ends" {
  tab = open_tab("/")
  expect tab.is_visible("You’ve promised nothing.")
  promise(tab, "Rain", "On", "2nd of Spring")
  tab.type("Condition", "If I break my word to Hob Saltcellar (No. 1)")
  promise(tab, "Dry weather", "On", "3rd of Spring")
  expect tab.texts(css(".ledger .verdict")) == ["Active", "Waiting"]
  expect tab.texts(css(".is-active")) == ["Active"] and tab.texts(css(".is-waiting")) == ["Waiting"]
  expect tab.texts(css(".ledger td small")) == ["Trencher", "Underboard"]

  beg_release(tab, 1)
  expect tab.texts(css(".ledger .verdict")) == ["Waiting", "Released"]
  expect not tab.is_visible("Beg release from No. 1")

  play_day(tab)
  expect tab.texts(css(".report .verdict")) == ["Never triggered −7"]
  expect tab.texts(css(".ledger .verdict")) == ["Released", "Never triggered"]
  expect tab.texts(css(".ledger q")) == [
    "I will bring rain to Trencher on the 2nd of Spring.",
    "If I break my word to Hob Saltcellar (No. 1) before the 3rd of Spring, I will keep Underboard dry on that day.",
  ]
}

test "the longest stamp keeps clear of the table's edge" {
  set_time_limit(120s)
  tab = resume(eventful_morning())
  for width in [360, 1280] {
    tab.resize(width, 800)
    stamp = tab.bounding_box(css(".ledger .is-never_triggered"))
    table = tab.bounding_box(css(".ledger table"))
    expect stamp.x + stamp.width + 8.0 <= table.x + table.width
  }
}
