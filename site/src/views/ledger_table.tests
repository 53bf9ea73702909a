import test_tabs { css, open_tab }
import ../playing { play_day, promise }

with test_tabs

test "the ledger follows a promise and the one that hangs on it to their ends" {
  tab = open_tab("/")
  expect tab.is_visible("You’ve promised nothing.")
  promise(tab, "Rain", "On", "2nd of Spring")
  tab.type("Condition", "If I break my word to Hob Saltcellar (No. 1)")
  promise(tab, "Dry weather", "On", "3rd of Spring")
  expect tab.texts(css(".ledger .verdict")) == ["Active", "Waiting"]
  expect tab.texts(css(".ledger td small")) == ["Trencher", "Underboard"]

  tab.click("Beg release from No. 1")
  tab.click(css("dialog button", text: "Beg release"))
  expect tab.texts(css(".ledger .verdict")) == ["Waiting", "Released"]
  expect not tab.is_visible("Beg release from No. 1")

  play_day(tab)
  expect tab.texts(css(".report .verdict")) == ["Never triggered −7"]
  expect tab.texts(css(".ledger .verdict")) == ["Released", "Never triggered"]
  expect tab.texts(css(".ledger q")) == [
    "I will bring rain to Trencher on the 2nd of Spring.",
    "If I break my word to Hob Saltcellar (No. 1) before the 3rd of Spring, I will keep Underboard dry on that day.",
  ]
}
