import test_tabs { css, open_tab }
import ../testing/mornings { wedding_morning }
import ../testing/moves { answer_as_asked, pass_day }
import ../testing/page_steps { assemble, resume }

with test_tabs

test "petitioners come one at a time, and a refusal costs their village" {
  tab = open_tab("/")
  expect tab.is_visible("Hob Saltcellar") and tab.is_visible("A petition · 1 more waiting")
  expect tab.texts(css(".request")) == ["★ Rain by the 3rd of Spring"]
  tab.click("Refuse (−3)")
  expect tab.is_visible("Wren Trestle") and tab.is_visible("A petition")
  expect tab.texts(css(".loyalty")) == ["35", "35", "32", "35", "35", "35"]
}

test "a returning petitioner quotes the last promise that they were given" {
  var reign = wedding_morning()
  while reign.audience.first()?.person != :hob {
    if reign.audience.is_empty() {
      pass_day(edit reign, may_clash: true)
    } else {
      answer_as_asked(edit reign)
    }
  }

  tab = resume(reign)
  expect tab.texts(css(".audience q")) == ["I will bring rain to Trencher by the 3rd of Spring."]
  expect tab.count(css(".audience .mood-angry")) == 1
}

test "a half-made promise isn't carried over when another tab answers its petitioner" {
  (tab, other) = (open_tab("/"), open_tab("/"))
  assemble(tab, "Rain", "By", "3rd of Spring")
  other.click("Refuse (−3)")
  expect tab.is_visible("Wren Trestle") and tab.is_visible("Choose a deed and a day.")
}
