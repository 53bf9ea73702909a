import test_tabs { css }
import ../testing/mornings { wedding_morning }
import ../testing/page_steps { abdicate, play_on, resume }
import ../testing/stewards { govern }

with test_tabs

const words = "I will bring rain to Trencher by the 3rd of Spring."
const note = "With a day’s grace, due by the 4th of Spring."

test "wherever a graced promise is shown, it has its very words and its new day" {
  var reign = wedding_morning()
  reign.beg_grace(1)
  tab = resume(reign)
  for place in [".ledger", ".desk"] {
    expect tab.texts(css("{place} q"))[0] == words and tab.texts(css("{place} .grace")) == [note]
  }

  expect tab.attribute(css(".day-4 .mark"), "data-tip") == "No. 1: “{words}” {note}"
  expect tab.name_of(css(".day-4 .mark")) == "No. 1: “{words}” {note}"
  tab.click("Beg release from No. 1")
  expect tab.has_text(css("dialog"), "“{words}” {note}")
  tab.click("Stand by it")

  play_on(tab, 1)
  tab.click("Play the day")
  expect tab.has_text(css("dialog"), "You’ll break No. 1: “{words}” {note}")
  tab.click("Play it anyway")
  expect tab.texts(css(".report q")) == [words] and tab.texts(css(".report .grace")) == [note]

  tab.click("Next morning")
  abdicate(tab)
  tab.click("Keep a copy")
  expect tab.texts(css(".entries q"))[0] == words and tab.texts(css(".entries .grace")) == [note]
  expect tab.attribute(css(".strand-1"), "data-tip") == "Broken: “{words}” {note}"
  expect tab.downloads()[0].text().contains("“{words}” {note}\nBroken, 4th of Spring.")
}

test "a petitioner who comes back has the new day under the old words" {
  var reign = govern(1, :careful, until_day: 13)
  reign.beg_grace(12)
  tab = resume(reign)
  expect tab.has_text(css(".memory q"), "before the 3rd of Autumn")
  expect tab.texts(css(".memory .grace")) == ["With a day’s grace, due by the 4th of Autumn."]
}

test "a doubter doesn't say that it never came to that, when leaving office broke the promise" {
  tab = resume(govern(1, :glib, until_day: 3))
  abdicate(tab)
  expect tab.texts(css(".entries .verdict"))[..3] == ["Broken", "Broken", "Never triggered"]
  expect tab.texts(css(".entries .remark"))[2]
    == "You told me, If I break my word to Hob Saltcellar (No. 1) before the 6th of Spring, "
      + "I will make Threshold warm afterward, by that day. "
      + "You did break it, and were gone before I could hold you to this."
}
