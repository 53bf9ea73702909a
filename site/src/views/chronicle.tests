import test_tabs { css, open_tab }
import ../testing/mornings { eventful_morning, eventful_words, wedding_morning }
import ../testing/page_steps {
  abdicate, beg_release, begin_anew, loyalties, play_day, play_on, promise, promise_as_asked,
  resume,
}
import ../testing/stewards { govern }

with test_tabs

test "the chronicle quotes each promise, and says how it ended" {
  tab = resume(wedding_morning())
  play_on(tab, 1)
  abdicate(tab)
  expect tab.texts(css(".tallies li")) == ["1 Kept", "1 Broken", "0 Released", "0 Never triggered"]
  expect tab.is_visible("Steward the Sparing")
  expect tab.has_text(css(".account"), "On the 4th of Spring, you left the keys")
  expect tab.has_text(css(".account"), "You made 2 promises, and turned away 3 petitioners.")
  expect tab.texts(css(".chapter-spring .verdict")) == ["Broken", "Kept"]
  expect tab.texts(css(".chapter-spring small")) == ["3rd of Spring", "3rd of Spring"]
  expect tab.texts(css("q")) == [
    "I will bring rain to Trencher by the 3rd of Spring.",
    "I will keep Underboard dry on the 3rd of Spring.",
  ]
}

test "the chronicle, its tapestry and its copy each give all four endings, and the very words" {
  tab = resume(eventful_morning())
  abdicate(tab)
  holders = ["Hob Saltcellar", "Wren Trestle", "Gammer Latch", "Tansy Castor", "Bram Bristle"]
  endings: List<Text> = ["Kept", "Never triggered", "Broken", "Released", "Broken"]
  dates = ["2nd", "2nd", "3rd", "3rd", "4th"].map(nth => "{nth} of Spring")
  expect tab.texts(css(".tallies li")) == ["1 Kept", "2 Broken", "1 Released", "1 Never triggered"]
  expect tab.texts(css(".entries q")) == eventful_words
  expect tab.texts(css(".entries .verdict")) == endings
  expect tab.texts(css(".entries small")) == dates

  var entries = ""
  for i, words in eventful_words {
    expect tab.texts(css(".entries h3"))[i].starts_with("{holders[i]} No. {i + 1} ")
    expect tab.attribute(css(".strand-{i + 1}"), "data-tip") == "{endings[i]}: “{words}”"
    entries += "\nNo. {i + 1}, to {holders[i]}: “{words}”\n{endings[i]}, {dates[i]}.\n"
  }

  tab.click("Keep a copy")
  expect tab.downloads()[0].text().ends_with(entries)
}

test "abdicating breaks what's owed, and a new reign starts clean" {
  tab = open_tab("/")
  promise(tab, "Rain", "By", "3rd of Spring")
  tab.click("Abdicate")
  tab.click("Stay")
  abdicate(tab)
  expect tab.is_visible("Steward the Forsworn")
  expect tab.texts(css(".memorials small")) == [34, 34, 26, 34, 34, 34].map(n => "loyalty {n}")

  tab.click("Keep a copy")
  expect tab.downloads()[0]
    .text()
    .contains(
      "No. 1, to Hob Saltcellar: “I will bring rain to Trencher by the 3rd of Spring.”\nBroken, 1st of Spring."
    )

  begin_anew(tab)
  expect tab.is_visible("You’ve promised nothing.") and loyalties(tab) == "35 35 35 35 35 35"
}

test "a steward who is released from their one promise, and then abdicates, is the Slippery" {
  tab = open_tab("/")
  promise_as_asked(tab)
  beg_release(tab, 1)
  tab.click("Abdicate")
  expect tab.texts(css("dialog h2")) == ["Give up the keys?"]
  expect tab.texts(css("dialog p"))
    == ["Your reign ends today, and every active promise is broken."]

  tab.click("Give them up")
  expect tab.is_visible("Steward the Slippery")
  expect tab.has_text(css(".account"), "You made 1 promise, and turned away no petitioners.")
  expect tab.texts(css(".remark"))[0].ends_with("I let you off, but don’t ask Trencher again.")
  expect tab.texts(css(".memorials li")) == [
    "Banister thinks it remembers you loyalty 35",
    "Threshold thinks it remembers you loyalty 35",
    "Trencher has named a damp patch for you loyalty 33",
    "Underboard thinks it remembers you loyalty 35",
    "Footstool thinks it remembers you loyalty 35",
    "Cushion thinks it remembers you loyalty 35",
  ]
}

test "an idle steward is deposed in winter, and the copy of the chronicle calls them the Silent" {
  tab = resume(govern(1, :idle, until_day: 20))
  play_day(tab)
  expect tab.texts(css(".news")).last()
    == "There are torches on the road from Banister. They’ve come for your keys."

  tab.click("Read the chronicle")
  tab.click("Keep a copy")
  file = tab.downloads()[0]
  lines = file.text().lines().map(line => Text(line))
  expect file.name == "chronicle.txt" and lines[0] == "The Chronicle of Steward the Silent"
  expect lines[2].contains("You made no promises, and turned away 31 petitioners.")
  expect lines[4..] == Village.all.map(village => "{village.title} burns you in effigy.")
}

test "the last day of winter leads to the chronicle of the whole year" {
  tab = resume(govern(1, :careful, until_day: 24))
  play_day(tab)
  tab.click("Read the chronicle")
  expect tab.has_text(css(".account"), "for a full year")
  expect Season.all.all(season => tab.count(css(".chapter-{season.name} q")) == 9)
  stamps = Ending.all.map(ending => "{tab.count(css(".verdict.is-{ending.name}"))}")
  expect tab.texts(css(".tallies b")) == stamps
}

test "one press of Begin a new reign doesn't erase the chronicle" {
  tab = resume(govern(1, :glib))
  quotations = tab.texts(css(".entries q"))
  tab.click("Begin a new reign")
  if each(true, false) { tab.click("Not yet") }
  tab.reload()
  expect not quotations.is_empty() and tab.texts(css(".entries q")) == quotations
}
