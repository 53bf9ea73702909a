import test_tabs { css, open_tab }
import ../rules/hall { Village }
import ../testing/mornings { wedding_morning }
import ../testing/moves { answer_all_as_asked }
import ../testing/page_steps {
  assemble_as_asked, open_and_promise_both, pencil, pencil_too_many_fires, pencilled, play_day,
  play_on, promise, resume,
}
import ../testing/stewards { govern }

with test_tabs

const todays_clash = "Today, No. 1 (Hob Saltcellar) needs the Middle vent open, and No. 2 (Wren Trestle) needs it shut."

test "the desk owes nothing on a quiet day, and then foresees a breach and the lapse that it brings" {
  tab = open_tab("/")
  expect tab.has_text(css(".desk"), "Nothing is owed today.")
  promise(tab, "Rain", "On", "2nd of Spring")
  tab.type("Condition", "If I keep my word to Hob Saltcellar (No. 1)")
  promise(tab, "Dry weather", "On", "3rd of Spring")
  play_day(tab)
  expect tab.texts(css(".news")) == ["A quiet day. The lamps are lit from the Stair to the Throne."]

  tab.click("Next morning")
  expect not tab.has_text(css(".desk"), "Nothing is owed today.")
  expect tab.texts(css(".desk h3"))
    == ["Hob Saltcellar No. 1 · Trencher, Middle", "Wren Trestle No. 2 · Underboard, Middle"]
  expect tab.texts(css(".desk .verdict")) == ["Will be broken", "Will never be triggered"]
  expect tab.texts(css(".desk .remark"))[1].ends_with("I’m still watching for it.")
}

test "the clerk posts a clash as soon as it's in the ledger" {
  tab = open_tab("/")
  promise(tab, "Rain", "By", "3rd of Spring")
  expect tab.count(css(".clash")) == 0
  promise(tab, "Dry weather", "Every day through", "3rd of Spring")
  expect tab.texts(css(".clash")) == [
    "On the 3rd of Spring, No. 1 (Hob Saltcellar) needs the Middle vent open, and No. 2 (Wren Trestle) needs it shut.",
  ]
  expect tab.texts(css(".desk .verdict")) == ["Not done yet", "Holds for today"]
}

test "the clerk stops a day with a clash, and waiting leaves it unplayed" {
  tab = resume(wedding_morning())
  expect tab.texts(css(".clash")) == [todays_clash]
  expect tab.texts(css(".desk .verdict")) == ["Will be broken", "Will be kept"]
  tab.click("Middle vent")
  expect tab.texts(css(".desk .verdict")) == ["Will be kept", "Will be broken"]

  tab.click("Play the day")
  expect tab.has_text(css("dialog"), todays_clash)
  expect tab.has_text(
    css("dialog"),
    "You’ll break No. 2: “I will keep Underboard dry on the 3rd of Spring.”",
  )
  if each(true, false) { tab.click("Wait") } else { tab.press("escape") }
  expect tab.is_visible("Play the day")

  tab.click("Play the day")
  tab.click("Play it anyway")
  expect not tab.is_visible("Play the day")
}

test "two promises that clash for days on end are posted once, by the first of those days" {
  tab = open_tab("/")
  promise(tab, "Vent open", "Every day through", "3rd of Spring")
  promise(tab, "Vent shut", "Every day through", "3rd of Spring")
  expect tab.texts(css(".clash")) == [todays_clash] and tab.count(css(".clash.today")) == 1
  expect tab.texts(css(".desk q")) == [
    "I will have the Middle vent open every day through the 3rd of Spring.",
    "I will have the Middle vent shut every day through the 3rd of Spring.",
  ]
}

test "clashes in two bays are both on the desk, and both in the question" {
  tab = open_and_promise_both()
  play_on(tab, 1)
  tab.type("Condition", "Come what may")
  promise(tab, "Warmth", "Every day through", "5th of Spring")
  tab.click("West furnace")
  play_on(tab, 1)
  promise(tab, "Rain", "Every day through", "1st of Summer")

  western_clash =
    "Today, No. 3 (Gammer Latch) needs the West vent shut, and No. 4 (Bram Bristle) needs it open."
  expect tab.texts(css(".clash")) == [todays_clash, western_clash]
  tab.click("Play the day")
  expect tab.has_text(css("dialog"), todays_clash) and tab.has_text(css("dialog"), western_clash)
}

test "the clerk mentions whoever is still waiting" {
  tab = open_tab("/")
  tab.click("Play the day")
  expect tab.has_text(
    css("dialog"),
    "Wren Trestle is still waiting, and will take it as a refusal (−3).",
  )
}

test "the clerk sees a revolt coming, and the chronicle records it" {
  tab = resume(govern(1, :glib, until_day: govern(1, :glib).day))
  tab.click("Play the day")
  expect tab.has_text(css("dialog"), "will have no loyalty left, and will depose you.")
  tab.click("Play it anyway")
  rebel = Village.all[tab.texts(css(".loyalty")).find("0") else panic("no village is at 0")]
  tab.click("Read the chronicle")
  expect tab.has_text(css(".account"), "{rebel.title} rose against you")
  expect tab.has_text(css(".memorials"), "{rebel.title} burns you in effigy")
}

test "the clerk names each promise that a deposal will break, as the chronicle then does" {
  set_time_limit(120s)
  var reign = govern(1, :glib, until_day: 13)
  answer_all_as_asked(edit reign)
  tab = resume(reign)
  tab.click("Play the day")
  words = reign.ledger.promises.map(made => "No. {made.number}: “{made.pledge.words}”")
  expect tab.texts(css("dialog p"))[0].ends_with(
    "You’ll break {words[14]} You’ll break {words[19]} "
      + "Threshold will have no loyalty left, and will depose you. "
      + "The deposal will break {words[16]} The deposal will break {words[18]}"
  )
  expect not tab.has_text(css("dialog"), "break No. 18")

  tab.click("Play it anyway")
  tab.click("Read the chronicle")
  endings = tab.texts(css(".entries .notes"))
  expect endings.count(ending => ending == "Broken 1st of Autumn") == 4
  expect [15, 17, 19, 20].all(number => endings[number - 1] == "Broken 1st of Autumn")
  expect endings[17] == "Never triggered 1st of Autumn"
}

test "the clerk names a promise that's set off on the evening of a deposal, which breaks it" {
  set_time_limit(120s)
  tab = resume(govern(1, :idle, until_day: 20))
  assemble_as_asked(tab)
  words = tab.texts(css(".draft q"))[0]
  tab.click("Seal the promise")
  tab.click("Play the day")
  expect tab.texts(css("dialog p"))[0].ends_with(
    "Banister will have no loyalty left, and will depose you. The deposal will break No. 1: “{words}”"
  )
  tab.click("Play it anyway")
  tab.click("Read the chronicle")
  expect tab.texts(css(".entries .notes")) == ["Broken 2nd of Winter"]
}

test "the desk names the furnace that the coal didn't reach, until it's lit" {
  tab = open_tab("/")
  pencil_too_many_fires(tab)
  play_on(tab, 2)
  tab.reload()
  expect tab.texts(css(".levers button"))[2..]
    == ["Vent shut", "Furnace lit", "Vent open", "No coal"]
  expect tab.texts(css(".left-cold"))
    == ["The East furnace was left cold this morning, for want of coal."]
  expect tab.is_disabled("East furnace, 3rd of Spring")
  expect tab.is_enabled("East furnace, 4th of Spring")

  pencil(tab, "3rd of Spring", ["Middle furnace", "East furnace"])
  expect pencilled(tab, "3rd of Spring") == ["East vent", "East furnace"]
  expect tab.count(css(".left-cold")) == 0
}
