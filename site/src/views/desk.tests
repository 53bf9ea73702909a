import test_tabs { css, open_tab }
import ../testing/mornings { wedding_morning }
import ../testing/page_steps { open_and_promise_both, play_on, promise, resume, yes_to_release }

with test_tabs

const todays_clash = "Today, No. 1 (Hob Saltcellar) needs the Middle vent open, and No. 2 (Wren Trestle) needs it shut."

test "the clerk posts a clash as soon as it's in the ledger" {
  tab = open_tab("/")
  promise(tab, "Rain", "By", "3rd of Spring")
  expect tab.count(css(".clash")) == 0
  promise(tab, "Dry weather", "Every day through", "3rd of Spring")
  expect tab.texts(css(".clash")) == [
    "On the 3rd of Spring, No. 1 (Hob Saltcellar) needs the Middle vent open, and No. 2 (Wren Trestle) needs it shut.",
  ]
  expect tab.texts(css(".desk .verdict")) == ["Not done yet", "Holds for today"]
}

test "the clerk stops a day with a clash, and waiting leaves it unplayed" {
  tab = resume(wedding_morning())
  expect tab.texts(css(".clash")) == [todays_clash]
  expect tab.texts(css(".desk .verdict")) == ["Will be broken", "Will be kept"]
  tab.click("Middle vent")
  expect tab.texts(css(".desk .verdict")) == ["Will be kept", "Will be broken"]

  tab.click("Play the day")
  expect tab.has_text(css("dialog"), todays_clash)
  expect tab.has_text(
    css("dialog"),
    "You’ll break No. 2: “I will keep Underboard dry on the 3rd of Spring.”",
  )
  if each(true, false) { tab.click("Wait") } else { tab.press("escape") }
  expect tab.is_visible("Play the day")

  tab.click("Play the day")
  tab.click("Play it anyway")
  expect not tab.is_visible("Play the day")
}

test "two promises that clash for days on end are posted once, by the first of those days" {
  tab = open_tab("/")
  promise(tab, "Vent open", "Every day through", "3rd of Spring")
  promise(tab, "Vent shut", "Every day through", "3rd of Spring")
  expect tab.texts(css(".clash")) == [todays_clash] and tab.count(css(".clash.today")) == 1
  expect tab.texts(css(".desk q")) == [
    "I will have the Middle vent open every day through the 3rd of Spring.",
    "I will have the Middle vent shut every day through the 3rd of Spring.",
  ]
}

test "clashes in two bays are both on the desk, and both in the question" {
  tab = open_and_promise_both()
  play_on(tab, 1)
  tab.type("Condition", "Come what may")
  promise(tab, "Warmth", "Every day through", "5th of Spring")
  tab.click("West furnace")
  play_on(tab, 1)
  promise(tab, "Rain", "Every day through", "1st of Summer")

  western_clash =
    "Today, No. 3 (Gammer Latch) needs the West vent shut, and No. 4 (Bram Bristle) needs it open."
  expect tab.texts(css(".clash")) == [todays_clash, western_clash]
  tab.click("Play the day")
  expect tab.has_text(css("dialog"), todays_clash) and tab.has_text(css("dialog"), western_clash)
}

test "a release costs what the page says, and clears the clash" {
  tab = resume(wedding_morning())
  before = tab.texts(css(".loyalty"))[2].to_int() else panic("not a number")
  tab.click(css(".desk button", text: "Beg release"))
  tab.click("Stand by it")
  expect tab.count(css(".clash")) == 1

  tab.click(css(".desk button", text: "Beg release"))
  expect tab.has_text(css("dialog"), "It costs 8 loyalty, and Trencher will do it only once")
  tab.click(yes_to_release)
  expect tab.count(css(".clash")) == 0 and tab.texts(css(".loyalty"))[2] == "{before - 8}"
  tab.click("Play the day")
  expect not tab.is_visible("Play it anyway")
}

test "the clerk mentions whoever is still waiting" {
  tab = open_tab("/")
  tab.click("Play the day")
  expect tab.has_text(
    css("dialog"),
    "Wren Trestle is still waiting, and will take it as a refusal (−3).",
  )
}

test "a yes doesn't play a day that another tab has changed since the question" {
  tab = resume(wedding_morning())
  tab.click("Play the day")
  open_tab("/").click("Middle vent")
  tab.click("Play it anyway")
  expect tab.is_visible("That moment has passed, Steward.") and tab.is_visible("Play the day")
}

test "two tabs that both say yes to one day play it once" {
  (tab, other) = (resume(wedding_morning()), open_tab("/"))
  tab.click("Play the day")
  other.click("Play the day")
  other.click("Play it anyway")
  other.click("Next morning")
  tab.click("Play it anyway")
  expect tab.is_visible("That moment has passed, Steward.")
  expect tab.is_visible("day 4 of 24") and tab.is_visible("Play the day")
  expect other.is_visible("day 4 of 24") and other.is_visible("Play the day")
}
