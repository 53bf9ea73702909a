// Begging a day's grace or a release, from the ledger and from the clerk's desk, and what the
// question for each says that a yes will do.
import test_tabs { BrowserTab, css, open_tab }
import ../rules/reign { staged }
import ../rules/terms { Terms }
import ../testing/mornings { eventful_morning, eventful_words, wedding_morning }
import ../testing/moves { answer }
import ../testing/page_steps {
  abdicate, assemble, beg_grace, beg_release, loyalties, pencil, pencilled, play_day, play_on,
  predictions, promise, promise_as_asked, resume, save_in, yes_to_grace, yes_to_release,
}
import ../testing/stewards { govern }

with test_tabs

const offers = css(`button[aria-label^="Beg a day"]`)

test "grace is asked about first, lasts through a reload, and gives the cloud its day" {
  set_time_limit(120s)
  tab = open_tab("/")
  promise(tab, "Rain", "By", "2nd of Spring")
  saved = save_in(tab)
  tab.click("Beg a day’s grace for No. 1")
  expect tab.has_text(
    css("dialog"),
    "It costs 3 loyalty in Trencher, and makes this due by the 3rd of Spring.",
  )
  if each(true, false) { tab.click("Stand by it") } else { tab.press("escape") }
  expect save_in(tab) == saved and loyalties(tab) == "35 35 41 35 35 35"
  expect predictions(tab) == ["No. 1 (Hob Saltcellar) would be broken on the 2nd of Spring."]

  beg_grace(tab, 1)
  for _ in 0..2 {
    expect loyalties(tab) == "35 35 38 35 35 35" and tab.count(offers) == 0
    expect tab.texts(css(".day-3 .mark")) == ["1"] and tab.count(css(".mark")) == 1
    expect predictions(tab) == ["No. 1 (Hob Saltcellar) would be broken on the 3rd of Spring."]
    tab.reload()
  }

  pencil(tab, "3rd of Spring", ["Middle vent"])
  expect predictions(tab) == ["No. 1 (Hob Saltcellar) would be kept on the 3rd of Spring."]
  play_on(tab, 2)
  expect tab.texts(css(".ledger .verdict")) == ["Active"]
  play_day(tab)
  expect tab.texts(css(".report .verdict")) == ["Kept +2"] and tab.texts(css(".loyalty"))[2] == "40"
}

test "the pencilling stays on the old day, which no longer keeps a promise that was due on it" {
  tab = open_tab("/")
  promise(tab, "Rain", "On", "3rd of Spring")
  pencil(tab, "3rd of Spring", ["Middle vent"])
  beg_grace(tab, 1)
  expect pencilled(tab, "3rd of Spring") == ["Middle vent"]
  expect tab.texts(css(".grace")) == ["With a day’s grace, due on the 4th of Spring."]
  expect predictions(tab) == ["No. 1 (Hob Saltcellar) would be broken on the 4th of Spring."]
  tab.click("Rub out the plan")
  pencil(tab, "4th of Spring", ["Middle vent"])
  expect predictions(tab) == ["No. 1 (Hob Saltcellar) would be kept on the 4th of Spring."]
}

test "the desk offers grace just when a promise will be broken, and breaking it later costs the same" {
  tab = open_tab("/")
  on_desk = css(".desk button", text: "Beg a day’s grace")
  promise(tab, "Rain", "By", "3rd of Spring")
  expect tab.texts(css(".desk .verdict")) == ["Not done yet"] and tab.count(on_desk) == 0
  play_on(tab, 2)
  tab.click("Middle vent")
  expect tab.texts(css(".desk .verdict")) == ["Will be kept"] and tab.count(on_desk) == 0
  tab.click("Middle vent")
  expect tab.texts(css(".desk .verdict")) == ["Will be broken"]

  tab.click(on_desk)
  tab.click(yes_to_grace)
  expect tab.texts(css(".desk .verdict")) == ["Not done yet"]
  play_on(tab, 1)
  expect tab.texts(css(".desk .verdict")) == ["Will be broken"] and tab.count(offers) == 0
  play_day(tab)
  expect tab.texts(css(".report .verdict")) == ["Broken −15"]
    and tab.texts(css(".loyalty"))[2] == "23"
}

test "a graced promise can still be released, at the same cost" {
  tab = open_tab("/")
  promise(tab, "Rain", "By", "3rd of Spring")
  beg_grace(tab, 1)
  tab.click("Beg release from No. 1")
  expect tab.has_text(css("dialog"), "It costs 8 loyalty")
  tab.click(yes_to_release)
  expect loyalties(tab) == "35 35 30 35 35 35"
  abdicate(tab)
  expect tab.texts(css(".entries .verdict")) == ["Released"]
  expect tab.texts(css(".entries small")) == ["1st of Spring"]
}

test "no grace is offered for every day, for a promise that's waiting, or in the evening" {
  tab = open_tab("/")
  promise(tab, "Rain", "Every day through", "3rd of Spring")
  tab.type("Condition", "If rain falls on Banister")
  promise(tab, "Dry weather", "On", "3rd of Spring")
  expect tab.count(offers) == 0
  tab.click("West vent")
  play_day(tab)
  expect tab.count(offers) == 0

  tab.click("Next morning")
  expect tab.count(offers) == 1 and tab.texts(css(".loyalty"))[3] == "37"
  beg_grace(tab, 2)
  expect tab.texts(css(".loyalty"))[3] == "34"
  expect predictions(tab) == ["No. 2 (Wren Trestle) would be kept on the 4th of Spring."]
}

test "grace at a season's end is offered only once the next season is in the almanac" {
  (today, deadline, new_day) = each(
    (1, 6, some("1st of Summer")),
    (6, 12, none),
    (7, 12, some("1st of Autumn")),
    (22, 24, none),
  )
  terms = Terms { deed: :open_vent, timing: :on_day, deadline }
  var reign = staged(today, 0, 6, [terms])
  answer(edit reign, terms)
  tab = resume(reign)
  expect tab.count(offers) == Int(new_day is not none)
  day = new_day else return
  beg_grace(tab, 1)
  expect tab.texts(css(".grace")) == ["With a day’s grace, due on the {day}."]
  expect tab.texts(css(".day-{deadline + 1} .mark")) == ["1"]
}

test "a draft that hangs on a promise has to allow for its grace" {
  tab = open_tab("/")
  promise(tab, "Rain", "On", "2nd of Spring")
  tab.type("Condition", "If I break my word to Hob Saltcellar (No. 1)")
  assemble(tab, "Dry weather", "On", "3rd of Spring")
  expect tab.is_enabled("Seal the promise")
  beg_grace(tab, 1)
  expect tab.is_visible("That condition can’t come true in time. Choose a later deadline.")
  tab.click("4th of Spring")
  expect tab.has_text(css(".under-plan"), "would be set off on the 3rd of Spring")
}

// Returns the numbers of the promises for which the ledger has this button.
fn offered(tab: BrowserTab, button: Str) -> List<Int> {
  [1, 2, 3, 4, 5].filter(
    number => tab.is_visible(css(".ledger [aria-label='{button} No. {number}']"))
  )
}

test "a promise that has just been set off is offered neither grace nor a release until morning" {
  tab = open_tab("/")
  promise(tab, "Vent open", "By", "3rd of Spring")
  tab.type("Condition", "If I keep my word to Hob Saltcellar (No. 1)")
  promise(tab, "Dry weather", "On", "3rd of Spring")
  tab.click("Middle vent")
  play_day(tab)
  expect tab.texts(css(".report .remark"))[1]
    .ends_with("Well, it has happened, and now I hold you to it.")
  expect tab.texts(css(".ledger .verdict")) == ["Active", "Kept"]
  expect tab.count(css(".ledger .outcome button")) == 0

  tab.click("Next morning")
  expect offered(tab, "Beg a day’s grace for") == [2] and offered(tab, "Beg release from") == [2]
}

test "a village that has granted a release offers no other, and the other villages still do" {
  tab = resume(govern(1, :glib, until_day: 3))
  promise_as_asked(tab)
  expect tab.texts(css(".ledger td small"))
    == ["Trencher", "Underboard", "Threshold", "Footstool", "Threshold"]
  expect offered(tab, "Beg release from") == [1, 2, 3, 4, 5]

  beg_release(tab, 3)
  expect offered(tab, "Beg release from") == [1, 2, 4]
  expect offered(tab, "Beg a day’s grace for") == [1, 2, 4, 5]
}

test "a release costs what the page says, and clears the clash" {
  tab = resume(wedding_morning())
  before = tab.texts(css(".loyalty"))[2].to_int() else panic("not a number")
  tab.click(css(".desk button", text: "Beg release"))
  tab.click("Stand by it")
  expect tab.count(css(".clash")) == 1

  tab.click(css(".desk button", text: "Beg release"))
  expect tab.has_text(css("dialog"), "It costs 8 loyalty, and Trencher will do it only once")
  tab.click(yes_to_release)
  expect tab.count(css(".clash")) == 0 and tab.texts(css(".loyalty"))[2] == "{before - 8}"
  tab.click("Play the day")
  expect not tab.is_visible("Play it anyway")
}

test "begging release quotes the promise that was picked, and releases just that one" {
  tab = resume(eventful_morning())
  tab.type("Condition", "Come what may")
  promise(tab, "Sunshine", "On", "2nd of Summer")
  tab.click("Beg release from No. 5")
  expect tab.has_text(css("dialog"), "Beg Bram Bristle to release you?")
  expect tab.has_text(css("dialog"), "“{eventful_words[4]}”")
  tab.click(yes_to_release)
  expect tab.texts(css(".ledger .verdict"))
    == ["Active", "Kept", "Never triggered", "Broken", "Released", "Released"]
  expect tab.texts(css(".ledger q"))[1..] == eventful_words
}

const grace_for_1 = "Beg a day’s grace for No. 1"
const grace_for_2 = "Beg a day’s grace for No. 2"
const second_lapses = "No. 2 would never be triggered, at a cost of 6 in Underboard."

// Reads a question, says no, and returns whatever followed the sentence about its price.
fn warnings(tab: BrowserTab, button: Str) -> Text {
  saved = save_in(tab)
  tab.click(button)
  question = tab.texts(css("dialog p"))[0]
  tab.click("Stand by it")
  expect save_in(tab) == saved

  price_ends = if button.contains("grace") { "grace only once." } else { "once in your reign." }
  (question.cut_text(price_ends).1 else panic("it gave no price")).trim()
}

fn promise_if_first_is_kept(tab: BrowserTab, day: Str) {
  tab.type("Condition", "If I keep my word to Hob Saltcellar (No. 1)")
  promise(tab, "Dry weather", "On", day)
}

test "the questions for grace and release say when you'd be deposed today" {
  set_time_limit(120s)
  tab = resume(govern(1, :idle, until_day: 20))
  promise_as_asked(tab)
  tab.type("Condition", "Come what may ★")
  promise(tab, "Vent open", "On", "4th of Winter")
  tab.click("Middle furnace")
  expect tab.texts(css(".loyalty"))[0] == "4"
  expect tab.has_text(css(".revolt"), "Banister would depose you on the 3rd of Winter.")

  deposal = "Banister would depose you today, if you then played the day as it stands."
  buttons = [grace_for_2, "Beg release from No. 2"]
  for button in buttons { expect warnings(tab, button) == deposal }
  tab.click("West furnace")
  for button in buttons { expect warnings(tab, button) == "" }
}

test "the question for grace names a promise that it would doom, whatever is pencilled" {
  (timing, day, expected) = each(
    ("On", "4th of Spring", second_lapses),
    ("On", "5th of Spring", ""),
    ("By", "4th of Spring", ""),
  )
  tab = open_tab("/")
  promise(tab, "Rain", timing, "3rd of Spring")
  promise_if_first_is_kept(tab, day)
  expect warnings(tab, grace_for_1) == expected
  pencil(tab, "3rd of Spring", ["Middle vent"])
  expect warnings(tab, grace_for_1) == expected
}

test "the question for a release names a promise that it would doom, which then lapses at that cost" {
  tab = open_tab("/")
  promise(tab, "Rain", "By", "3rd of Spring")
  promise_if_first_is_kept(tab, "4th of Spring")
  expect warnings(tab, "Beg release from No. 1") == second_lapses
  expect warnings(tab, "Beg release from No. 2") == ""

  tab.click("Beg release from No. 1")
  expect tab.has_text(css("dialog"), "It costs 8 loyalty")
  tab.click(yes_to_release)
  play_day(tab)
  expect tab.texts(css(".report .verdict")) == ["Never triggered −6"]
  expect loyalties(tab) == "35 35 33 31 35 35"
}

test "the question for grace gives a clash on the new day, as the desk then does" {
  tab = open_tab("/")
  promise(tab, "Rain", "On", "2nd of Spring")
  promise(tab, "Dry weather", "On", "3rd of Spring")
  clash = "On the 3rd of Spring, No. 1 (Hob Saltcellar) needs the Middle vent open, and No. 2 (Wren Trestle) needs it shut."
  expect warnings(tab, grace_for_1) == clash and warnings(tab, grace_for_2) == ""

  beg_grace(tab, 1)
  expect tab.texts(css(".clash")) == [clash] and loyalties(tab) == "35 35 38 41 35 35"
}
