// What the questions for grace and release say that a yes will do.
import test_tabs { BrowserTab, css, open_tab }
import ../testing/page_steps {
  beg_grace, loyalties, pencil, play_day, promise, promise_as_asked, resume, save_in,
  yes_to_release,
}
import ../testing/stewards { govern }

with test_tabs

const grace_for_1 = "Beg a day’s grace for No. 1"
const grace_for_2 = "Beg a day’s grace for No. 2"
const second_lapses = "No. 2 would never be triggered, at a cost of 6 in Underboard."

// Reads a question, says no, and returns whatever followed the sentence about its price.
fn warnings(tab: BrowserTab, button: Str) -> Text {
  saved = save_in(tab)
  tab.click(button)
  question = tab.texts(css("dialog p"))[0]
  tab.click("Stand by it")
  expect save_in(tab) == saved

  price_ends = if button.contains("grace") { "grace only once." } else { "once in your reign." }
  (question.cut_text(price_ends).1 else panic("it gave no price")).trim()
}

fn promise_if_first_is_kept(tab: BrowserTab, day: Str) {
  tab.type("Condition", "If I keep my word to Hob Saltcellar (No. 1)")
  promise(tab, "Dry weather", "On", day)
}

test "the questions for grace and release say when you'd be deposed today" {
  set_time_limit(120s)
  tab = resume(govern(1, :idle, until_day: 20))
  promise_as_asked(tab)
  tab.type("Condition", "Come what may ★")
  promise(tab, "Vent open", "On", "4th of Winter")
  tab.click("Middle furnace")
  expect tab.texts(css(".loyalty"))[0] == "4"
  expect tab.has_text(css(".revolt"), "Banister would depose you on the 3rd of Winter.")

  deposal = "Banister would depose you today, if you then played the day as it stands."
  buttons = [grace_for_2, "Beg release from No. 2"]
  for button in buttons { expect warnings(tab, button) == deposal }
  tab.click("West furnace")
  for button in buttons { expect warnings(tab, button) == "" }
}

test "the question for grace names a promise that it would doom, whatever is pencilled" {
  (timing, day, expected) = each(
    ("On", "4th of Spring", second_lapses),
    ("On", "5th of Spring", ""),
    ("By", "4th of Spring", ""),
  )
  tab = open_tab("/")
  promise(tab, "Rain", timing, "3rd of Spring")
  promise_if_first_is_kept(tab, day)
  expect warnings(tab, grace_for_1) == expected
  pencil(tab, "3rd of Spring", ["Middle vent"])
  expect warnings(tab, grace_for_1) == expected
}

test "the question for a release names a promise that it would doom, which then lapses at that cost" {
  tab = open_tab("/")
  promise(tab, "Rain", "By", "3rd of Spring")
  promise_if_first_is_kept(tab, "4th of Spring")
  expect warnings(tab, "Beg release from No. 1") == second_lapses
  expect warnings(tab, "Beg release from No. 2") == ""

  tab.click("Beg release from No. 1")
  expect tab.has_text(css("dialog"), "It costs 8 loyalty")
  tab.click(yes_to_release)
  play_day(tab)
  expect tab.texts(css(".report .verdict")) == ["Never triggered −6"]
  expect loyalties(tab) == "35 35 33 31 35 35"
}

test "the question for grace gives a clash on the new day, as the desk then does" {
  tab = open_tab("/")
  promise(tab, "Rain", "On", "2nd of Spring")
  promise(tab, "Dry weather", "On", "3rd of Spring")
  clash = "On the 3rd of Spring, No. 1 (Hob Saltcellar) needs the Middle vent open, and No. 2 (Wren Trestle) needs it shut."
  expect warnings(tab, grace_for_1) == clash and warnings(tab, grace_for_2) == ""

  beg_grace(tab, 1)
  expect tab.texts(css(".clash")) == [clash] and loyalties(tab) == "35 35 38 41 35 35"
}
