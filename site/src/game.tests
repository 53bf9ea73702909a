// What all of the game's questions share: where they open, and what becomes of a yes that another
// tab has overtaken. Each one's words are tested with the view that has its button.
import test_tabs { BrowserTab, css, open_tab }
import ./testing/mornings { wedding_morning }
import ./testing/page_steps {
  begin_anew, loyalties, open_and_promise_both, play_on, promise, resume, save_in, yes_to_grace,
}
import ./testing/stewards { govern }

with test_tabs

const title = css("dialog h2")
const detail = css("dialog p")
const buttons = css("dialog .confirm-buttons")

// Returns the top and the bottom of the part of the dialog where words can be read.
fn readable(tab: BrowserTab) -> (F64, F64) {
  frame = tab.bounding_box(css("dialog"))
  (frame.y, min(frame.y + frame.height, tab.bounding_box(buttons).y))
}

fn shows_title(tab: BrowserTab) -> Bool {
  ((top, bottom), box) = (readable(tab), tab.bounding_box(title))
  top <= box.y and box.y + box.height <= bottom
}

test "on a phone held sideways, the clerk's question opens at her warning of a clash" {
  set_time_limit(120s)
  tab = open_tab("/")
  tab.resize(740, 300)
  promise(tab, "Rain", "By", "2nd of Spring")
  promise(tab, "Dry weather", "On", "2nd of Spring")
  play_on(tab, 1)
  tab.click("Play the day")
  expect tab.texts(detail)[0].starts_with(
    "Today, No. 1 (Hob Saltcellar) needs the Middle vent open, and No. 2 (Wren Trestle) needs it shut."
  )

  // The warning takes two or three lines, of 22 pixels each.
  expect shows_title(tab) and tab.bounding_box(detail).y + 66.0 <= readable(tab).1
  tab.click("Wait")
  tab.click("Play the day")
  tab.click("Play it anyway")
  expect tab.is_visible("Next morning")
}

test "every question opens at its title, scrolls to its end, and takes Enter as a no" {
  set_time_limit(120s)
  opener = each(
    "Play the day",
    "Beg a day’s grace for No. 2",
    "Beg release from No. 2",
    "Abdicate",
    "Begin a new reign",
  )
  var start = wedding_morning()
  if opener == "Begin a new reign" { start.abdicate() }
  tab = resume(start)
  save = save_in(tab)

  // Each question is left scrolled to its end, and has to start over the next time.
  for (width, height) in [(740, 300), (568, 170), (320, 200)] {
    tab.resize(width, height)
    tab.click(opener)
    expect shows_title(tab)

    tab.scroll_by(css("dialog"), 0.0, 2000.0)
    ((top, bottom), words) = (readable(tab), tab.bounding_box(detail))
    expect top + 22.0 <= words.y + words.height <= bottom
    for button in tab.bounding_boxes(css("dialog button")) {
      expect top <= button.y and button.y + button.height <= F64(height)
    }

    tab.press("enter")
    expect tab.count(css("dialog")) == 0 and save_in(tab) == save
  }
}

test "a yes doesn't play a day that another tab has changed since the question" {
  tab = resume(wedding_morning())
  tab.click("Play the day")
  open_tab("/").click("Middle vent")
  tab.click("Play it anyway")
  expect tab.is_visible("That moment has passed, Steward.") and tab.is_visible("Play the day")
}

test "two tabs that both say yes to one day play it once" {
  (tab, other) = (resume(wedding_morning()), open_tab("/"))
  tab.click("Play the day")
  other.click("Play the day")
  other.click("Play it anyway")
  other.click("Next morning")
  tab.click("Play it anyway")
  expect tab.is_visible("That moment has passed, Steward.")
  expect tab.is_visible("day 4 of 24") and tab.is_visible("Play the day")
  expect other.is_visible("day 4 of 24") and other.is_visible("Play the day")
}

test "two tabs that both say yes to one grace pay for it once" {
  (tab, other) = (open_and_promise_both(), open_tab("/"))
  tab.click("Beg a day’s grace for No. 2")
  page_steps.beg_grace(other, 2)
  tab.click(yes_to_grace)
  expect tab.is_visible("That moment has passed, Steward.")
  expect loyalties(tab) == "35 35 41 38 35 35"
  expect tab.texts(css(".day-3 .mark")) == ["1"] and tab.texts(css(".day-4 .mark")) == ["2"]
}

test "a late yes doesn't erase the reign that another tab has begun" {
  (tab, other) = (resume(govern(1, :glib)), open_tab("/"))
  tab.click("Begin a new reign")
  begin_anew(other)
  promise(other, "Rain", "By", "3rd of Spring")
  tab.click("Begin anew")
  expect tab.is_visible("That moment has passed, Steward.")
  expect other.texts(css(".ledger q")) == ["I will bring rain to Trencher by the 3rd of Spring."]
}
