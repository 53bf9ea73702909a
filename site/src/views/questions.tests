// Where a question opens, in a window that's too short for it.
import test_tabs { BrowserTab, css, open_tab }
import ../testing/mornings { wedding_morning }
import ../testing/page_steps { play_on, promise, resume, save_in }

with test_tabs

const title = css("dialog h2")
const detail = css("dialog p")
const buttons = css("dialog .confirm-buttons")

// Returns the top and the bottom of the part of the dialog where words can be read.
fn readable(tab: BrowserTab) -> (F64, F64) {
  frame = tab.bounding_box(css("dialog"))
  (frame.y, min(frame.y + frame.height, tab.bounding_box(buttons).y))
}

fn shows_title(tab: BrowserTab) -> Bool {
  ((top, bottom), box) = (readable(tab), tab.bounding_box(title))
  top <= box.y and box.y + box.height <= bottom
}

test "on a phone held sideways, the clerk's question opens at her warning of a clash" {
  set_time_limit(120s)
  tab = open_tab("/")
  tab.resize(740, 300)
  promise(tab, "Rain", "By", "2nd of Spring")
  promise(tab, "Dry weather", "On", "2nd of Spring")
  play_on(tab, 1)
  tab.click("Play the day")
  expect tab.texts(detail)[0].starts_with(
    "Today, No. 1 (Hob Saltcellar) needs the Middle vent open, and No. 2 (Wren Trestle) needs it shut."
  )

  // The warning takes two or three lines, of 22 pixels each.
  expect shows_title(tab) and tab.bounding_box(detail).y + 66.0 <= readable(tab).1
  tab.click("Wait")
  tab.click("Play the day")
  tab.click("Play it anyway")
  expect tab.is_visible("Next morning")
}

test "every question opens at its title, scrolls to its end, and takes Enter as a no" {
  set_time_limit(120s)
  opener = each(
    "Play the day",
    "Beg a day’s grace for No. 2",
    "Beg release from No. 2",
    "Abdicate",
    "Begin a new reign",
  )
  var reign = wedding_morning()
  if opener == "Begin a new reign" { reign.abdicate() }
  tab = resume(reign)
  saved = save_in(tab)

  // Each question is left scrolled to its end, and has to start over the next time.
  for (width, height) in [(740, 300), (568, 170), (320, 200)] {
    tab.resize(width, height)
    tab.click(opener)
    expect shows_title(tab)

    tab.scroll_by(css("dialog"), 0.0, 2000.0)
    ((top, bottom), words) = (readable(tab), tab.bounding_box(detail))
    expect top + 22.0 <= words.y + words.height <= bottom
    for button in tab.bounding_boxes(css("dialog button")) {
      expect top <= button.y and button.y + button.height <= F64(height)
    }

    tab.press("enter")
    expect tab.count(css("dialog")) == 0 and save_in(tab) == saved
  }
}
