// Where the page is scrolled when a new reign begins.
import test_tabs { css, open_tab }
import ../testing/page_steps { begin_anew, resume }
import ../testing/stewards { govern }

with test_tabs

const openers = [".date", ".scene", ".audience header", ".request"]

test "on a phone, a new reign opens with the date, the hall, the petitioner and the request in view" {
  set_time_limit(120s)
  has_abdicated = each(false, true)
  var reign = govern(1, :glib, until_day: if has_abdicated { 1 } else { 25 })
  if has_abdicated { reign.abdicate() }
  tab = resume(reign)
  tab.resize(390, 664)
  begin_anew(tab)
  for part in openers {
    box = tab.bounding_box(css(part))
    expect 0.0 <= box.y and box.y + box.height <= 664.0
  }
}

test "in any window, and whichever tab begins it, a new reign opens just as a first visit does" {
  set_time_limit(120s)
  (width, height) = each((390, 844), (740, 300), (1280, 500))
  first_visit = open_tab("/", browser: "another")
  first_visit.resize(width, height)

  tabs = [resume(govern(1, :glib)), open_tab("/")]
  for tab in tabs {
    tab.resize(width, height)
    tab.hover("Keep a copy")
    expect tab.bounding_box(css("h1")).y < 0.0
  }

  begin_anew(tabs[0])
  for tab in tabs {
    for part in [".date", ".scene", ".welcome"] {
      expect tab.bounding_box(css(part)).y == first_visit.bounding_box(css(part)).y
    }
  }
}
