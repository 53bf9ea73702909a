// Where the page is scrolled when a new reign begins.
import test_tabs { BrowserTab, css }
import ../playing { resume }
import ../rules/stewards { govern }

with test_tabs

const openers = [".date", ".scene", ".audience header", ".request"]

fn begin_anew(tab: BrowserTab) {
  tab.click("Begin a new reign")
  tab.click("Begin anew")
}

test "on a phone, a new reign opens with the date, the hall, the petitioner and the request in view" {
  set_time_limit(120s)
  has_abdicated = each(false, true)
  var reign = govern(1, :glib, until_day: if has_abdicated { 1 } else { 25 })
  if has_abdicated { reign.abdicate() }
  tab = resume(reign)
  tab.resize(390, 664)
  begin_anew(tab)
  for part in openers {
    box = tab.bounding_box(css(part))
    expect 0.0 <= box.y and box.y + box.height <= 664.0
  }
}
