import test_tabs { css, open_tab }
import ./testing/page_steps { abdicate, assemble_as_asked, begin_anew, play_day, resume }
import ./testing/stewards { govern }

with test_tabs

// This is the example in README.md, press for press. Change the two together.
test "brewing the rain a day early keeps both of the first promises" {
  tab = open_tab("/")
  for deed in ["Rain", "Dry weather"] {
    tab.click(deed)
    tab.click(css(".days .asked", text: "3"))
    tab.click("Seal the promise")
  }

  expect tab.has_text(css(".clash"), "On the 3rd of Spring")
  expect tab.has_text(css(".bay-middle .cloud"), "Cloud 1")
  tab.click(css(".bay-middle button", text: "Furnace cold"))
  tab.click("Play the day")
  expect tab.texts(css(".coal b")) == ["5 sacks"] and tab.is_disabled("Middle vent")

  tab.click("Next morning")
  expect tab.is_visible("day 2 of 24") and tab.is_disabled("1st of Spring")
  expect tab.count(css(".drawn-middle .puff")) == 4
  for _ in 0..2 { tab.click("Refuse (−3)") }
  tab.click(css(".bay-middle button", text: "Vent shut"))
  tab.click("Play the day")
  expect tab.texts(css(".report q")) == ["I will bring rain to Trencher by the 3rd of Spring."]
  expect tab.texts(css(".report .verdict")) == ["Kept +2"]
  expect tab.texts(css(".changes li")) == ["Trencher +2"]

  tab.click("Next morning")
  expect tab.count(css(".clash")) == 0 and tab.is_visible("Bram Bristle")
  tab.click("Refuse (−3)")
  tab.click("Play the day")
  expect tab.texts(css(".report q")) == ["I will keep Underboard dry on the 3rd of Spring."]
  expect tab.count(css(".report .mood-pleased")) == 1
}

test "the court and the chronicle both fit a phone" {
  set_time_limit(120s)
  tab = resume(govern(1, :glib, until_day: 7))
  tab.resize(360, 740)
  expect not tab.overflows_horizontally(css("html"))
  abdicate(tab)
  expect tab.is_visible("Begin a new reign") and not tab.overflows_horizontally(css("html"))
}

test "the page survives someone who presses things at random" {
  set_time_limit(120s)
  tab = resume(govern(2, :careful, until_day: each(1, 12, 23)))
  expect tab.run_random_steps(40) succeeds
}

test "in a reign that's played from the page, each promise is chronicled as it was drafted" {
  set_time_limit(120s)
  tab = open_tab("/")
  var drafts = List<Text>()
  while not tab.is_visible("Begin a new reign") {
    while tab.is_visible("Seal the promise") {
      assemble_as_asked(tab)
      drafts.extend(tab.texts(css(".draft q")))
      tab.click("Seal the promise")
    }

    play_day(tab)
    expect tab.texts(css(".report q")).all(quotation => drafts.has(quotation))
    tab.click(css(".report button"))
  }

  expect drafts.size > 10 and tab.texts(css("q")) == drafts
}

test "on a phone, a new reign opens with the date, the hall, the petitioner and the request in view" {
  set_time_limit(120s)
  has_abdicated = each(false, true)
  var reign = govern(1, :glib, until_day: if has_abdicated { 1 } else { 25 })
  if has_abdicated { reign.abdicate() }
  tab = resume(reign)
  tab.resize(390, 664)
  begin_anew(tab)
  for part in [".date", ".scene", ".audience header", ".request"] {
    box = tab.bounding_box(css(part))
    expect 0.0 <= box.y and box.y + box.height <= 664.0
  }
}

test "in any window, and whichever tab begins it, a new reign opens just as a first visit does" {
  set_time_limit(120s)
  (width, height) = each((390, 844), (740, 300), (1280, 500))
  first_visit = open_tab("/", browser: "another")
  first_visit.resize(width, height)

  tabs = [resume(govern(1, :glib)), open_tab("/")]
  for tab in tabs {
    tab.resize(width, height)
    tab.hover("Keep a copy")
    expect tab.bounding_box(css("h1")).y < 0.0
  }

  begin_anew(tabs[0])
  for tab in tabs {
    for part in [".date", ".scene", ".welcome"] {
      expect tab.bounding_box(css(part)).y == first_visit.bounding_box(css(part)).y
    }
  }
}
