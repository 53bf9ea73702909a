import test_tabs { css, open_tab }
import ./testing/page_steps { abdicate, assemble_as_asked, play_day, resume }
import ./testing/stewards { govern }

with test_tabs

test "the hall is drawn with each bay's own cloud and light" {
  tab = open_tab("/")
  expect tab.count(css(".drawn-west .puff")) == 3 and tab.count(css(".drawn-middle .puff")) == 1
  expect tab.count(css(".drawn-west .sunbeams.showing")) == 0
  expect tab.count(css(".drawn-east .sunbeams.showing")) == 1
  expect tab.texts(css(".drawn-middle text")) == ["Trencher", "Underboard"]
}

test "the court and the chronicle both fit a phone" {
  set_time_limit(120s)
  tab = resume(govern(1, :glib, until_day: 7))
  tab.resize(360, 740)
  expect not tab.overflows_horizontally(css("html"))
  abdicate(tab)
  expect tab.is_visible("Begin a new reign") and not tab.overflows_horizontally(css("html"))
}

test "the page survives someone who presses things at random" {
  set_time_limit(120s)
  tab = resume(govern(2, :careful, until_day: each(1, 12, 23)))
  expect tab.run_random_steps(40) succeeds
}

test "in a reign that's played from the page, each promise is chronicled as it was drafted" {
  set_time_limit(120s)
  tab = open_tab("/")
  var drafts = List<Text>()
  while not tab.is_visible("Begin a new reign") {
    while tab.is_visible("Seal the promise") {
      assemble_as_asked(tab)
      drafts.extend(tab.texts(css(".draft q")))
      tab.click("Seal the promise")
    }

    play_day(tab)
    expect tab.texts(css(".report q")).all(quotation => drafts.has(quotation))
    tab.click(css(".report button"))
  }

  expect drafts.size > 10 and tab.texts(css("q")) == drafts
}

test "on a phone, each village's name can be read, and stays in its own bay" {
  set_time_limit(120s)
  tab = open_tab("/")
  tab.resize(360, 740)
  hall = tab.bounding_box(css(".scene"))
  names = tab.bounding_boxes(css(".scene text"))
  expect names.size == 6
  for i, name in names {
    bay_start = hall.x + F64(i / 2) * hall.width / 3.0
    expect name.height >= 13.0 and not names[..i].any(other => other.overlaps(name))
    expect bay_start <= name.x and name.x + name.width <= bay_start + hall.width / 3.0
  }
}
