import test_tabs { css, open_tab }
import ../testing/mornings { eventful_morning, wedding_morning }
import ../testing/page_steps { assemble, play_on, promise, resume }
import ../testing/stewards { govern }

with test_tabs

test "each promise is marked in its bay on the days that it's owed" {
  tab = open_tab("/")
  promise(tab, "Rain", "By", "3rd of Spring")
  promise(tab, "Dry weather", "Every day through", "4th of Spring")
  expect tab.texts(css(".in-middle .mark")) == ["2", "2", "1", "2", "2"]
  expect tab.count(css(".mark")) == 5
  expect tab.attribute(css(".day-4 .mark"), "data-tip")
    == "No. 2: “I will keep Underboard dry every day through the 4th of Spring.”"
  expect tab.texts(css(".leaf > b")).join(" ")
    == "Almanac Today 2nd 3rd 4th 5th 6th Summer 2nd 3rd 4th 5th 6th"
  expect tab.count(css(".clashing")) == 1 and tab.count(css(".day-3 .in-middle.clashing")) == 1
}

test "a promise that's waiting is marked from tomorrow, and isn't yet a clash" {
  tab = open_tab("/")
  promise(tab, "Vent open", "Every day through", "2nd of Spring")
  tab.type("Condition", "If rain falls on Banister")
  assemble(tab, "Dry weather", "Every day through", "3rd of Spring")
  expect tab.texts(css(".caution")) == [
    "The clerk: On the 2nd of Spring, No. 1 (Hob Saltcellar) needs the Middle vent open, and this needs it shut. It all hangs on a condition.",
  ]
  tab.click("Seal the promise")
  expect tab.texts(css(".day-1 .mark")) == ["1"] and tab.texts(css(".mark.waiting")) == ["2", "2"]
  expect tab.count(css(".clashing")) == 0
}

test "a promise that ended early leaves the almanac" {
  tab = resume(eventful_morning())
  expect tab.texts(css(".mark")) == ["5"] and tab.count(css(".day-7 .in-west .mark")) == 1
}

test "the wind blows on the night that the almanac gives" {
  tab = resume(wedding_morning())
  expect tab.texts(css(".day-3 .wind")) == ["← west"]
    and tab.texts(css(".day-7 .wind")) == ["east →"]
  tab.click("West vent")
  play_on(tab, 1)
  expect ["west", "middle", "east"].map(bay => tab.count(css(".drawn-{bay} .puff"))) == [5, 4, 0]
}

test "all twelve days show without scrolling sideways, and their words fit" {
  set_time_limit(120s)
  tab = resume(govern(1, :careful, until_day: 13))

  // The days are narrowest at 801 and at 1121, just before the layout changes.
  for width in [801, 1060, 1121, 1180, 1250] {
    tab.resize(width, 800)
    expect not tab.overflows_horizontally(css(".leaves"))
    expect not tab.overflows_horizontally(css("html"))
    (frame, last) = (tab.bounding_box(css(".planner")), tab.bounding_box(css(".day-24")))
    expect last.x + last.width <= frame.x + frame.width
    expect tab.bounding_boxes(css(".words, .mark, .jotting")).all(box => box.width < last.width)
  }
}
