import test_tabs { css, open_tab }
import ../testing/page_steps {
  open_and_promise_both, pencil, pencilled, play_day, play_on, predictions, promise, resume,
}
import ../testing/stewards { govern }

with test_tabs

const wedding_clash = "No. 1 (Hob Saltcellar) and No. 2 (Wren Trestle) would clash over the Middle vent on the 3rd of Spring."

const demands =
  "No. 1 (Hob Saltcellar) needs the Middle vent open, and No. 2 (Wren Trestle) needs it shut."

test "a clash and two endings are forecast, and both promises still stand" {
  tab = open_and_promise_both()
  expect tab.texts(css(".outcomes li")) == [
    wedding_clash,
    "No. 1 (Hob Saltcellar) would be broken on the 3rd of Spring.",
    "No. 2 (Wren Trestle) would be kept on the 3rd of Spring.",
  ]
  expect tab.texts(css(".day-3 .jotting"))
    == ["No. 1 & No. 2 would clash", "No. 1 would be broken", "No. 2 would be kept"]
  expect tab.count(css(".jotting")) == 3
  expect tab.texts(css(".hall-side .verdict")) == ["Active", "Active"]
  expect tab.texts(css(".clash")) == ["On the 3rd of Spring, {demands}"]
}

test "a clash that the plan would avoid isn't forecast, and stays posted" {
  tab = open_and_promise_both()
  tab.click("Middle furnace")
  pencil(tab, "2nd of Spring", ["Middle vent"])
  expect tab.texts(css(".outcomes li")) == [
    "No. 1 (Hob Saltcellar) would be kept on the 2nd of Spring.",
    "No. 2 (Wren Trestle) would be kept on the 3rd of Spring.",
  ]
  expect tab.count(css(".clash")) == 1 and tab.count(css(".day-3 .clashing")) == 1

  tab.reload()
  play_on(tab, 1)
  expect tab.texts(css(".bay-middle button")) == ["Vent open", "Furnace cold"]
  play_day(tab)
  expect predictions(tab) == ["No. 2 (Wren Trestle) would be kept on the 3rd of Spring."]
}

test "a promise that the plan would set off brings its clash, and the clerk stops that day" {
  tab = open_tab("/")
  promise(tab, "Rain", "On", "3rd of Spring")
  tab.type("Condition", "If rain falls on Banister")
  promise(tab, "Dry weather", "On", "3rd of Spring")
  pencil(tab, "3rd of Spring", ["Middle vent"])
  expect tab.texts(css(".outcomes li")) == [
    "No. 1 (Hob Saltcellar) would be kept on the 3rd of Spring.",
    "No. 2 (Wren Trestle) would end as never triggered on the 2nd of Spring.",
  ]
  expect tab.texts(css(".day-2 .jotting")) == ["No. 2 would lapse"]

  pencil(tab, "2nd of Spring", ["West vent"])
  expect predictions(tab)[1]
    == "No. 2 (Wren Trestle) would be set off on the 2nd of Spring, and be broken on the 3rd of Spring."
  expect tab.texts(css(".day-2 .jotting")) == ["No. 2 would be set off"]
  expect tab.texts(css(".arriving")) == [wedding_clash] and tab.count(css(".clash")) == 0

  play_on(tab, 2)
  expect predictions(tab)[1] == "No. 2 (Wren Trestle) would be broken on the 3rd of Spring."
  tab.click("Play the day")
  expect tab.has_text(css("dialog"), "Today, {demands}")
  expect tab.has_text(css("dialog"), "You’ll break No. 2: ")
}

test "the revolt is forecast, and the days after it can still be pencilled" {
  tab = resume(govern(1, :idle, until_day: 13))
  pencil(tab, "6th of Winter", ["West furnace"])
  expect tab.texts(css(".outcomes li"))
    == ["Banister would depose you on the 2nd of Winter. The forecast stops there."]
  expect tab.texts(css(".day-20 .jotting")) == ["You would be deposed"]
  expect pencilled(tab, "6th of Winter") == ["West furnace"] and tab.count(css(".jotting")) == 1
}

test "the notes have a row of their own below the coal, which is headed as promises" {
  set_time_limit(120s)
  tab = open_and_promise_both()
  tab.resize(1280, 800)
  heading = tab.bounding_box(css(".legend span", text: "Promises"))
  coal = tab.bounding_box(css(".day-3 .sacks"))
  expect tab.bounding_boxes(css(".jotting")).count(note => {
    coal.y + coal.height < note.y and heading.y < note.y < heading.y + heading.height
  }) == 3
}
