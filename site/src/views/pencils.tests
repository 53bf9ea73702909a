import test_tabs { css, open_blank_tab, open_tab }
import ../testing/page_steps {
  abdicate, begin_anew, pencil, pencil_too_many_fires, pencilled, play_day, play_on,
  pressed_pencils,
}

with test_tabs

test "today's squares are the real levers, and a later day's aren't until it comes" {
  tab = open_tab("/")
  pencil(tab, "1st of Spring", ["West furnace"])
  tab.click("East vent")
  pencil(tab, "2nd of Spring", ["West vent", "West furnace", "West furnace"])
  tab.reload()
  expect pencilled(tab, "1st of Spring") == ["West furnace", "East vent"]
  expect pencilled(tab, "2nd of Spring") == ["West vent"] and tab.count(pressed_pencils) == 3
  expect tab.texts(css(".bay-west button")) == ["Vent shut", "Furnace lit"]

  play_on(tab, 1)
  expect tab.texts(css(".bay-west button")) == ["Vent open", "Furnace cold"]
  tab.click("West vent")
  tab.reload()
  expect tab.count(pressed_pencils) == 0
}

test "rubbing out spares today's levers, and tomorrow can be pencilled in the evening" {
  tab = open_tab("/")
  pencil_too_many_fires(tab)
  tab.click("Rub out the plan")
  expect pencilled(tab, "1st of Spring") == ["Middle furnace", "East furnace"]
  expect tab.count(pressed_pencils) == 2 and tab.is_disabled("Rub out the plan")

  play_day(tab)
  pencil(tab, "2nd of Spring", ["West vent"])
  expect tab.texts(css(".bay-west button"))[0] == "Vent shut"
  tab.click("Next morning")
  expect tab.texts(css(".bay-west button"))[0] == "Vent open" and tab.count(pressed_pencils) == 1
}

test "a new reign has nothing pencilled" {
  tab = open_tab("/")
  pencil_too_many_fires(tab)
  abdicate(tab)
  begin_anew(tab)
  expect tab.count(css(".pencils button")) == 72 and tab.count(pressed_pencils) == 0
}

test "two tabs pencil in one plan" {
  (tab, other) = (open_tab("/"), open_tab("/"))
  pencil(tab, "2nd of Spring", ["West vent"])
  pencil(other, "2nd of Spring", ["West furnace"])
  pencil(tab, "2nd of Spring", ["East vent"])
  expect pencilled(other, "2nd of Spring") == ["West vent", "West furnace", "East vent"]
}

test "on a phone, every lever is big enough to tap, with no scrolling sideways" {
  set_time_limit(120s)
  tab = open_blank_tab()
  tab.add_touch_screen()
  tab.resize(360, 740)
  tab.visit("/")
  expect tab.bounding_boxes(css(".pencils button")).count(box => {
    box.width >= 38.0 and box.height >= 38.0 and box.x + box.width <= 360.0
  }) == 72

  tab.tap("East furnace, 6th of Summer")
  expect pencilled(tab, "6th of Summer") == ["East furnace"]
}

test "the arrows follow the almanac's layout, and Space or Enter sets a lever" {
  tab = open_tab("/")
  (width, later, across) = each((1400, "right", "down"), (390, "down", "right"))
  tab.resize(width, 800)
  tab.focus("West vent, 1st of Spring")
  for key in [later, "space", across, across, across, "enter", "end", later, "space"] {
    tab.press(key)
  }

  expect pencilled(tab, "2nd of Spring") == ["West vent", "Middle furnace"]
  expect pencilled(tab, "6th of Summer") == ["Middle furnace"] and tab.count(pressed_pencils) == 3
  expect tab.is_focused("Middle furnace, 6th of Summer")
}

test "Tab stops at one lever, even once that day has gone, and the arrows skip a furnace with no coal" {
  tab = open_tab("/")
  stop = css(`.pencils [tabindex="0"]`)
  pencil_too_many_fires(tab)
  tab.focus("East vent, 2nd of Spring")
  expect tab.name_of(stop) == "East vent, 2nd of Spring"
  play_on(tab, 2)
  expect tab.name_of(stop) == "West vent, 3rd of Spring"
  tab.press_in(stop, "down")
  expect tab.is_focused("Middle vent, 3rd of Spring")
}
