import test_tabs { css, open_tab }
import ../testing/page_steps { play_day }

with test_tabs

test "the welcome leads from the petitions to the levers, and goes after the first day" {
  tab = open_tab("/")
  expect tab.has_text(css(".welcome"), "so vast that it has weather")
  for _ in 0..2 { tab.click("Refuse (−3)") }
  expect tab.has_text(css(".welcome"), "Now try the vents and furnaces.")
  play_day(tab)
  expect tab.count(css(".welcome")) == 0
}

test "reading the handbook leaves a half-made promise as it was" {
  tab = open_tab("/")
  tab.click("Rain")
  tab.click("Handbook")
  expect tab.has_text(css("dialog"), "1 in spring, 0 in summer, 2 in autumn, 1 in winter")
  tab.click("Close")
  tab.click("2nd of Spring")
  expect tab.texts(css(".draft q")) == ["I will bring rain to Trencher by the 2nd of Spring."]
}

// The game is proved to follow these, as `does` in the charter has them. Change the two together.
test "the handbook gives the recipes that promises are judged by" {
  tab = open_tab("/")
  tab.click("Handbook")
  expect tab.texts(css(".handbook p"))[..6] == [
    "Rain. Open the vent on a cloud of 3 or more, with the furnace lit if it’s winter. To thicken a cloud, light the furnace the day before.",
    "Dry weather. Keep the vent shut, with a cloud of 5 or less.",
    "Warmth. Light the furnace, and keep the vent shut.",
    "Sunshine. Keep the vent shut and the furnace cold, with a cloud of 2 or less.",
    "A breeze. Open the vent, and leave the furnace cold. There’s no breeze in winter.",
    "Snow. In winter, open the vent on a cloud of 3 or more, and leave the furnace cold.",
  ]
}

test "the handbook explains planning" {
  tab = open_tab("/")
  tab.click("Handbook")
  expect tab.has_text(css("dialog"), "the furnaces cold, unless you’ve pencilled otherwise.")
  expect tab.has_text(css("dialog"), "furnaces are lit from West to East while it lasts")
  expect tab.has_text(css("dialog"), "The forecast comes true if you play the plan")
}

test "the handbook explains grace" {
  tab = open_tab("/")
  tab.click("Handbook")
  expect tab.has_text(css("dialog"), "It costs 3 loyalty in the holder’s village")
  expect tab.has_text(
    css("dialog"),
    "Each promise can have it once, if the new day is in the almanac.",
  )
}

test "the handbook says what leaving office does to promises" {
  tab = open_tab("/")
  tab.click("Handbook")
  expect tab.has_text(
    css("dialog"),
    "Leaving office breaks every active promise, even one that’s only just set off.",
  )
}
