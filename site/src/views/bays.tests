import test_tabs { css, open_tab }
import ../testing/page_steps { play_day, resume }
import ../testing/stewards { govern }

with test_tabs

test "today's weather and the drawing follow the levers" {
  tab = open_tab("/")
  expect tab.texts(css(".weather")) == ["Overcast, mild", "Sunshine, mild", "Sunshine, mild"]
  tab.click("West vent")
  tab.click("Middle furnace")
  tab.click("East vent")
  expect tab.texts(css(".weather")) == ["Rain, breezy", "Haze, warm", "Mist, breezy"]
  expect tab.texts(css(".cloud")) == [
    "Cloud 3 (heavy), tomorrow 1 (thin)",
    "Cloud 1 (thin), tomorrow 4 (heavy)",
    "Cloud 1 (thin), tomorrow 1 (thin)",
  ]
  expect tab.texts(css(".hardship")) == ["−1"]
  expect tab.count(css(".rain")) == 1 and tab.count(css(".drawn-west .rain")) == 1
  expect tab.count(css(".furnace.lit")) == 1 and tab.count(css(".drawn-middle .glow.showing")) == 1
  expect tab.count(css(".vent.open")) == 2 and tab.count(css(".drawn-east .mist")) == 1
}

test "each bay gives today's cloud and tomorrow's, and is alarmed only at a full one" {
  tab = resume(govern(1, :idle, until_day: 3))
  expect tab.texts(css(".cloud")) == [
    "Cloud 5 (heavy), tomorrow 6 (full)",
    "Cloud 3 (heavy), tomorrow 4 (heavy)",
    "Cloud 3 (heavy), tomorrow 0 (clear)",
  ]
  expect tab.texts(css(".alarming")) == ["tomorrow 6 (full)"]
}

test "a lever goes back when it's pressed again, and stays put through a reload" {
  tab = open_tab("/")
  tab.click("West vent")
  tab.click("West furnace")
  tab.click("West vent")
  tab.reload()
  expect tab.texts(css(".bay-west button")) == ["Vent shut", "Furnace lit"]
}

test "a village's gauge is as long as its loyalty" {
  tab = open_tab("/")
  tab.click("Refuse (−3)")
  expect tab.count(css(`.gauge span[style*="width: 35%"]`)) == 5
  expect tab.count(css(`.bay-middle .gauge span[style*="width: 32%"]`)) == 1
}

test "an empty cellar lights no furnace" {
  tab = open_tab("/")
  for _ in 0..2 {
    for bay in ["West", "Middle", "East"] { tab.click("{bay} furnace") }
    expect tab.is_visible("and burn 3 sacks")
    play_day(tab)
    expect tab.is_visible("2 petitioners went home unheard, at 3 loyalty each.")
    tab.click("Next morning")
  }

  expect tab.texts(css(".coal b")) == ["0 sacks"] and tab.is_disabled("West furnace")
}
