import test_tabs { css, open_tab }
import ../testing/page_steps { play_day, resume }
import ../testing/stewards { govern }

with test_tabs

test "the hall is drawn with each bay's own cloud and light" {
  tab = open_tab("/")
  expect tab.count(css(".drawn-west .puff")) == 3 and tab.count(css(".drawn-middle .puff")) == 1
  expect tab.count(css(".drawn-west .sunbeams.showing")) == 0
  expect tab.count(css(".drawn-east .sunbeams.showing")) == 1
  expect tab.texts(css(".drawn-middle text")) == ["Trencher", "Underboard"]
}

test "snow, frost and thunder are drawn in the bays that have them" {
  winter = resume(govern(1, :careful, until_day: 22))
  winter.click("West vent")
  winter.click("Middle furnace")
  expect winter.texts(css(".weather")) == ["Snow, freezing", "Overcast, warm", "Sunshine, freezing"]
  expect winter.count(css(".drawn-west .snow")) == 1 and winter.count(css(".frost.showing")) == 2

  // Left alone, the first wind piles two bays' clouds against the west wall.
  storm = resume(govern(1, :idle, until_day: 4))
  expect storm.count(css(".drawn-west .lightning")) == 1 and storm.texts(css(".hardship")) == ["−5"]
}

test "no sunbeams fall under the moon" {
  tab = open_tab("/")
  play_day(tab)
  expect tab.count(css(".sunbeams.showing")) == 0
  tab.click("Next morning")
  expect tab.count(css(".sunbeams.showing")) == 2
}

test "on a phone, each village's name can be read, and stays in its own bay" {
  set_time_limit(120s)
  tab = open_tab("/")
  tab.resize(360, 740)
  hall = tab.bounding_box(css(".scene"))
  names = tab.bounding_boxes(css(".scene text"))
  expect names.size == 6
  for i, name in names {
    bay_start = hall.x + F64(i / 2) * hall.width / 3.0
    expect name.height >= 13.0 and not names[..i].any(other => other.overlaps(name))
    expect bay_start <= name.x and name.x + name.width <= bay_start + hall.width / 3.0
  }
}
