import test_tabs { BrowserTab, css, open_tab }
import ../testing/page_steps {
  clouds, open_and_promise_both, pencil, pencil_too_many_fires, play_day, play_on, resume, weather,
}
import ../testing/stewards { govern }

with test_tabs

fn coal_by_night(tab: BrowserTab) -> List<Int> {
  tab.texts(css(".sacks")).filter_map(text => text.cut(' ').0.to_int())
}

test "with nothing pencilled, the clouds pile up and the tithes come in" {
  tab = open_and_promise_both()
  expect [2, 3, 4].map(day => clouds(tab, day)) == ["4 2 2", "5 3 3", "6 4 0"]
  expect weather(tab, 4) == ["Thunder −5", "Overcast", "Sunshine"]
  expect tab.count(css(".day-4 .harsh")) == 1 and tab.count(css(".day-4 .in-west .harsh")) == 1
  expect coal_by_night(tab) == [6, 6, 6, 6, 6, 9, 9, 9, 9, 9, 9, 11]
  expect tab.has_text(
    css(".premise"),
    "beg no more grace, promise and release nothing more, and refuse every petitioner",
  )
}

test "the forecast follows today's levers and the plan, and lasts through a reload and the evening" {
  tab = open_and_promise_both()
  tab.click("Middle furnace")
  pencil(tab, "2nd of Spring", ["Middle vent"])
  match each(0..3) {
    0 => tab.reload()
    1 => play_day(tab)
    else => {}
  }

  expect clouds(tab, 2) == "4 4 2" and weather(tab, 2)[1] == "Rain breezy"
  expect clouds(tab, 3) == "5 1 3" and weather(tab, 3)[1] == "Sunshine"
  expect coal_by_night(tab)[0] == 5
}

test "just the furnace that would lack coal is marked, and the weather is forecast without it" {
  tab = open_tab("/")
  pencil_too_many_fires(tab)
  expect coal_by_night(tab)[..7] == [4, 1, 0, 0, 0, 3, 2]
  expect tab.texts(css(".unfueled")) == ["No coal"]
  expect tab.name_of(css(".unfueled")) == "East furnace, 3rd of Spring"
  expect weather(tab, 3)[2] == "Rain breezy"

  tab.click("Rub out the plan")
  expect coal_by_night(tab)[..5] == [4, 4, 4, 4, 4] and tab.count(css(".unfueled")) == 0
}

test "an idle autumn is forecast as far as the revolt, and each day of it comes true" {
  tab = resume(govern(1, :idle, until_day: 13))
  expect weather(tab, 16) == ["Thunder −5", "Thunder −5", "Thunder −5"]
  coal = coal_by_night(tab)
  expect coal.size == 8 and coal[7] == 12 and tab.count(css(".foreseen")) == 8 * 3

  foretold = List.filled_by(8, i => (clouds(tab, 13 + i), weather(tab, 13 + i)))
  for i, (sizes, skies) in foretold {
    expect Bay.all.map(bay => "{tab.count(css(".drawn-{bay.name} .puff"))}").join(" ") == sizes
    for bay, summary in tab.texts(css(".weather")) {
      expect skies[bay].starts_with(
        summary.replace(", mild", "").replace(",", "").replace("freezing", "frost")
      )
    }

    play_day(tab)
    expect tab.texts(css(".coal b")) == ["{coal[i]} sacks"]
    tab.click(css(".report button"))
  }

  expect tab.has_text(css(".account"), "On the 2nd of Winter, Banister rose against you")
}

test "the longest weather fits its square, and no lever moves as it's pressed" {
  set_time_limit(120s)
  tab = resume(govern(1, :idle, until_day: 13))
  tab.resize(each(320, 360, 1280), 800)
  squares = tab.bounding_boxes(css(".foreseen"))
  for i, words in tab.bounding_boxes(css(".words")) {
    expect squares[i].x <= words.x and words.x + words.width <= squares[i].x + squares[i].width
  }

  lever = "West vent, 3rd of Autumn"
  tab.focus(lever)
  before = tab.bounding_box(lever)
  tab.press("space")
  expect weather(tab, 15)[0] == "Rain breezy" and tab.bounding_box(lever) == before
}

test "a furnace that lacks coal is still marked on its morning, until a sack is freed" {
  tab = open_tab("/")
  pencil_too_many_fires(tab)
  play_on(tab, 2)
  expect tab.name_of(css(".unfueled")) == "East furnace, 3rd of Spring"
  tab.click("Middle furnace")
  expect tab.count(css(".unfueled")) == 0
}
