// Steps that the page tests share.
import json
import test_tabs { BrowserTab, css, open_tab }
import ./rules/reign { Reign }

pub fn assemble(tab: BrowserTab, deed: Str, timing: Str, day: Str) {
  tab.click(deed)
  tab.click(timing)
  tab.click(day)
}

pub fn promise(tab: BrowserTab, deed: Str, timing: Str, day: Str) {
  assemble(tab, deed, timing, day)
  tab.click("Seal the promise")
}

pub fn loyalties(tab: BrowserTab) -> Text { tab.texts(css(".loyalty")).join(" ") }

// Opens the page on a reign that's already under way.
pub fn resume(reign: Reign) -> BrowserTab {
  tab = open_tab("/")
  tab.store(:local, "reign", json.encode(reign))
  tab.reload()
  tab
}

pub fn play_day(tab: BrowserTab) {
  tab.click("Play the day")
  if tab.is_visible("Play it anyway") { tab.click("Play it anyway") }
}

// Presses each of these levers in the almanac.
pub fn pencil(tab: BrowserTab, day: Str, levers: [Str]) {
  for lever in levers { tab.click("{lever}, {day}") }
}

// Returns the levers that the almanac has open or lit on this day.
pub fn pencilled(tab: BrowserTab, day: Str) -> List<Text> {
  ["West", "Middle", "East"]
    .flat_map(bay => ["{bay} vent", "{bay} furnace"])
    .filter(lever => tab.attribute("{lever}, {day}", "aria-pressed") == "true")
}

// From the first morning, this wants one sack too many on the 3rd of Spring.
pub fn pencil_too_many_fires(tab: BrowserTab) {
  pencil(tab, "1st of Spring", ["Middle furnace", "East furnace"])
  pencil(tab, "2nd of Spring", ["West furnace", "Middle furnace", "East furnace"])
  pencil(tab, "3rd of Spring", ["Middle furnace", "East furnace", "East vent"])
  pencil(tab, "1st of Summer", ["West furnace"])
}

pub fn play_on(tab: BrowserTab, days: Int) {
  for _ in 0..days {
    play_day(tab)
    tab.click("Next morning")
  }
}

// Returns the forecast's clouds for a day, from West to East.
pub fn clouds(tab: BrowserTab, day: Int) -> Text {
  tab.texts(css(".day-{day} .measure b")).join(" ")
}

pub fn weather(tab: BrowserTab, day: Int) -> List<Text> { tab.texts(css(".day-{day} .words")) }

pub fn promised_both() -> BrowserTab {
  tab = open_tab("/")
  promise(tab, "Rain", "By", "3rd of Spring")
  promise(tab, "Dry weather", "On", "3rd of Spring")
  tab
}

pub fn predictions(tab: BrowserTab) -> List<Text> { tab.texts(css(".predicted")) }
