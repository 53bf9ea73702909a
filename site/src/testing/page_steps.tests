// What the page tests do in a tab, and what they read back from it.
import json
import test_tabs { BrowserTab, css, open_tab }
import ../rules/reign { Reign }

pub fn open_save(save: Str) -> BrowserTab {
  tab = open_tab("/")
  tab.store(:local, "reign", save)
  tab.reload()
  tab
}

// Opens the page on a reign that's already under way.
pub fn resume(reign: Reign) -> BrowserTab { open_save(json.encode(reign)) }

// Opens the first morning, and promises Hob his rain and Wren her dry wedding.
pub fn open_and_promise_both() -> BrowserTab {
  tab = open_tab("/")
  promise(tab, "Rain", "By", "3rd of Spring")
  promise(tab, "Dry weather", "On", "3rd of Spring")
  tab
}

pub fn assemble(tab: BrowserTab, deed: Str, timing: Str, day: Str) {
  tab.click(deed)
  tab.click(timing)
  tab.click(day)
}

pub fn promise(tab: BrowserTab, deed: Str, timing: Str, day: Str) {
  assemble(tab, deed, timing, day)
  tab.click("Seal the promise")
}

// The form starts with the timing and the condition that were asked for.
pub fn assemble_as_asked(tab: BrowserTab) {
  tab.click(css(".deeds .asked"))
  tab.click(css(".days .asked"))
}

pub fn promise_as_asked(tab: BrowserTab) {
  assemble_as_asked(tab)
  tab.click("Seal the promise")
}

// Presses each of these levers in the almanac.
pub fn pencil(tab: BrowserTab, day: Str, levers: [Str]) {
  for lever in levers { tab.click("{lever}, {day}") }
}

// From the first morning, this wants one sack too many on the 3rd of Spring.
pub fn pencil_too_many_fires(tab: BrowserTab) {
  pencil(tab, "1st of Spring", ["Middle furnace", "East furnace"])
  pencil(tab, "2nd of Spring", ["West furnace", "Middle furnace", "East furnace"])
  pencil(tab, "3rd of Spring", ["Middle furnace", "East furnace", "East vent"])
  pencil(tab, "1st of Summer", ["West furnace"])
}

pub fn play_day(tab: BrowserTab) {
  tab.click("Play the day")
  if tab.is_visible("Play it anyway") { tab.click("Play it anyway") }
}

pub fn play_on(tab: BrowserTab, days: Int) {
  for _ in 0..days {
    play_day(tab)
    tab.click("Next morning")
  }
}

// The ledger and the desk have buttons with the same words as these answers.
pub const yes_to_grace = css("dialog button", text: "Beg a day’s grace")
pub const yes_to_release = css("dialog button", text: "Beg release")

pub fn beg_grace(tab: BrowserTab, number: Int) {
  tab.click("Beg a day’s grace for No. {number}")
  tab.click(yes_to_grace)
}

pub fn beg_release(tab: BrowserTab, number: Int) {
  tab.click("Beg release from No. {number}")
  tab.click(yes_to_release)
}

pub fn abdicate(tab: BrowserTab) {
  tab.click("Abdicate")
  tab.click("Give them up")
}

pub fn begin_anew(tab: BrowserTab) {
  tab.click("Begin a new reign")
  tab.click("Begin anew")
}

pub fn save_in(tab: BrowserTab) -> Text? { tab.stored(:local, "reign") }

pub fn loyalties(tab: BrowserTab) -> Text { tab.texts(css(".loyalty")).join(" ") }

pub const pressed_pencils = css(`.pencils [aria-pressed="true"]`)

// Returns the levers that the almanac has open or lit on this day.
pub fn pencilled(tab: BrowserTab, day: Str) -> List<Text> {
  ["West", "Middle", "East"]
    .flat_map(bay => ["{bay} vent", "{bay} furnace"])
    .filter(lever => tab.attribute("{lever}, {day}", "aria-pressed") == "true")
}

// Returns the forecast's clouds for a day, from West to East.
pub fn clouds(tab: BrowserTab, day: Int) -> Text {
  tab.texts(css(".day-{day} .measure b")).join(" ")
}

pub fn weather(tab: BrowserTab, day: Int) -> List<Text> { tab.texts(css(".day-{day} .words")) }

pub fn predictions(tab: BrowserTab) -> List<Text> { tab.texts(css(".predicted")) }
