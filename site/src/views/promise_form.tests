import test_tabs { css, open_tab }
import ../testing/page_steps {
  assemble, beg_release, loyalties, pencil, play_on, predictions, promise, resume,
}
import ../testing/stewards { govern }

with test_tabs

test "a promise is worded and priced as it's assembled, and can't be sealed half made" {
  tab = open_tab("/")
  tab.click("Rain")
  expect tab.is_visible("Choose a deed and a day.") and tab.is_disabled("Seal the promise")
  tab.click("4th of Spring")
  expect tab.texts(css(".draft q")) == ["I will bring rain to Trencher by the 4th of Spring."]
  expect tab.texts(css(".stakes")) == ["+4 loyalty now, then +2 if kept, −11 if broken"]

  tab.type("Condition", "If thunder breaks over Cushion")
  expect tab.texts(css(".draft q")) == [
    "If thunder breaks over Cushion before the 4th of Spring, I will bring rain to Trencher afterward, by that day.",
  ]
  expect tab.texts(css(".stakes"))
    == ["+2 loyalty now, then +2 if kept, −7 if broken, −6 if never triggered"]

  tab.click("Seal the promise")
  expect loyalties(tab) == "35 35 37 35 35 35"
  expect tab.is_visible("Choose a deed and a day.") and tab.value("Condition") == "0"
}

test "the form says why an offer won't do" {
  tab = open_tab("/")
  assemble(tab, "Dry weather", "By", "3rd of Spring")
  expect tab.is_visible("Hob Saltcellar has no use for that deed.")
  assemble(tab, "Rain", "By", "3rd of Summer")
  expect tab.is_visible("Hob Saltcellar won’t take that. Come closer to what was asked.")
  tab.click("1st of Spring")
  tab.type("Condition", "If rain falls on Banister")
  expect tab.is_visible("That condition can’t come true in time. Choose a later deadline.")
  expect tab.is_disabled("Seal the promise")
}

test "a half-made promise can't be sealed once the one that it hangs on is released" {
  tab = open_tab("/")
  promise(tab, "Rain", "By", "3rd of Spring")
  tab.type("Condition", "If I keep my word to Hob Saltcellar (No. 1)")
  assemble(tab, "Dry weather", "On", "3rd of Spring")
  beg_release(tab, 1)
  expect tab.is_visible("That promise has ended. Choose another condition.")
  expect tab.is_disabled("Seal the promise")

  tab.type("Condition", "Come what may ★")
  expect tab.texts(css(".draft q")) == ["I will keep Underboard dry on the 3rd of Spring."]
}

test "the clerk points out trouble before a promise is sealed" {
  tab = open_tab("/")
  assemble(tab, "Rain", "On", "1st of Spring")
  expect tab.texts(css(".caution"))
    == ["The clerk: That can’t be done today, with the cloud as it is."]
  assemble(tab, "Snow", "By", "3rd of Spring")
  expect tab.texts(css(".caution")) == ["The clerk: Snow is out of season then."]

  promise(tab, "Rain", "By", "3rd of Spring")
  assemble(tab, "Dry weather", "On", "3rd of Spring")
  expect tab.texts(css(".caution")) == [
    "The clerk: On the 3rd of Spring, No. 1 (Hob Saltcellar) needs the Middle vent open, and this needs it shut. You could do one of them sooner.",
  ]
  tab.click("4th of Spring")
  expect tab.count(css(".caution")) == 0
}

test "snow isn't called out of season if its condition could wait for winter" {
  set_time_limit(120s)
  tab = resume(govern(1, :idle, until_day: 16))
  tab.click("West furnace")
  play_on(tab, 1)
  assemble(tab, "Snow", "Every day through", "1st of Winter")
  expect tab.has_text(css(".draft q"), "If rain falls on Banister")
  expect tab.count(css(".caution")) == 0

  pencil(tab, "6th of Autumn", ["West vent", "West furnace"])
  pencil(tab, "1st of Winter", ["West vent"])
  expect tab.has_text(css(".under-plan"), "be kept on the 1st of Winter.")
  expect tab.count(css(".caution")) == 0

  tab.type("Condition", "Come what may")
  expect tab.texts(css(".caution")) == ["The clerk: Snow is out of season then."]
}

test "a double click on Refuse doesn't turn away the next petitioner too" {
  tab = open_tab("/")
  tab.double_click("Refuse (−3)")
  expect loyalties(tab) == "35 35 32 35 35 35"
}

test "a draft's ending follows the plan, and is the forecast's once it's sealed" {
  tab = open_tab("/")
  assemble(tab, "Rain", "By", "3rd of Spring")
  expect tab.texts(css(".under-plan"))
    == ["Under your plan, this would be broken on the 3rd of Spring."]
  pencil(tab, "3rd of Spring", ["Middle vent"])
  expect tab.texts(css(".draft q")) == ["I will bring rain to Trencher by the 3rd of Spring."]
  expect tab.texts(css(".under-plan"))
    == ["Under your plan, this would be kept on the 3rd of Spring."]
  expect predictions(tab).is_empty()
  tab.click("Seal the promise")
  expect predictions(tab) == ["No. 1 (Hob Saltcellar) would be kept on the 3rd of Spring."]
}

test "the conditions are grouped, and promises get a group once there are some" {
  tab = open_tab("/")
  expect tab.count(css("optgroup")) == 4 and tab.count(css("#condition option")) == 1 + 4 * 6
  for (group, start) in [
    ("Rain", "If rain falls on"), ("Thunder", "If thunder breaks over"),
    ("Sunshine", "If the sun shines on"), ("Frost", "If frost comes to"),
  ] {
    expect tab.texts(css("optgroup[label={group}] option"))
      == Village.all.map(village => "{start} {village.title}")
  }

  promise(tab, "Rain", "By", "3rd of Spring")
  expect tab.texts(css(`optgroup[label="Your other promises"] option`))
    == ["keep", "break"].map(verb => "If I {verb} my word to Hob Saltcellar (No. 1)")
}
