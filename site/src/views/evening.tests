import test_tabs { css, open_tab }
import ../testing/mornings { wedding_morning }
import ../testing/page_steps { loyalties, play_day, promise, resume }
import ../testing/stewards { govern }

with test_tabs

test "a broken promise is thrown back at the steward, and every cost is accounted for" {
  tab = resume(wedding_morning())
  play_day(tab)
  tab.reload()
  expect tab.texts(css(".report .verdict")) == ["Broken −15", "Kept +2"]
  expect tab.texts(css(".changes li")).join(", ")
    == "Banister −1, Threshold −1, Trencher −15, Underboard +1, Footstool −1, Cushion −1"
  expect tab.texts(css(".news")) == [
    "Word gets round: each broken promise costs 1 loyalty in every other village.",
    "A wind is rising, and will carry the clouds one bay westward.",
  ]
}

test "keeping one promise sets off another" {
  tab = open_tab("/")
  promise(tab, "Vent open", "By", "3rd of Spring")
  tab.type("Condition", "If I keep my word to Hob Saltcellar (No. 1)")
  promise(tab, "Dry weather", "On", "3rd of Spring")
  tab.click("Middle vent")
  expect tab.texts(css(".desk .verdict")) == ["Will be kept", "Will be set off"]
  tab.click("Play the day")
  expect tab.texts(css(".report .verdict")) == ["Kept +2", "Set off"]
  expect tab.texts(css(".news")) == ["Trencher and Underboard suffered mist, at 1 loyalty each."]
  expect loyalties(tab) == "35 35 39 37 35 35"
}

test "the tithe is a sack for every 50 loyalty in the hall" {
  tab = resume(govern(1, :idle, until_day: 6))
  play_day(tab)
  total = tab.texts(css(".loyalty")).sum(text => text.to_int() else 0)
  expect tab.has_text(css(".report"), "Summer is coming")
    and tab.texts(css(".date b")) == ["6th of Spring"]
  expect 150 <= total < 200
  expect tab.is_visible("The villages send their tithe: 3 sacks of coal.")
    and tab.texts(css(".coal b")) == ["9 sacks"]
}

test "an idle autumn ends with one sack, and winter's first day leaves every village restless" {
  tab = resume(govern(1, :idle, until_day: 18))
  play_day(tab)
  expect tab.is_visible("The villages send their tithe: 1 sack of coal.")
  expect tab.is_visible("Winter is coming, when any bay with a cold furnace freezes.")

  tab.click("Next morning")
  play_day(tab)
  expect tab.is_visible("Trencher and Underboard suffered thunder and frost, at 7 loyalty each.")
  expect loyalties(tab) == "3 6 3 3 8 8"
  tab.click("Next morning")
  expect tab.count(css(".standing.alarming")) == 6
}
