// Which saves open, and what they hold once they have. game.stet keeps the save, and the claims on
// Reign and Ledger are the check that it has to pass as it's read.
import json
import random
import test_tabs { css, open_tab }
import ./rules/hall { Levers, by_bay }
import ./rules/reign { Entry, Reign, staged }
import ./rules/terms { Terms }
import ./testing/mornings { answered_morning, eventful_words }
import ./testing/moves { answer_as_asked }
import ./testing/old_saves { graceless_save, planless_save }
import ./testing/page_steps {
  beg_grace, loyalties, open_save, pencilled, play_day, pressed_pencils, save_in,
}
import ./testing/samples { pick }
import ./testing/stewards { erratic_stages }

test "a reign reads back from its save at every stage" {
  for reign in erratic_stages(each(0..5)) {
    expect json.try_decode<Reign>(json.encode(reign)) == reign
  }
}

test "a reign reads back as it was saved, unless it has been tampered with" {
  saved = json.encode(answered_morning())
  expect json.try_decode<Reign>(saved) == answered_morning()
  expect json.try_decode<Reign>(saved.replace(`"number":2`, `"number":1`)) is none
}

test "a save is refused if its grace runs past the end of the year" {
  deadline = each(23, 24)
  var reign = staged(19, 0, 6, [Terms { deed: :snow, timing: :on_day, deadline }])
  answer_as_asked(edit reign)
  saved = json.encode(reign).replace(`"has_grace":false`, `"has_grace":true`)
  expect (json.try_decode<Reign>(saved) is none) == (deadline == 24)
}

data Tail { diary: List<Entry> }
Tail is json.Json

// The diary is a save's last field.
fn as_saved(diary: [Entry]) -> Text { json.encode(Tail { diary })[1..] }

test "a save is refused unless its diary has each day that was played, once and in order" (
  seed: Int,
) {
  var rng = random.new(seed)
  reign = pick(edit rng, erratic_stages(seed).filter(stage => not stage.diary.is_empty()))
  var diary = copy reign.diary
  (from, to) = (rng.below(diary.size), rng.below(diary.size))
  match rng.below(3) {
    0 => _ = diary.remove(from)
    1 => diary.insert(to, reign.diary[from])
    else => diary.swap(from, to)
  }

  saved = json.encode(reign).replace(as_saved(reign.diary), as_saved(diary))
  is_read = json.try_decode<Reign>(saved) is not none
  expect is_read == (diary == reign.diary)
}

test "a damaged save starts a new reign, and says so" with test_tabs {
  tab = open_save(`{"day":99}`)
  expect tab.has_text(css(".welcome"), "couldn’t be read") and tab.is_visible("day 1 of 24")
}

test "an evening's save that has lost its diary doesn't leave the steward stuck" with test_tabs {
  tab = open_tab("/")
  play_day(tab)
  saved = save_in(tab) else panic("nothing was saved")
  tab.store(:local, "reign", saved.replace(`"diary"`, `"dairy"`))
  tab.reload()
  expect tab.is_visible("Play the day") and tab.has_text(css(".welcome"), "couldn’t be read")
}

test "a save from before there were plans loses nothing, and has nothing pencilled" {
  reign = json.decode<Reign>(planless_save)
  expect reign.plan.days.all(levers => levers == by_bay(_ => Levers {}))
  (start, some(diary)) = planless_save.cut_text(`"diary"`) else panic("the save has no diary")
  rewritten = json.encode(reign).replace(`,"has_grace":false`, "")
  expect rewritten.starts_with(start) and rewritten.ends_with(diary)
}

test "a save from before there were plans opens as it was left" with test_tabs {
  tab = open_save(planless_save)
  expect tab.texts(css(".ledger q")) == eventful_words[4..] + eventful_words[..4]
  expect loyalties(tab) == "29 22 38 29 32 34" and tab.texts(css(".coal b")) == ["5 sacks"]
  expect pencilled(tab, "4th of Spring") == ["West vent", "East furnace"]
  expect tab.count(pressed_pencils) == 2 and tab.count(css(".left-cold")) == 0
}

test "a save from before there was grace opens as it was left, and grace can be begged in it"
    with test_tabs {
  tab = open_save(graceless_save)
  expect tab.texts(css(".ledger q")) == ["I will bring rain to Trencher by the 3rd of Spring."]
  expect tab.texts(css(".day-3 .mark")) == ["1"] and tab.count(css(".grace")) == 0
  expect loyalties(tab) == "35 35 41 32 35 35"
  expect pencilled(tab, "4th of Spring") == ["Middle vent"]
  expect pencilled(tab, "1st of Summer") == ["East furnace"]

  beg_grace(tab, 1)
  expect save_in(tab)
    == graceless_save
      .replace(`"status":"active"`, `"status":"active","has_grace":true`)
      .replace(`"loyalties":{"levels":[35,35,41,`, `"loyalties":{"levels":[35,35,38,`)
}
