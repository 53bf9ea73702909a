import ../testing/samples { day_with, rainy, sunny }
import ./promise { Played }

fn weather_deeds(played: Played) -> List<Deed> {
  Deed.all.filter(
    deed => deed.is_weather and deed.is_done(played.levers.west, played.weather(:west))
  )
}

test "each kind of day does the deeds that its words suggest" {
  expect weather_deeds(sunny(1)) == [:dry, :sunshine]
  expect weather_deeds(day_with(1, 4, Levers { is_lit: true })) == [:dry, :warmth]
  expect weather_deeds(day_with(1, 1, Levers { is_open: true })) == [:breeze]
  expect weather_deeds(day_with(1, 3, Levers { is_open: true })) == [:rain, :breeze]
  expect weather_deeds(day_with(19, 3, Levers { is_open: true })) == [:snow]
  expect weather_deeds(day_with(1, 6, Levers {})).is_empty()
}

test "each omen is seen in its own weather" {
  expect Omen.all.filter(omen => omen.is_seen_in(rainy(1).weather(:west))) == [:rain]
  expect Omen.all.filter(omen => omen.is_seen_in(sunny(19).weather(:west))) == [:sunshine, :frost]
}
