const idle = Levers {}
const venting = Levers { is_open: true }
const stoked = Levers { is_lit: true }
const both = Levers { is_open: true, is_lit: true }

fn clouds_of(west: Cloud, middle: Cloud, east: Cloud) -> ByBay<Cloud> {
  ByBay { west, middle, east }
}

test "an open vent brings a heavy cloud down, and turns a thin one to mist" {
  expect weather_of(:spring, 2, venting).summary() == "Mist, breezy"
  expect weather_of(:spring, 3, venting).summary() == "Rain, breezy"
  expect weather_of(:autumn, 6, both).summary() == "Rain, mild"
}

test "under a shut vent it stays dry until the cloud is full" {
  expect weather_of(:summer, 2, idle).summary() == "Sunshine, mild"
  expect weather_of(:summer, 2, stoked).summary() == "Haze, warm"
  expect weather_of(:summer, 3, idle).summary() == "Overcast, mild"
  expect weather_of(:summer, 5, stoked).summary() == "Overcast, warm"
  expect weather_of(:summer, 6, idle).summary() == "Thunder, mild"
}

test "in winter a bay freezes unless its furnace is lit" {
  expect weather_of(:winter, 0, idle).summary() == "Sunshine, freezing"
  expect weather_of(:winter, 3, venting).summary() == "Snow, freezing"
  expect weather_of(:winter, 3, both).summary() == "Rain, mild"
  expect weather_of(:winter, 6, idle).hardship() == 7
}

test "cloud gathers overnight from the season's damp and the furnace's steam" {
  levers = ByBay { west: idle, middle: stoked, east: venting }
  expect clouds_after_night(:spring, clouds_of(1, 1, 5), levers, :still) == clouds_of(2, 4, 1)
  expect clouds_after_night(:summer, clouds_of(1, 1, 2), levers, :still) == clouds_of(1, 3, 0)
  expect clouds_after_night(:autumn, clouds_of(6, 5, 0), levers, :still) == clouds_of(2, 6, 2)
}

test "a wind piles the clouds against the far wall" {
  levers = by_bay(_ => idle)
  expect clouds_after_night(:summer, clouds_of(1, 2, 5), levers, :eastward) == clouds_of(0, 1, 6)
  expect clouds_after_night(:summer, clouds_of(1, 2, 5), levers, :westward) == clouds_of(3, 5, 0)
}
