import icons { Drawing }
import ../rules/terms { Deed }
import ../rules/weather { Sky }

pub table sky_icon(sky: Sky) -> Drawing {
  :sunshine => icons.sun
  :haze     => icons.haze
  :overcast => icons.cloudy
  :mist     => icons.cloud_fog
  :rain     => icons.cloud_rain
  :snow     => icons.snowflake
  :thunder  => icons.cloud_lightning
}

pub table deed_icon(deed: Deed) -> Drawing {
  :rain         => icons.cloud_rain
  :dry          => icons.umbrella
  :warmth       => icons.thermometer_sun
  :sunshine     => icons.sun
  :breeze       => icons.wind
  :snow         => icons.snowflake
  :open_vent    => icons.door_open
  :shut_vent    => icons.door_closed
  :lit_furnace  => icons.flame
  :cold_furnace => icons.thermometer_snowflake
}

pub fn signed(number: Int) -> Text {
  if number < 0 { "−{-number}" } else { "+{number}" }
}

pub table recipe(deed: Deed) -> Str {
  :rain     => "Open the vent on a cloud of 3 or more, with the furnace lit if it’s winter. To thicken a cloud, light the furnace the day before."
  :dry      => "Keep the vent shut, with a cloud of 5 or less."
  :warmth   => "Light the furnace, and keep the vent shut."
  :sunshine => "Keep the vent shut and the furnace cold, with a cloud of 2 or less."
  :breeze   => "Open the vent, and leave the furnace cold. There’s no breeze in winter."
  :snow     => "In winter, open the vent on a cloud of 3 or more, and leave the furnace cold."
  else      => "Promise only the lever, whatever weather comes of it."
}
