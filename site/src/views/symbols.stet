import icons { Drawing }
import ../rules/weather { Sky }

pub table sky_icon(sky: Sky) -> Drawing {
  :sunshine => icons.sun
  :haze     => icons.haze
  :overcast => icons.cloudy
  :mist     => icons.cloud_fog
  :rain     => icons.cloud_rain
  :snow     => icons.snowflake
  :thunder  => icons.cloud_lightning
}

pub fn signed(number: Int) -> Text {
  if number < 0 { "−{-number}" } else { "+{number}" }
}
