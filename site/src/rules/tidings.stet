// The evening's news, apart from what the petitioners say for themselves.
import ./bargain { gossip_cost, refusal_cost }
import ./calendar { Season, season_of }
import ./hall { Bay, Village }
import ./promise { Played }
import ./reign { Entry, Reign, is_tithe_day }
import ./weather { wind_on }

pub fn tidings(reign: Reign, entry: Entry) -> List<Text> {
  var news = Bay.all.filter_map(bay => hardship_in(bay, entry.played))
  if reign.ledger.settled_on(reign.day).any(promise => promise.status is :ended(:broken, _)) {
    news.push(
      "Word gets round: each broken promise costs {gossip_cost} loyalty in every other village."
    )
  }

  if entry.unheard > 0 {
    news.push(
      "{entry.unheard.with_noun("petitioner", "petitioners")} went home unheard, at {refusal_cost} loyalty each."
    )
  }

  news + night_ahead(reign, entry)
}

fn hardship_in(bay: Bay, played: Played) -> Text? {
  weather = played.weather(bay)
  var troubles = List<Text>()
  if weather.sky.hardship > 0 { troubles.push(weather.sky.name) }
  if weather.air.hardship > 0 { troubles.push("frost") }
  if troubles.is_empty() { return none }

  villages = Village.all.filter(village => village.bay == bay).map(village => village.title)
  "{villages.join(" and ")} suffered {troubles.join(" and ")}, at {weather.hardship()} loyalty each."
}

fn night_ahead(reign: Reign, entry: Entry) -> List<Text> {
  if reign.fate_tonight() is some(fate) {
    if fate is :deposed(village) {
      return ["There are torches on the road from {village.title}. They’ve come for your keys."]
    }

    return ["Your year is up. The clerk has begun to write."]
  }

  var news = List<Text>()
  wind = wind_on(reign.seed, reign.day)
  if wind != :still {
    news.push("A wind is rising, and will carry the clouds one bay {wind.name}.")
  }

  if is_tithe_day(reign.day) {
    news.push("The villages send their tithe: {entry.tithe.with_noun("sack", "sacks")} of coal.")
    news.push(herald(season_of(reign.day + 1)))
  }

  news
}

table herald(season: Season) -> Str {
  :spring => "Spring is coming."
  :summer => "Summer is coming, when no cloud gathers but what a furnace makes."
  :autumn => "Autumn is coming, when cloud gathers by 2 every night."
  :winter => "Winter is coming, when any bay with a cold furnace freezes."
}
