// What a new steward is told.
import icons { Icon }
import widgets/dialog
import ../game
import ../rules/bargain { gossip_cost, grace_cost, refusal_cost }
import ../rules/calendar { Season }
import ../rules/loyalty { loyalty_per_sack }
import ../rules/terms { Deed }
import ../rules/weather { Air, Sky, full_cloud, steam }
import ./symbols { deed_icon, recipe }

pub view Welcome() {
  <p class="welcome">
    if game.is_save_unreadable {
      "The record of your last reign couldn’t be read, so this is a new one. "
    }
    if game.reign.audience.is_empty() {
      <b>"Now try the vents and furnaces. "</b>
      "The hall shows the weather that they’ll make, and nothing counts until you play the day."
    } else {
      <b>"This room is so vast that it has weather, "</b>
      "and for one year the weather is your job. A promise buys loyalty today, but it always comes due."
    }
  </p>
}

pub view Handbook(on.close) {
  <dialog.Dialog class="handbook" aria-label="The steward’s handbook" on.close={on.close()}>
    <header>
      <h2>"The steward’s handbook"</h2>
      <button class="small" on.click={on.close()}>"Close"</button>
    </header>
    <div class="pages"><WeatherPage/><PromisesPage/><GracePage/><PlanningPage/><ForecastPage/></div>
  </dialog.Dialog>
}

view WeatherPage() {
  damp = Season.all.map(season => "{season.damp} in {season.name}").join(", ")

  <section>
    <h3 class="rubric">"Making weather"</h3>
    for deed in Deed.all if deed.is_weather {
      <p><b><Icon name={deed_icon(deed)}/>" {deed.title}. "</b> {recipe(deed)}</p>
    }
    <h3 class="rubric">"Overnight"</h3>
    <p>
      "An open vent or a thunderstorm spends the day’s cloud. Then more gathers: {damp}, and {steam} more over a lit furnace. "
      "A wind moves every cloud one bay along. By morning, the vents are shut and the furnaces cold, unless you’ve pencilled otherwise."
    </p>
  </section>
}

view PromisesPage() {
  <section>
    <h3 class="rubric">"Giving your word"</h3>
    <p>
      "A ★ marks what was asked for. You can offer another day, other weather, or just a lever, for less loyalty. "
      "A refusal costs {refusal_cost}."
    </p>
    <p>
      "A promise with a condition binds you from the morning after that comes true. "
      "If it never does, you lose the loyalty that it bought. "
      "A condition that nobody asked for buys half as much, and costs extra if it lapses."
    </p>
    <p>
      "Breaking a promise costs more than twice what it bought, and {gossip_cost} in every other village. "
      "Each village will release you from one promise, if you beg."
    </p>
    <h3 class="rubric">"Keeping your post"</h3>
    <p>
      "Opening a vent on a thin cloud makes mist, which costs {Sky.mist.hardship} loyalty in both villages below. "
      "Frost costs {Air.freezing.hardship}. A cloud of {full_cloud} under a shut vent thunders, and costs {Sky.thunder.hardship}."
    </p>
    <p>
      "Between seasons, you’re sent a sack of coal for every {loyalty_per_sack} loyalty in the hall. "
      "A village that ends a day with no loyalty deposes you. "
      "Leaving office breaks every active promise, even one that’s only just set off."
    </p>
  </section>
}

view GracePage() {
  <section class="across">
    <h3 class="rubric">"A day’s grace"</h3>
    <p>
      "Any morning, you can beg one more day for an active promise that’s due on or by a day. "
      "Look in the ledger, or on the clerk’s desk if it’s about to be broken. "
      "It costs {grace_cost} loyalty in the holder’s village, and doesn’t spend their release. "
      "Each promise can have it once, if the new day is in the almanac."
    </p>
    <p>
      "Your words are still quoted as you spoke them, but the new day is the one that counts, and the stakes are the same. "
      "One that’s due on a day can’t be kept on the old one. "
      "Your pencilling doesn’t move, and nor does a promise that hangs on this one, which may now lapse."
    </p>
  </section>
}

view PlanningPage() {
  <section>
    <h3 class="rubric">"Planning ahead"</h3>
    <p>
      "Morning or evening, press a vent or a furnace in the almanac to pencil it in for that day. "
      "From the keyboard, move with the arrows and press Space. Today’s are the real levers. "
      "A later day costs nothing and commits you to nothing, and “Rub out the plan” clears them all."
    </p>
    <p>
      "Each morning, the levers start as pencilled, and you can still change them. "
      "If the coal is short, furnaces are lit from West to East while it lasts, and the clerk names those left cold."
    </p>
  </section>
}

view ForecastPage() {
  <section>
    <h3 class="rubric">"Reading the forecast"</h3>
    <p>
      "Each square has the morning’s cloud and the day’s weather, on red if that costs loyalty. "
      "A numbered tag is a promise that’s owed, and stripes mark a clash that the clerk has posted, even if your plan avoids it."
    </p>
    <p>
      "The pencilled notes say what would happen, and none of it has yet. A promise that would lapse is one that’s never triggered. "
      "The forecast comes true if you play the plan, beg no more grace, promise and release nothing more, and refuse every petitioner. "
      "It stops on the day when you’d be deposed."
    </p>
  </section>
}
