// What came of the day that has just been played.
import icons { Icon }
import ../game
import ../rules/bargain { reckoning }
import ../rules/calendar { date }
import ../rules/hall { Village }
import ../rules/reign { Entry }
import ../rules/tidings { tidings }
import ./quotes { Testimony }
import ./symbols { signed }

pub view Evening(entry: Entry) {
  live day = entry.played.day
  live settled = game.reign.ledger.settled_on(@day)
  live set_off = game.reign.ledger.promises.filter(promise => promise.triggered_on == @day)
  live news = tidings(game.reign, entry)

  <section class="parchment report" aria-label="The evening’s report">
    <h2 class="rubric" tabindex="-1" autofocus>
      <Icon name={icons.moon_star}/>"Evening, {date(@day)}"
    </h2>
    for promise in @settled {
      ending = promise.ending() else continue
      <Testimony promise={promise}>
        <b class="verdict stamped is-{ending.name}">
          "{ending.title} {signed(reckoning(promise.pledge, ending))}"
        </b>
      </Testimony>
    }
    for promise in @set_off {
      <Testimony promise={promise}><b class="verdict stamped is-triggered">"Set off"</b></Testimony>
    }
    for line in @news { <p class="news">{line}</p> }
    if @settled.is_empty() and @set_off.is_empty() and @news.is_empty() {
      <p class="news">"A quiet day. The lamps are lit from the Stair to the Throne."</p>
    }
    <Changes entry={entry}/>
    <button class="primary" on.click={game.pass_night()}>
      if game.reign.fate_tonight() is none { "Next morning" } else { "Read the chronicle" }
    </button>
  </section>
}

view Changes(entry: Entry) {
  if entry.before == entry.after { return }

  <ul class="bare changes" aria-label="Loyalty won and lost">
    for village in Village.all {
      change = entry.after.at(village) - entry.before.at(village)
      if change != 0 {
        <li class.loss={change < 0}>"{village.title} {signed(change)}"</li>
      }
    }
  </ul>
}
