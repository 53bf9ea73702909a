// The last screen, which tells how the steward's word was kept and broken.
import browser
import icons { Icon }
import ../game
import ../rules/calendar { Season, date }
import ../rules/hall { Village }
import ../rules/history { account, as_text, chapter, epithet, memorial, tally }
import ../rules/promise { Ending }
import ../rules/reign { Fate }
import ./quotes { Testimony }
import ./tapestry { Tapestry }

pub view Chronicle(fate: Fate) {
  <main class="parchment chronicle">
    <header>
      <p class="rubric">"Here is written the chronicle of"</p>
      <h2 tabindex="-1" autofocus>"Steward {epithet(game.reign).title}"</h2>
      <p class="account">{account(game.reign, fate)}</p>
    </header>
    <ul class="bare tallies">
      for ending in Ending.all {
        <li class="is-{ending.name}"><b>"{tally(game.reign, ending)}"</b> " {ending.title}"</li>
      }
    </ul>
    <Tapestry/>
    <ul class="bare memorials">
      for village in Village.all {
        loyalty = game.reign.loyalties.at(village)
        <li>
          <b>{village.title}</b>
          " {memorial(loyalty)} "
          <small class="muted">"loyalty {loyalty}"</small>
        </li>
      }
    </ul>
    <div class="actions">
      <button class="primary" on.click={game.begin_again()}>"Begin a new reign"</button>
      <button on.click={Files.download(File([as_text(game.reign, fate)], "chronicle.txt"))}>
        <Icon name={icons.download}/>"Keep a copy"
      </button>
    </div>
    for season in Season.all { <Chapter season={season}/> }
  </main>
}

view Chapter(season: Season) {
  live promises = chapter(game.reign, season)

  if @promises.is_empty() { return }

  <section class="chapter-{season.name}">
    <h2 class="rubric">"Promised in {season.title}"</h2>
    <div class="entries">
      for promise in @promises {
        :ended(how, day) = promise.status else continue
        <Testimony promise={promise}>
          <b class="verdict is-{how.name}">{how.title}</b>
          <small class="muted">{date(day)}</small>
        </Testimony>
      }
    </div>
  </section>
}
