// The clerk's desk, where the day is weighed up and then played.
import icons { Icon }
import ../game
import ../rules/briefing { Item, agenda, warning }
import ../rules/clerk { clashes_ahead }
import ../rules/hall { Bay }
import ../rules/reign { fuel_for }
import ./begging { GraceButton, ReleaseButton }
import ./quotes { Testimony }
import ./symbols { recipe }

pub view Desk() {
  live items = agenda(game.reign)
  live fuel = fuel_for(game.reign.levers)

  <section class="parchment desk" aria-label="The clerk’s desk">
    <h2 class="rubric"><Icon name={icons.feather}/>"The clerk’s desk"</h2>
    for clash in clashes_ahead(game.reign) key "{clash.first} {clash.second}" {
      <p class="clash" class.today={clash.day == game.reign.day} role="alert">
        <Icon name={icons.triangle_alert}/>
        {warning(clash, game.reign.day, game.reign.ledger)}
      </p>
    }
    for bay in Bay.all if game.reign.is_left_cold(bay) {
      <p class="left-cold" role="alert">
        <Icon name={icons.flame}/>
        "The {bay.title} furnace was left cold this morning, for want of coal."
      </p>
    }
    if @items.is_empty() {
      <p class="muted">
        "Nothing is owed today. Mind tomorrow’s cloud: it takes 3 to rain, and at 6 it thunders."
      </p>
    } else {
      <p class="muted">"With the vents and furnaces as they stand:"</p>
    }
    for item in @items key item.promise.number { <AgendaItem item={item}/> }
    <button
      class="play"
      class.primary={game.reign.audience.is_empty()}
      aria-label="Play the day"
      on.click={game.play_day()}
    >
      "Play the day"
      if @fuel > 0 { <small>"and burn {@fuel.with_noun("sack", "sacks")}"</small> }
    </button>
  </section>
}

view AgendaItem(item: Item) {
  <Testimony promise={item.promise}>
    <b class="verdict is-{item.prospect.name}">{item.prospect.title}</b>
    if item.prospect == :broken {
      <GraceButton promise={item.promise}/>
      <ReleaseButton promise={item.promise}/>
    }
    if item.prospect is :broken | :not_yet and item.promise.pledge.terms.deed.is_weather {
      <span class="recipe muted">{recipe(item.promise.pledge.terms.deed)}</span>
    }
  </Testimony>
}
