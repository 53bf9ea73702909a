import icons { Icon }
import ../game
import ../rules/calendar { date, last_day }

pub view Masthead() {
  <header>
    <h1>"Steward " <i>"of the"</i> " Great Hall"</h1>
    if game.reign.phase is not :over(_) {
      <p class="date">
        <b>{date(game.reign.day)}</b> <span>"day {game.reign.day} of {last_day}"</span>
      </p>
      <p
        class="coal"
        tabindex="0"
        data-tip="A furnace burns one sack a day. Loyal villages send more as each season ends."
      >
        <Icon name={icons.flame}/> <b>{game.reign.coal.with_noun("sack", "sacks")}</b> <span>
          "of coal"
        </span>
      </p>
      <button class="small" disabled={game.reign.phase != :morning} on.click={game.abdicate()}>
        "Abdicate"
      </button>
    }
  </header>
}
