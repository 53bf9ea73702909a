import icons { Icon }
import ../game
import ../rules/calendar { date, last_day }
import ./handbook { Handbook }

pub view Masthead() {
  var is_reading = false

  <header>
    <h1>"Steward " <i>"of the"</i> " Great Hall"</h1>
    if game.reign.phase is not :over(_) {
      <p class="date">
        <b>{date(game.reign.day)}</b> <span>"day {game.reign.day} of {last_day}"</span>
      </p>
      <p
        class="coal"
        tabindex="0"
        data-tip="A furnace burns one sack a day. Loyal villages send more as each season ends."
      >
        <Icon name={icons.flame}/> <b>{game.reign.coal.with_noun("sack", "sacks")}</b> <span>
          "of coal"
        </span>
      </p>
    }
    <div class="buttons">
      <button class="small" on.click={@is_reading = true}>
        <Icon name={icons.book_open}/>"Handbook"
      </button>
      if game.reign.phase is not :over(_) {
        <button class="small" disabled={game.reign.phase != :morning} on.click={game.abdicate()}>
          "Abdicate"
        </button>
      }
    </div>
  </header>
  if @is_reading { <Handbook on.close={@is_reading = false}/> }
}
