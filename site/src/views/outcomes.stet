// What the plan would do to the promises, and to the steward. It's all in pencil and says "would",
// and has none of the stamps or the colors of a real ending.
import icons { Icon }
import ../game
import ../rules/calendar { Day, date }
import ../rules/forecast { Deposal }
import ../rules/predictions { clash_prediction, jottings, prediction }
import ../rules/wording { cited }

pub view Jottings(day: Day) {
  for i, note in jottings(game.forecast, day) key i {
    <i class="jotting" class.grave={note.is_grave}>{note.words}</i>
  }
}

pub view Outcomes() {
  live clashes = game.forecast.days.flat_map(outlook => outlook.clashes)

  if game.forecast.outcomes.is_empty() and game.forecast.deposal is none { return }

  <div class="outcomes">
    <h2>"If you play this plan"</h2>
    <ul class="bare">
      if game.forecast.deposal is some(Deposal { day, by }) {
        <li class="revolt grave">
          <Icon name={icons.key_round}/>
          "{by.title} would depose you on the {date(day)}. The forecast stops there."
        </li>
      }
      for i, clash in @clashes key i {
        <li class="arriving grave">
          <Icon name={icons.triangle_alert}/>{clash_prediction(clash, game.reign.ledger)}
        </li>
      }
      for outcome in game.forecast.outcomes {
        <li class="predicted" class.grave={outcome.status is :ended(:broken, _)}>
          <Icon name={icons.pencil}/>
          "{cited(outcome.number, game.reign.ledger)} {prediction(outcome)}."
        </li>
      }
    </ul>
  </div>
}
