// Where the steward assembles a promise. A star marks each part that the petitioner asked for.
import icons { Icon }
import ../game
import ../rules/advice { cautions, objection }
import ../rules/bargain { reckoning, refusal_cost }
import ../rules/calendar { Day, date, day_of_season, horizon, season_of }
import ../rules/forecast { outcome_if_sealed }
import ../rules/hall { Village }
import ../rules/ledger { Ledger }
import ../rules/petitions { Petition }
import ../rules/predictions { prediction }
import ../rules/promise { Pledge }
import ../rules/terms { Condition, Deed, Omen, Terms, Timing }
import ../rules/wording { condition_phrase }
import ./symbols { deed_icon, recipe, signed }

pub view PromiseForm(petition: Petition) {
  var deed: Deed? = none
  var timing = petition.ask.timing
  var deadline: Day? = none
  var condition = petition.ask.condition

  live terms = assembled(@deed, @timing, @deadline, @condition)
  live problem: Text? = if @terms is some(terms) {
    objection(game.reign, petition, terms)
  } else {
    "Choose a deed and a day."
  }

  <DeedPicker chosen={edit @deed} asked={petition.ask.deed}/>
  <DeadlinePicker timing={edit @timing} chosen={edit @deadline} ask={petition.ask}/>
  <ConditionPicker chosen={edit @condition} asked={petition.ask.condition}/>
  <div class="draft" aria-live="polite">
    if @problem is some(problem) {
      <p class="problem muted">{problem}</p>
    } else if @terms is some(terms) and game.reign.draft(petition, terms) is some(pledge) {
      <Wording pledge={pledge}/>
      if outcome_if_sealed(game.reign, petition, terms) is some(outcome) {
        <p class="under-plan muted">
          <Icon name={icons.pencil}/>"Under your plan, this {prediction(outcome)}."
        </p>
      }
      for note in cautions(game.reign, petition, terms) {
        <p class="caution"><b>"The clerk: "</b> {note}</p>
      }
    }
  </div>
  <div class="answers">
    <button
      class="primary"
      disabled={@problem is not none}
      on.click={if @terms is some(terms) { game.seal(petition, terms) }}
    >
      <Icon name={icons.stamp}/>"Seal the promise"
    </button>
    <button on.click={game.refuse(petition)}>"Refuse ({signed(-refusal_cost)})"</button>
  </div>
}

fn assembled(deed: Deed?, timing: Timing, deadline: Day?, condition: Condition?) -> Terms? {
  Terms { deed: try deed, timing, deadline: try deadline, condition }
}

view DeedPicker(edit chosen: Deed?, asked: Deed) {
  <div class="part" role="group" aria-label="Deed">
    <span class="rubric">"Deed"</span>
    <div class="deeds">
      for deed in Deed.all {
        <button
          class="choice"
          class.lever={not deed.is_weather}
          class.asked={deed == asked}
          aria-pressed={@chosen == deed}
          data-tip={recipe(deed)}
          on.click={@chosen = deed}
        >
          if deed.is_weather { <Icon name={deed_icon(deed)}/> }
          {deed.title}
        </button>
      }
    </div>
  </div>
}

view DeadlinePicker(edit timing: Timing, edit chosen: Day?, ask: Terms) {
  live today = game.reign.day

  <div class="part" role="group" aria-label="Deadline">
    <span class="rubric">"Deadline"</span>
    for option in Timing.all {
      <button
        class="choice timing"
        class.asked={option == ask.timing}
        aria-pressed={@timing == option}
        on.click={@timing = option}
      >
        {option.title}
      </button>
    }
    <div class="days">
      for day in @today - day_of_season(@today) + 1..=horizon(@today) {
        if day_of_season(day) == 1 { <span class="muted">{season_of(day).title}</span> }
        <button
          class="choice"
          class.asked={day == ask.deadline}
          aria-label={date(day)}
          aria-pressed={@chosen == day}
          disabled={day < @today}
          on.click={@chosen = day}
        >
          if day == @today { "Today" } else { "{day_of_season(day)}" }
        </button>
      }
    </div>
  </div>
}

view ConditionPicker(edit chosen: Condition?, asked: Condition?) {
  // A promise that's released while it's chosen here stays listed, so that the choice still shows.
  live options = conditions_on_offer(game.reign.ledger, @chosen)
  live position = @options.find(@chosen) else 0

  <div class="part">
    <label class="rubric" for="condition">"Condition"</label>
    <select id="condition" value={@position} on.change={@chosen = @options[value]}>
      <option value="0">"Come what may{star(asked is none)}"</option>
      for group in ConditionGroup.all {
        if not @options.any(option => option.map(group_of) == group) { continue }
        <optgroup label={group.title}>
          for i, option in @options key i {
            if option is some(condition) and group_of(condition) == group {
              <option value="{i}">
                "If {condition_phrase(condition, game.reign.ledger)}{star(option == asked)}"
              </option>
            }
          }
        </optgroup>
      }
    </select>
  </div>
}

fn star(is_asked: Bool) -> Str {
  if is_asked { " ★" } else { "" }
}

table ConditionGroup | title: Str {
  promises           | "Your other promises"
  rain               | "Rain"
  thunder            | "Thunder"
  sunshine           | "Sunshine"
  frost              | "Frost"
}

table group_of(condition: Condition) -> ConditionGroup {
  :kept(_) or :broken(_) => :promises
  :weather(:rain, _)     => :rain
  :weather(:thunder, _)  => :thunder
  :weather(:sunshine, _) => :sunshine
  :weather(:frost, _)    => :frost
}

fn conditions_on_offer(ledger: Ledger, chosen: Condition?) -> List<Condition?> {
  var options: List<Condition?> = [none]
  for promise in ledger.promises {
    if promise.is_open() or chosen?.promise_number() == promise.number {
      options.push(:kept(promise.number))
      options.push(:broken(promise.number))
    }
  }

  for omen in Omen.all {
    for village in Village.all { options.push(:weather(omen, village)) }
  }

  options
}

view Wording(pledge: Pledge) {
  <q>{pledge.words}</q>
  <p class="stakes">
    <b>"{signed(pledge.worth)} loyalty now"</b>
    ", then {signed(reckoning(pledge, :kept))} if kept, {signed(reckoning(pledge, :broken))} if broken"
    if pledge.terms.condition is not none {
      ", {signed(reckoning(pledge, :never_triggered))} if never triggered"
    }
  </p>
}
