// Stewards who play whole reigns, for the tests that need one under way.
import random { Rng }
import ../rules/calendar { horizon }
import ../rules/hall { Bay, Levers, Village, all_levers }
import ../rules/reign { Reign }
import ../rules/terms { Condition, Deed, Omen, Terms, Timing }
import ./moves { answer_all_as_asked, pass_day }
import ./samples { pick }

pub type Temper = idle | glib | careful

// Returns the reign after a day with one bay's levers changed, or none if there isn't the coal.
fn tried(reign: Reign, bay: Bay, levers: Levers) -> Reign? {
  var next = copy reign
  next.set_levers(bay, levers) catch _ { return none }
  pass_day(edit next, may_clash: true)
  next
}

fn prospects(reign: Reign, bay: Bay, levers: Levers, days_ahead: Int) -> Int {
  next = tried(reign, bay, levers) else return -1
  if days_ahead == 0 or next.phase != :morning { return next.loyalties.total() + 3 * next.coal }
  all_levers.map(later => prospects(next, bay, later, days_ahead - 1)).max() else 0
}

// The idle steward does nothing, the glib one only promises, and the careful one also looks ahead.
pub fn govern(seed: Int, temper: Temper, until_day: Int = 25) -> Reign {
  var reign = Reign(seed)
  while reign.phase == :morning and reign.day < until_day {
    if temper != :idle { answer_all_as_asked(edit reign) }

    if temper == :careful {
      for bay in Bay.all {
        best = all_levers.max_by(levers => prospects(reign, bay, levers, 2)) else Levers {}
        reign.set_levers(bay, best)
      }
    }

    pass_day(edit reign, may_clash: true)
  }

  reign
}

fn erratic_terms(ask: Terms, reign: Reign, edit rng: Rng) -> Terms {
  recent = reign.ledger.promises.size - rng.below(3)
  omen = Condition.weather(pick(edit rng, Omen.all), pick(edit rng, Village.all))
  conditions: List<Condition?> = [none, ask.condition, omen, :kept(recent), :broken(recent)]
  Terms {
    deed: if rng.chance(0.7) { ask.deed } else { pick(edit rng, Deed.all) },
    timing: pick(edit rng, Timing.all),
    deadline: (ask.deadline + rng.between(-2, 2)).clamp(reign.day, horizon(reign.day)),
    condition: pick(edit rng, conditions),
  }
}

// The erratic steward plays at random, and this returns the reign as it stood at each stage. Many
// of these moves are against the rules, and the steward just shrugs when one is refused.
pub fn erratic_stages(seed: Int) -> List<Reign> {
  var reign = Reign(seed), rng = random.new(seed)
  var stages: List<Reign> = [reign]
  while reign.phase == :morning {
    for petition in copy reign.audience {
      for _ in 0..3 {
        reign.seal(petition, erratic_terms(petition.ask, reign, edit rng)) catch _ {}
      }

      stages.push(reign)
    }

    if rng.chance(0.2) {
      reign.beg_release(reign.ledger.promises.size - rng.below(3)) catch _ {}
    }

    if rng.chance(0.4) {
      stages.push(reign)
      reign.beg_grace(reign.ledger.promises.size - rng.below(4)) catch _ {}
    }

    for bay in Bay.all {
      reign.set_levers(bay, Levers { is_open: rng.chance(0.4), is_lit: rng.chance(0.3) }) catch _ {}
    }

    stages.push(reign)
    reign.play_day(reign.clashes_today())
    stages.push(reign)
    reign.pass_night()
    stages.push(reign)
  }

  stages
}
