// Whole reigns, played by stewards of different temper. They show that care is rewarded.
import ../testing/moves { answer_all_as_asked, pass_day }
import ./hall { Bay, Levers, all_levers }
import ./reign { Reign, fuel_for }

pub type Temper = idle | glib | careful

// Returns the reign after a day with one bay's levers changed, or none if there isn't the coal.
fn tried(reign: Reign, bay: Bay, levers: Levers) -> Reign? {
  var next = copy reign
  next.set_levers(bay, levers) catch _ { return none }
  pass_day(edit next, may_clash: true)
  next
}

fn prospects(reign: Reign, bay: Bay, levers: Levers, days_ahead: Int) -> Int {
  next = tried(reign, bay, levers) else return -1
  if days_ahead == 0 or next.phase != :morning { return next.loyalties.total() + 3 * next.coal }
  all_levers.map(later => prospects(next, bay, later, days_ahead - 1)).max() else 0
}

// The idle steward does nothing, the glib one only promises, and the careful one also looks ahead.
pub fn govern(seed: Int, temper: Temper, until_day: Int = 25) -> Reign {
  var reign = Reign(seed)
  while reign.phase == :morning and reign.day < until_day {
    if temper != :idle { answer_all_as_asked(edit reign) }

    if temper == :careful {
      for bay in Bay.all {
        best = all_levers.max_by(levers => prospects(reign, bay, levers, 2)) else Levers {}
        reign.set_levers(bay, best)
      }
    }

    pass_day(edit reign, may_clash: true)
  }

  reign
}

test "a steward who never touches a lever is deposed, and sooner for making promises" {
  seed = each(0..8)
  (idle, glib) = (govern(seed, :idle), govern(seed, :glib))
  expect idle.phase is :over(:deposed(_)) and glib.phase is :over(:deposed(_))
  expect glib.day < idle.day
}

test "a careful steward usually serves the year, and leaves the hall fonder" {
  reigns = List.filled_by(8, seed => govern(seed, :careful))
  expect reigns.count(reign => reign.phase == :over(:served) and reign.loyalties.total() > 6 * 35)
    >= 6
}
