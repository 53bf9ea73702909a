// The reign that's being played. It's saved after each move, and is the same in every tab.
import storage
import widgets/toasts
import ./rules/hall { Bay, Levers }
import ./rules/petitions { Petition }
import ./rules/reign { Reign }
import ./rules/terms { Terms }

// Everyone's first reign has the same almanac. Later ones are drawn at random.
const first_seed = 1

live saved = storage.slot("reign", Reign(first_seed))

pub live reign = @saved.value

// The page only offers moves that are allowed, so one that's refused was overtaken in another tab.
fn attempt<E>(move: pure fn(edit Reign) fails E) {
  @saved.change(move) catch _ {
    toasts.show("That moment has passed, Steward.", kind: :warning)
  }
}

pub fn set_levers(bay: Bay, levers: Levers) { attempt(it => it.set_levers(bay, levers)) }

pub fn refuse(petition: Petition) { attempt(it => it.refuse(petition)) }

pub fn seal(petition: Petition, terms: Terms) { attempt(it => it.seal(petition, terms)) }
