// The reign that's being played. It's saved after each move, and is the same in every tab.
import storage
import ./rules/reign { Reign }

// Everyone's first reign has the same almanac. Later ones are drawn at random.
const first_seed = 1

live saved = storage.slot("reign", Reign(first_seed))

pub live reign = @saved.value
