// The reign that's being played. It's saved after each move, and is the same in every tab.
import storage
import widgets/dialog
import widgets/toasts
import ./rules/begging { grace_question, release_question }
import ./rules/briefing { concerns }
import ./rules/calendar { Day }
import ./rules/clerk { Clash }
import ./rules/forecast { Forecast }
import ./rules/hall { Bay, Levers }
import ./rules/petitions { Petition }
import ./rules/promise { Promise }
import ./rules/reign { MoveError, Reign }
import ./rules/terms { Terms }

// Everyone's first reign has the same winds and order of pleas. Later ones are drawn at random.
fn first_reign() -> Reign { Reign(1) }

live saved = storage.slot("reign", first_reign())

pub live reign = @saved.value
pub live is_save_unreadable = @saved.is_unreadable
pub live forecast = Forecast(@reign)

// The page only offers moves that are allowed, so one that's refused was overtaken in another tab.
fn attempt<E>(move: pure fn(edit Reign) fails E) {
  @saved.change(move) catch _ {
    toasts.show("That moment has passed, Steward.", kind: :warning)
  }
}

pub fn set_levers(bay: Bay, levers: Levers) { attempt(it => it.set_levers(bay, levers)) }

pub fn pencil(day: Day, bay: Bay, levers: Levers) { attempt(it => it.pencil(day, bay, levers)) }

pub fn rub_out_plan() { attempt(it => it.rub_out_plan()) }

pub fn refuse(petition: Petition) { attempt(it => it.refuse(petition)) }

pub fn seal(petition: Petition, terms: Terms) { attempt(it => it.seal(petition, terms)) }

// Makes a move that the steward was asked about, unless the reign has changed since the question.
fn attempt_as_seen<E>(seen: Reign, move: pure fn(edit Reign) fails E) {
  attempt(it => {
    if it != seen { fail MoveError.out_of_turn }
    move(edit it)
  })
}

pub action play_day() {
  skip if running

  seen = copy @reign
  clashes = seen.clashes_today()
  notes = concerns(seen, clashes)
  if not notes.is_empty() {
    is_sure = await dialog.confirm(
      "The clerk clears her throat",
      detail: notes.join("\n\n"),
      accept: "Play it anyway",
      decline: "Wait",
    )
    if not is_sure { return }
  }

  commit_day(seen, clashes)
}

pub fn commit_day(seen: Reign, heard: [Clash]) { attempt_as_seen(seen, it => it.play_day(heard)) }

pub action beg_release(promise: Promise) {
  skip if running

  seen = copy @reign
  is_sure = await dialog.confirm(
    "Beg {promise.pledge.holder.full_name} to release you?",
    detail: release_question(seen, promise),
    accept: "Beg release",
    decline: "Stand by it",
  )
  if is_sure { commit_release(seen, promise.number) }
}

fn commit_release(seen: Reign, number: Int) { attempt_as_seen(seen, it => it.beg_release(number)) }

pub action beg_grace(promise: Promise) {
  skip if running

  seen = copy @reign
  is_sure = await dialog.confirm(
    "Beg {promise.pledge.holder.full_name} for a day’s grace?",
    detail: grace_question(seen, promise),
    accept: "Beg a day’s grace",
    decline: "Stand by it",
  )
  if is_sure { commit_grace(seen, promise.number) }
}

fn commit_grace(seen: Reign, number: Int) { attempt_as_seen(seen, it => it.beg_grace(number)) }

pub fn pass_night() { attempt(it => it.pass_night()) }

pub action abdicate() {
  skip if running

  seen = copy @reign
  is_sure = await dialog.confirm(
    "Give up the keys?",
    detail: "Your reign ends today, and every active promise is broken.",
    accept: "Give them up",
    decline: "Stay",
    is_destructive: true,
  )
  if is_sure { attempt_as_seen(seen, it => it.abdicate()) }
}

pub action begin_again() {
  skip if running

  seen = copy @reign
  if seen.phase is not :over(_) { return }
  is_sure = await dialog.confirm(
    "Close this chronicle for good?",
    detail: "A new reign takes its place. To read it again, keep a copy first.",
    accept: "Begin anew",
    decline: "Not yet",
    is_destructive: true,
  )
  if is_sure { replace_reign(seen) }
}

fn replace_reign(seen: Reign) {
  seed = Random.below(1_000_000_000)
  attempt_as_seen(seen, it => it = Reign(seed))
}
