// Steps that tests take on a reign, without the page.
import ../rules/reign { Reign }
import ../rules/terms { Terms }

// Plays today and its night. A clash fails the test, unless it has allowed for one.
pub fn pass_day(edit reign: Reign, may_clash: Bool = false) {
  reign.play_day(if may_clash { reign.clashes_today() } else { [] })
  reign.pass_night()
}

// Promises these terms to the petitioner at the head of the line.
pub fn answer(edit reign: Reign, terms: Terms) { reign.seal(copy reign.audience[0], terms) }

pub fn answer_as_asked(edit reign: Reign) { answer(edit reign, copy reign.audience[0].ask) }

pub fn answer_all_as_asked(edit reign: Reign) {
  for petition in copy reign.audience { reign.seal(petition, petition.ask) }
}
