import ../game
import ../rules/promise { Promise }
import ../rules/remarks { mood_of, remark_on }
import ../rules/wording { grace_note }
import ../scene/portrait { Portrait }

pub view Quote(promise: Promise) {
  live remark = remark_on(promise, game.reign.ledger)

  <p class="remark">"{@remark.lead} " <q>{@remark.quotation}</q> " {@remark.comment}"</p>
  <GraceNote promise={promise}/>
}

pub view GraceNote(promise: Promise) {
  if grace_note(promise) is some(note) { <p class="grace">{note}</p> }
}

// A promise in its holder's mouth, with whatever the clerk adds below that.
pub view Testimony(promise: Promise, children: view()) {
  live holder = promise.pledge.holder

  <article class="testimony">
    <Portrait person={@holder} mood={mood_of(promise.status)}/>
    <div>
      <h3>
        "{@holder.full_name} "
        <span class="muted">
          "No. {promise.number} · {@holder.village.title}, {promise.bay().title}"
        </span>
      </h3>
      <Quote promise={promise}/>
      <div class="notes">children()</div>
    </div>
  </article>
}
