// The petitioner at the head of the line.
import ../game
import ../rules/petitions { Petition }
import ../rules/remarks { last_promise_to, mood_of }
import ../rules/wording { request }
import ../scene/portrait { Portrait }
import ./promise_form { PromiseForm }
import ./quotes { Quote }

pub view Audience(petition: Petition) {
  live person = petition.person
  live last_promise = last_promise_to(@person, game.reign.ledger)
  live others = game.reign.audience.size - 1

  <section class="parchment audience" aria-label="Petition">
    // Each petitioner takes the focus, except the first, who comes after the welcome.
    <header tabindex="-1" autofocus={petition.id > 0}>
      <Portrait person={@person} mood={mood_of(@last_promise?.status else :active)}/>
      <div>
        <p class="rubric">
          if @others == 0 { "A petition" } else { "A petition · {@others} more waiting" }
        </p>
        <h2>{@person.full_name}</h2>
        <p class="muted">"{@person.role()}, {@person.village.bay.title} bay"</p>
      </div>
    </header>
    if @last_promise is some(promise) { <div class="memory"><Quote promise={promise}/></div> }
    <p class="speech">"“{petition.speech}”"</p>
    <p class="request">"★ {request(petition.ask, game.reign.ledger)}"</p>
    <PromiseForm petition={petition}/>
  </section>
}
