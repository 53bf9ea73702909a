import ./game
import ./scene/scene { Scene }

view Page() {
  <main>
    <h1>"Steward of the Great Hall"</h1>
    <Scene played={game.reign.today()} is_evening={game.reign.phase != :morning}/>
  </main>
}
