// The buttons that beg a day's grace or a release. Each is drawn only if the rules would grant it.
import ../game
import ../rules/promise { Promise }

pub view GraceButton(promise: Promise) {
  if game.reign.can_beg_grace(promise.number) {
    <button
      class="small"
      aria-label="Beg a day’s grace for No. {promise.number}"
      on.click={game.beg_grace(promise)}
    >
      "Beg a day’s grace"
    </button>
  }
}

pub view ReleaseButton(promise: Promise) {
  if game.reign.can_beg_release(promise.number) {
    <button
      class="small"
      aria-label="Beg release from No. {promise.number}"
      on.click={game.beg_release(promise)}
    >
      "Beg release"
    </button>
  }
}
