import widgets/dialog
import widgets/toasts
import widgets/tooltips
import ./game
import ./rules/begging
import ./rules/briefing
import ./rules/forecast { Forecast }
import ./rules/reign { Reign }
import ./scene/scene { Scene }
import ./views/audience { Audience }
import ./views/bays { Bays }
import ./views/chronicle { Chronicle }
import ./views/desk { Desk }
import ./views/evening { Evening }
import ./views/handbook { Welcome }
import ./views/ledger_table { LedgerTable }
import ./views/masthead { Masthead }
import ./views/planner { Planner }

// A day with a clash is played only after the steward has said yes to the clerk.
claim before game.commit_day(_, heard) { heard.is_empty() or dialog.confirm returned true }

// The question that they said yes to had her warning of every clash.
claim before game.commit_day(seen, heard) {
  heard.is_empty() or any dialog.confirm(detail: asked) returned true {
    every clash in heard {
      asked.contains(briefing.warning(clash, seen.day, seen.ledger))
    }
  }
}

// Nor does a day break a promise, for want of coal or anything else, unless that question named it.
claim before game.commit_day(seen, _) {
  every promise in seen.ledger.promises {
    if briefing.is_about_to_break(promise, seen) {
      any dialog.confirm(detail: asked) returned true { asked.contains(briefing.breach(promise)) }
    }
  }
}

// The same goes for a promise that a deposal would break that night.
claim before game.commit_day(seen, _) {
  if briefing.rehearsed(seen) returns evening {
    every promise in evening.ledger.promises {
      if briefing.is_broken_by_deposal(promise, evening) {
        any dialog.confirm(detail: asked) returned true {
          asked.contains(briefing.deposal_breach(promise))
        }
      }
    }
  }
}

// Nothing else plays a day, apart from the clerk's rehearsal on a copy, which she never hands out.
claim never uses Reign.play_day except [game.commit_day, briefing.rehearsed]
claim never uses briefing.rehearsed except [briefing.agenda, briefing.concerns, Forecast.new]

// Grace is begged only after the steward has said yes, apart from the clerk's trial on a copy.
claim before game.commit_grace(_, _) { dialog.confirm returned true }
claim never uses Reign.beg_grace except [game.commit_grace, begging.grace_warnings]

// So is a release.
claim before game.commit_release(_, _) { dialog.confirm returned true }
claim never uses Reign.beg_release except [game.commit_release, begging.release_warnings]

// The question that they said yes to had all of her warnings.
claim before game.commit_grace(seen, number) {
  if begging.grace_warnings(seen, number) returns notes {
    any dialog.confirm(detail: asked) returned true {
      every note in notes { asked.contains(note) }
    }
  }
}

claim before game.commit_release(seen, number) {
  if begging.release_warnings(seen, number) returns notes {
    any dialog.confirm(detail: asked) returned true {
      every note in notes { asked.contains(note) }
    }
  }
}

// A reign is replaced only once it's over, and the steward has agreed to lose its chronicle.
claim before game.replace_reign(seen) { seen.phase is :over(_) and dialog.confirm returned true }
claim never uses Reign.new except [game.first_reign, game.replace_reign]

view Page() {
  var was_over = false

  live is_over = game.reign.phase is :over(_)

  // A new reign opens at the top, as a first visit does, even if it was begun in another tab.
  task open_at_top {
    restart on @is_over

    if @was_over and not @is_over { Window.scroll("html", 0, 0) }
    @was_over = @is_over
  }

  <div class="page light">
    <Masthead/>
    if game.reign.phase is :over(fate) { <Chronicle fate={fate}/> } else { <Court/> }
    <dialog.ConfirmDialog/>
    <toasts.ToastList/>
    <tooltips.Tooltips/>
  </div>
}

view Court() {
  <main class="court">
    <div class="hall-side">
      <div class="picture">
        <Scene played={game.reign.today()} is_evening={game.reign.phase != :morning}/>
      </div>
      <Bays/>
      <Planner/>
      <LedgerTable/>
    </div>
    <div class="desk-side" tabindex="-1">
      if game.reign.ledger.days_played == 0 { <Welcome/> }
      if game.reign.audience.first() is some(petition) {
        <Audience key={petition.id} petition={petition}/>
      }
      if game.reign.phase == :morning {
        <Desk/>
      } else if game.reign.diary.last() is some(entry) {
        <Evening entry={entry}/>
      }
    </div>
  </main>
}
