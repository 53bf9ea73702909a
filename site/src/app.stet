// The page, and below it the four rules on what it has to ask before it acts. Those are claimed
// here so that they cover every handler.
import widgets/dialog
import widgets/toasts
import widgets/tooltips
import ./game
import ./rules/begging
import ./rules/briefing
import ./rules/forecast { Forecast }
import ./rules/reign { Reign }
import ./scene/scene { Scene }
import ./views/audience { Audience }
import ./views/bays { Bays }
import ./views/chronicle { Chronicle }
import ./views/desk { Desk }
import ./views/evening { Evening }
import ./views/handbook { Welcome }
import ./views/ledger_table { LedgerTable }
import ./views/masthead { Masthead }
import ./views/planner { Planner }

view Page() {
  var was_over = false

  live is_over = game.reign.phase is :over(_)

  // A new reign opens at the top, as a first visit does, even if it was begun in another tab.
  task open_at_top {
    restart on @is_over

    if @was_over and not @is_over { Window.scroll("html", 0, 0) }
    @was_over = @is_over
  }

  <div class="page light">
    <Masthead/>
    if game.reign.phase is :over(fate) { <Chronicle fate={fate}/> } else { <Court/> }
    <dialog.ConfirmDialog/>
    <toasts.ToastList/>
    <tooltips.Tooltips/>
  </div>
}

view Court() {
  <main class="court">
    <div class="hall-side">
      <div class="picture">
        <Scene played={game.reign.today()} is_evening={game.reign.phase != :morning}/>
      </div>
      <Bays/>
      <Planner/>
      <LedgerTable/>
    </div>
    <div class="desk-side" tabindex="-1">
      if game.reign.ledger.days_played == 0 { <Welcome/> }
      if game.reign.audience.first() is some(petition) {
        <Audience key={petition.id} petition={petition}/>
      }
      if game.reign.phase == :morning {
        <Desk/>
      } else if game.reign.diary.last() is some(entry) {
        <Evening entry={entry}/>
      }
    </div>
  </main>
}

// Rule 1. A day with a clash or a breach is played only after a yes to a question that named each.

// The question warns of every clash.
claim before game.commit_day(seen, heard) {
  heard.is_empty() or any dialog.confirm(detail: asked) returned true {
    every clash in heard {
      asked.contains(briefing.warning(clash, seen.day, seen.ledger))
    }
  }
}

// It names each promise that the day would break, for want of coal or anything else.
claim before game.commit_day(seen, _) {
  every promise in seen.ledger.promises {
    if briefing.is_about_to_break(promise, seen) {
      any dialog.confirm(detail: asked) returned true { asked.contains(briefing.breach(promise)) }
    }
  }
}

// It names each promise that a deposal would break that night.
claim before game.commit_day(seen, _) {
  if briefing.rehearsed(seen) returns evening {
    every promise in evening.ledger.promises {
      if briefing.is_broken_by_deposal(promise, evening) {
        any dialog.confirm(detail: asked) returned true {
          asked.contains(briefing.deposal_breach(promise))
        }
      }
    }
  }
}

// Nothing else plays a day, apart from the clerk's rehearsal on a copy, which she never hands out.
claim never uses Reign.play_day except [game.commit_day, briefing.rehearsed]
claim never uses briefing.rehearsed except [briefing.agenda, briefing.concerns, Forecast.new]

// Rule 2. Grace is begged only after a yes to a question that had all of the clerk's warnings.

// The `if` is inside the `any`, so that a yes is needed even if finding the warnings would panic.
claim before game.commit_grace(seen, number) {
  any dialog.confirm(detail: asked) returned true {
    if begging.grace_warnings(seen, number) returns notes {
      every note in notes { asked.contains(note) }
    }
  }
}

// Nothing else begs it, apart from the clerk's trial on a copy.
claim never uses Reign.beg_grace except [game.commit_grace, begging.grace_warnings]

// Rule 3. A release is begged only after such a yes, too.

claim before game.commit_release(seen, number) {
  any dialog.confirm(detail: asked) returned true {
    if begging.release_warnings(seen, number) returns notes {
      every note in notes { asked.contains(note) }
    }
  }
}

claim never uses Reign.beg_release except [game.commit_release, begging.release_warnings]

// Rule 4. A reign is replaced only once it's over, and after a yes to losing its chronicle.

claim before game.replace_reign(seen) { seen.phase is :over(_) and dialog.confirm returned true }
claim never uses Reign.new except [game.first_reign, game.replace_reign]
