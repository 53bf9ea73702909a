// Every promise of the reign, with those that are still open first.
import fields
import extra/data_table
import ../game
import ../rules/promise { Promise, Status }
import ./begging { GraceButton, ReleaseButton }
import ./quotes { GraceNote }

data Line { number: Int, holder: Text, village: Text, words: Text, standing: Text }
pub Line is fields.Fields

fn line_for(promise: Promise) -> Line {
  Line {
    number: promise.number,
    holder: promise.pledge.holder.full_name,
    village: promise.village().title,
    words: promise.pledge.words,
    standing: match promise.status {
      :waiting => "Waiting"
      :active => "Active"
      :ended(how, _) => how.title
    },
  }
}

// style.css gives each of these a color.
table style_name(status: Status) -> Str {
  :waiting       => "waiting"
  :active        => "active"
  :ended(how, _) => how.name
}

pub view LedgerTable() {
  // A reign has at most 36 promises, so they all fit on one page.
  var query = data_table.Query { page_size: 50 }

  live promises = game.reign.ledger.promises
  live lines = @promises.sorted_by(promise => not promise.is_open()).map(line_for)
  live columns = [
    data_table.column("number", "No.", cell_class: "card-top"),
    data_table.column("holder", "To", cell_class: "card-top", also_shows: ["village"]),
    data_table.column("words", "Your words", sortable: false, cell_class: "wrap"),
    data_table.column("standing", "Standing"),
  ]
  live table =
    data_table.table(@lines, line => "{line.number}", @columns, @query, on.query: @query = value)

  <section class="parchment ledger">
    <h2 class="rubric">"The ledger of promises"</h2>
    <data_table.Table
      table={@table}
      label="Promises"
      empty="You’ve promised nothing."
      style.max-height="32rem"
    >
      view cell(line, field) {
        promise = game.reign.ledger.find(line.number) else return
        match field {
          "holder" => <div>{line.holder} " " <small class="muted">{line.village}</small></div>
          "words" => <div><q>{line.words}</q><GraceNote promise={promise}/></div>
          "standing" => <div class="outcome">
            <b class="verdict is-{style_name(promise.status)}">{line.standing}</b>
            <GraceButton promise={promise}/>
            <ReleaseButton promise={promise}/>
          </div>
          else => "{line.number}"
        }
      }
    </data_table.Table>
  </section>
}
