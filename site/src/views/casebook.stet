// The list of the cases that have been played, from which any of them can be opened.
import fields
import extra/data_table
import widgets/dialog
import ../casebook { Line, lines }
import ../game
import ../story/case { CaseNumber }
import ../story/gazette { headline }

const dash = "—"

data Row { number: CaseNumber, headline: Text, reenactments: Int, fair: Text, caught: Text }
Row is fields.Fields

fn row_for(line: Line) -> Row {
  (number, reenactments) = (line.number, line.reenactments)
  score = line.score
    else return Row { number, headline: "Adjourned", reenactments, fair: dash, caught: dash }
  Row {
    number,
    headline: headline(score.standing),
    reenactments,
    fair: score.fair_text(),
    caught: score.excuses?.text() else dash,
  }
}

// Every case is replayed for this, so that's only done while it's open.
pub view Casebook(on.close) {
  live rows = lines(game.moves_by_case).map(row_for)
  live columns = [
    data_table.column("case", "Case", width: 170, has_data: false),
    data_table.column("headline", "Headline", sortable: false, cell_class: "wrap"),
    data_table.column("reenactments", "Reenactments", sortable: false, width: 120),
    data_table.column("fair", "Treated fairly", sortable: false, width: 150),
    data_table.column("caught", "False excuses caught", sortable: false, width: 170),
  ]
  live table = data_table.table(@rows, row => "{row.number}", @columns, is_paged: false)

  task catch_up { game.catch_up() }

  fn open(number: CaseNumber) {
    if number != game.number { game.open_case(number) }
    on.close()
  }

  <dialog.Dialog class="casebook" aria-label="Casebook" on.close={on.close()}>
    <header>
      <h2>"Casebook"</h2>
      <button on.click={on.close()}>"Close"</button>
    </header>
    if @rows.is_empty() {
      <p class="muted">"There are no cases yet. Each one goes in here at your first move."</p>
    } else {
      <data_table.Table table={@table} label="Your cases, best first" class="lines in-pane">
        view cell(row, field) {
          match field {
            "case" => <Number number={row.number} on.open={open(row.number)}/>
            else => "{@table.cell_text(row, field)}"
          }
        }
      </data_table.Table>
    }
  </dialog.Dialog>
}

// Its button covers the whole line.
view Number(number: CaseNumber, on.open) {
  is_open = number == game.number

  <button class="link row-link" aria-current={is_open} on.click={on.open()}>"Case {number}"</button>
  if is_open { " " <span class="badge primary">"Current"</span> }
}
