// "The record", which is the table of the reenactments that have been held.
import fields
import extra/data_table
import ../game
import ../rules/changes { Changes }
import ../scene/flight { ending_of }
import ../story/account { fallen_names, names_of }

data Row { number: Int, changed: Text, fell_away: Text, ending: Text, marrows: Text }
Row is fields.Fields

fn row_for(changes: Changes) -> Row {
  replay = game.case.day.reenact(changes)
  Row {
    number: game.inquiry.record.number_of(changes),
    changed: names_of(game.case, changes),
    fell_away: fallen_names(game.inquiry, changes),
    ending: ending_of(replay).summary,
    marrows: if replay.spares_marrows() { "Saved" } else { "Flattened" },
  }
}

pub view RecordTable(seen: List<Changes>, on.watch: Changes) {
  live columns = [
    data_table.column("number", "No.", sortable: false),
    data_table.column("changed", "Changed"),
    data_table.column("fell_away", "Fell away", sortable: false),
    data_table.column("ending", "What happened", sortable: false),
    data_table.column("marrows", "Marrows"),
  ]
  live table = data_table.table(seen.map(row_for), row => "{row.number}", @columns)

  <section class="sheet record">
    <header>
      <h2>"The record"</h2>
      <button class="link" on.click={on.watch([])}>"Reenact it unchanged"</button>
    </header>
    if seen.is_empty() {
      <p class="muted">"Nothing yet. Appeals will be judged by what goes in here."</p>
    } else {
      <data_table.Table table={@table} label="Reenactments">
        view cell(row, field) {
          match field {
            "changed" => {
              <button
                class="link"
                aria-label="Watch reenactment {row.number}, {row.changed}"
                on.click={on.watch(game.inquiry.record.held[row.number - 1])}
              >
                {row.changed}
              </button>
            }
            "marrows" => <strong class={if row.marrows == "Saved" { "saved" } else { "flattened" }}>
              {row.marrows}
            </strong>
            else => "{@table.cell_text(row, field)}"
          }
        }
      </data_table.Table>
    }
  </section>
}
