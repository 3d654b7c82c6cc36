// Every move of a breakfast, with its cost and what would have been best.
import fields
import extra/data_table { Query }
import ../rules/costs { Turn }
import ../words

data Row { number: Int, made: Text, cost: Int, best: Text }

Row is fields.Fields

fn row_for(number: Int, turn: Turn) -> Row {
  Row {
    number,
    made: match turn.move {
      :drop(slice) => "{number}. {slice.label}"
      :stop => "Stop"
    },
    cost: turn.cost(),
    best: words.choice_of(turn.prices.best_moves()),
  }
}

// The longest round has 37 moves, so this shows them all at once.
const one_page = Query { page_size: 50 }

pub view Moves(turns: List<Turn>) {
  live rows = List.filled_by(turns.size, i => row_for(i + 1, turns[i]))
  live columns = [
    data_table.column("made", "Your move", sortable: false),
    data_table.column("cost", "Cost", sortable: false, numeric: true),
    data_table.column("best", "Best move", sortable: false),
  ]
  live table = data_table.table(@rows, row => "{row.number}", @columns, one_page)

  <section class="panel moves">
    <h2>"Move by move"</h2>
    <p class="legend">"Each is judged by what you had seen before it, and not by how it landed."</p>
    <data_table.Table table={@table} label="Moves" cards={false}>
      view cell(row, field) {
        match field {
          "cost" => <span class="cost" class.costly={row.cost > 0}>{row.cost.with_commas()}</span>
          "best" => <span class="best">{row.best}</span>
          else => "{row.made}"
        }
      }
    </data_table.Table>
  </section>
}
