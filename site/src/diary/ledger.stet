// Every breakfast so far at the chosen level, each with a link to its replay.
import fields
import extra/data_table
import widgets/dialog
import ../rules/confidence
import ../rules/diary { Entry }
import ../saved
import ../words

data Row {
  number: Int,
  luck: Text,
  drops: Int,
  favorite: Text,
  claimed: Int,
  supported: Int,
  unlucky: Text,
  score: Int,
  cat_score: Int,
  is_practice: Bool,
}

Row is fields.Fields

fn row_for(entry: Entry) -> Row {
  breakfast = entry.breakfast
  picks = confidence.favorites(breakfast.bet, breakfast.odds())
  Row {
    number: entry.number,
    luck: breakfast.seen.luck.label,
    drops: breakfast.seen.falls.size,
    favorite: if picks is [only] { only.label } else { "{picks.size}-way tie" },
    claimed: entry.confidence.claimed.rounded(),
    supported: entry.confidence.supported.rounded(),
    unlucky: breakfast.unlucky.label,
    score: breakfast.score(),
    cat_score: breakfast.cat_score(),
    is_practice: breakfast.is_practice,
  }
}

fn forget() {
  detail = "Your charts and replays, at every level of luck, will be erased from this browser. This can't be undone."
  if await dialog.confirm(
    "Forget every breakfast?",
    detail: detail,
    accept: "Forget them",
    is_destructive: true,
  ) {
    saved.forget_breakfasts()
  }
}

pub view Ledger(entries: List<Entry>) {
  live rows = entries.map(row_for)
  live columns = [
    data_table.column("number", "Breakfast"),
    data_table.column("luck", "Luck"),
    data_table.column("drops", "Drops", numeric: true),
    data_table.column("favorite", "Favorite"),
    data_table.column("claimed", "You said", numeric: true),
    data_table.column("supported", "Evidence", numeric: true),
    data_table.column("unlucky", "It was"),
    data_table.column("score", "Score", numeric: true),
    data_table.column("cat_score", "The cat", numeric: true),
  ]
  live table = data_table.table(@rows, row => "{row.number}", @columns, default_sort: "-number")

  <section class="panel ledger">
    <header>
      <h2>"Replays"</h2>
      <button class="ghost small" on.click={await forget()}>"Forget every breakfast"</button>
    </header>
    <data_table.Table
      table={@table}
      label="Breakfasts"
      cards={false}
      empty="There are no breakfasts at this luck."
    >
      view cell(row, field) {
        match field {
          "number" => {
            <a class="row-link" href="/breakfasts/{row.number}">"Replay {row.number}"</a>
            if row.is_practice { " " <span class="badge">"practice"</span> }
          }
          "claimed" => "{row.claimed}%"
          "supported" => "{words.chance(row.supported)}"
          "score" => "{row.score.with_commas()}"
          "cat_score" => "{row.cat_score.with_commas()}"
          else => "{@table.cell_text(row, field)}"
        }
      }
    </data_table.Table>
    <data_table.Footer table={@table}/>
  </section>
}
