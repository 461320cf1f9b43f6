// Every pair that has been typed, to sort and search.
import fields
import extra/data_table { DataTable }
import ../rules/costs { Usage }
import ../rules/pairs
import ../rules/records { Standing }
import ./weak_pairs { DrillButton }
import ./wording { signed_percent }

data PairRow {
  letters: Text,
  movement: Text,
  verdict: Text,
  gap: Int?,
  lag: Int?,
  slips: Int,
  tries: Int,
  // It's exact, and is only rounded to be shown.
  cost: Int?,
}

PairRow is fields.Fields

fn row_for(standing: Standing, usage: Usage?) -> PairRow {
  PairRow {
    letters: standing.pair.letters(),
    movement: standing.pair.movement().label,
    verdict: verdict(standing),
    gap: standing.gap.map(gap => Int(gap)),
    lag: standing.gap.map(_ => standing.lag),
    slips: standing.slips,
    tries: standing.tries,
    cost: usage?.cost(standing),
  }
}

fn verdict(standing: Standing) -> Text {
  if standing.is_slow() { return "slow" }
  if standing.is_error_prone() { return "error-prone" }
  if standing.has_caught_up() { return "caught up" }
  if standing.pace == :steady { "steady" } else { "too soon to say" }
}

fn columns_for(has_costs: Bool) -> List<data_table.Column> {
  var columns: List<data_table.Column> = [
    data_table.column("letters", "Pair"),
    data_table.column("movement", "Move", filter: true, searchable: false),
    data_table.column("verdict", "Verdict", filter: true, searchable: false),
    data_table.column("gap", "Time (ms)", numeric: true, searchable: false),
    data_table.column("lag", "Against usual", numeric: true, searchable: false),
    data_table.column("slips", "Recent slips", numeric: true, searchable: false),
    data_table.column("cost", "Cost per 1,000 words", numeric: true, searchable: false),
    data_table.actions_column("Practice", width: 90),
  ]
  columns.retain(column => has_costs or column.field != "cost")
  columns
}

pub view PairTable(standings: [Standing], usage: Usage?) {
  live columns = columns_for(usage is not none)
  live table =
    data_table.table(standings.map(it => row_for(it, usage)), row => row.letters, @columns)

  <DataTable table={@table} label="Pairs">
    view cell(row, field) {
      match field {
        "letters" => <b class="pair">{row.letters}</b>
        "lag" => "{signed_percent(row.lag)}"
        "slips" => "{row.slips} in {row.tries}"
        "cost" => if usage is some(mine) and row.cost is some(cost) { "{mine.seconds(cost)} s" }
        "actions" => if pairs.ending_at(row.letters, 1) is some(pair) { <DrillButton pair={pair}/> }
        else => "{@table.cell_text(row, field)}"
      }
    }
  </DataTable>
}
