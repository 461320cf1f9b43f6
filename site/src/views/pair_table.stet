// Every pair that has been typed, to sort and search.
import fields
import extra/data_table { DataTable }
import ../rules/pairs
import ../rules/records { Standing }
import ./habits { signed_percent }
import ./weak_pairs { DrillButton }

data PairRow {
  letters: Text,
  movement: Text,
  verdict: Text,
  gap: Int?,
  lag: Int?,
  slips: Int,
  tries: Int,
}

PairRow is fields.Fields

fn row_for(standing: Standing) -> PairRow {
  PairRow {
    letters: standing.pair.letters(),
    movement: standing.pair.movement().label,
    verdict: verdict(standing),
    gap: standing.gap.map(gap => Int(gap)),
    lag: standing.gap.map(_ => standing.lag),
    slips: standing.slips,
    tries: standing.tries,
  }
}

fn verdict(standing: Standing) -> Text {
  if standing.is_slow() { return "slow" }
  if standing.is_error_prone() { return "error-prone" }
  if standing.has_caught_up() { return "caught up" }
  if standing.pace == :steady { "steady" } else { "too soon to say" }
}

pub view PairTable(standings: [Standing]) {
  live columns = [
    data_table.column("letters", "Pair"),
    data_table.column("movement", "Move", filter: true, searchable: false),
    data_table.column("verdict", "Verdict", filter: true, searchable: false),
    data_table.column("gap", "Time (ms)", numeric: true, searchable: false),
    data_table.column("lag", "Against usual", numeric: true, searchable: false),
    data_table.column("slips", "Recent slips", numeric: true, searchable: false),
    data_table.actions_column("Practice", width: 90),
  ]
  live table = data_table.table(standings.map(row_for), row => row.letters, @columns)

  <DataTable table={@table} label="Pairs">
    view cell(row, field) {
      match field {
        "letters" => <b class="pair">{row.letters}</b>
        "lag" => "{signed_percent(row.lag)}"
        "slips" => "{row.slips} in {row.tries}"
        "actions" => if pairs.ending_at(row.letters, 1) is some(pair) { <DrillButton pair={pair}/> }
        else => "{@table.cell_text(row, field)}"
      }
    }
  </DataTable>
}
