// The gap chart's numbers, for anyone who can't point at its columns.
import fields
import extra/data_table
import ../comparison { Comparison }
import ../wording

data Row { gap: Text, own: Int, peers: Int }

Row is fields.Fields

pub view GapTable(gaps: Comparison, own_label: Str, peers_label: Str) {
  var is_open = false

  live columns = [
    data_table.column("gap", "Gap", sortable: false),
    data_table.column("own", own_label, sortable: false),
    data_table.column("peers", peers_label, sortable: false),
  ]

  live table = data_table.table(rows(gaps), row => row.gap, @columns)

  <button class="link" aria-expanded={@is_open} on.click={@is_open = not @is_open}>
    "Show the numbers"
  </button>
  if @is_open {
    <data_table.Table
      class="numbers"
      table={@table}
      label="Number of gaps"
      empty="There are no gaps yet."
      cards={false}
    />
    if @table.page_count > 1 { <data_table.Footer table={@table}/> }
  }
}

fn rows(gaps: Comparison) -> List<Row> {
  last = gaps.own.size - 1
  List
    .filled_by(gaps.own.size, gap => {
      Row { gap: wording.gap_column(gap, gap == last), own: gaps.own[gap], peers: gaps.peers[gap] }
    })
    .filter(row => row.own > 0 or row.peers > 0)
}
