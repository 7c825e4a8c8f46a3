// Every use of one subject, with the newest first.
import fields
import extra/data_table
import ../history { History, Use }
import ../wording
import ./setter { Setter }

data Row {
  order: Int,
  issue: Int,
  is_draft: Bool,
  setter: Text,
  puzzle: Text,
  answer: Text,
  clue: Text,
  gap: Int?,
  is_too_soon: Bool,
}

Row is fields.Fields

// The table would sort Å among the A's, so only its numbers can be sorted.
const columns: List<data_table.Column> = [
  data_table.column("issue", "Issue"),
  data_table.column("setter", "Setter", sortable: false),
  data_table.column("answer", "Answer", sortable: false),
  data_table.column("gap", "Gap"),
]

pub view UsesTable(history: History) {
  live rows = List.filled_by(history.uses.size, at => row(at, history.uses[at])).reversed()
  live table = data_table.table(@rows, it => "{it.order}", columns)

  <data_table.Table table={@table} label="Every use" cards={false}>
    view cell(use, field) {
      match field {
        "issue" => <div>
          {use.issue} if use.is_draft { <small>"draft"</small> }
        </div>
        "setter" => <div><Setter name={use.setter}/> <small>{use.puzzle}</small></div>
        "answer" => <div lang="sv">{use.answer} <small>{use.clue}</small></div>
        else => <div class.soon={use.is_too_soon}>
          {gap_text(use.gap)} if use.is_too_soon { <small>"too soon"</small> }
        </div>
      }
    }
  </data_table.Table>
  if @table.page_count > 1 { <data_table.Footer table={@table}/> }
}

fn row(order: Int, use: Use) -> Row {
  entry = use.entry
  Row {
    order,
    issue: entry.issue,
    is_draft: entry.is_draft,
    setter: entry.setter,
    puzzle: entry.puzzle,
    answer: entry.answer,
    clue: [entry.picture, entry.clue].filter(it => not it.is_empty()).join(" · "),
    gap: use.gap(),
    is_too_soon: use.is_too_soon,
  }
}

fn gap_text(gap: Int?) -> Text {
  match gap {
    none => "first use"
    some(0) => "same issue"
    some(count) => wording.issues(count)
  }
}
