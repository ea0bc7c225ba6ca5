// The clerks' list of absences, which begins with those that are still unmatched.
import fields
import extra/data_table { DataTable }
import ../../src/unmatched { AbsenceLine, MissedVote }
import ./dates
import ./labels { SideLabel }
import ./shell { Shell }

// `unmatched` has the votes' titles, so that the search finds them.
data AbsenceRow { line: AbsenceLine, side: Text, unmatched: Text }

AbsenceRow is fields.Fields

const columns = [
  data_table.column("line.member", "Member"),
  data_table.column("side", "Side", filter: true),
  data_table.column("line.from", "Away", cell_class: "wrap", searchable: false),
  data_table.column("line.reason", "Reason", cell_class: "wrap"),
  data_table.column("line.paired", "Votes paired"),
  data_table.column("unmatched", "Unmatched on", sortable: false, cell_class: "wrap"),
]

view UnmatchedScreen(edit all: Bool = false) at "/unmatched" in Shell {
  live lines = await Server.unmatched.absences()
  live rows = @lines.map(line => AbsenceRow {
    line,
    side: line.side.label,
    unmatched: line.unmatched.map(vote => copy vote.title).join(" "),
  })

  live unmatched_rows = @rows.filter(row => not row.line.unmatched.is_empty())
  live table = data_table.table(
    if @all { @rows } else { @unmatched_rows },
    row => row.line.id,
    columns,
    default_sort: "line.from,line.member",
  )

  <title>"Absences"</title>
  <header>
    <hgroup>
      <h1>"Absences"</h1>
      <p>"Members never see each other's reasons, so please keep them to the clerks."</p>
    </hgroup>
    <div class="segmented">
      <button aria-pressed={not @all} on.click={@all = false}>
        "Unmatched ({@unmatched_rows.size})"
      </button>
      <button aria-pressed={@all} on.click={@all = true}>"All ({@rows.size})"</button>
    </div>
  </header>
  <DataTable
    table={@table}
    label="Absences"
    class="absences"
    empty={
      if @rows.is_empty() { "No absences are coming up." } else { "Every absence is matched." }
    }
  >
    view cell(row, field) {
      match field {
        "side" => <SideLabel side={row.line.side}/>
        "line.from" => "{dates.span(row.line.span)}"
        "unmatched" => <UnmatchedVotes votes={row.line.unmatched}/>
        else => "{@table.cell_text(row, field)}"
      }
    }
  </DataTable>
}

view UnmatchedVotes(votes: List<MissedVote>) {
  if votes.is_empty() { <span class="muted">"None"</span> }
  <ul class="vote-links">
    for vote in votes {
      <li>
        <a href="/votes/{vote.id}">{vote.title}</a>
        if not vote.allows_pairing { <span class="muted">" (no pairing)"</span> }
        if vote.has_request { <span class="muted">" (favor asked)"</span> }
      </li>
    }
  </ul>
}
