// The clerks' register of pairs. The search, the order and the page are kept in the address.
import extra/data_table { DataTable, Query }
import ../../src/favor_counts
import ../../src/register
import ./dates
import ./labels { FavorBadge, Stat }
import ./shell { Shell }

const columns = [
  data_table.column("title", "Vote", cell_class: "wrap"),
  data_table.column("at", "When"),
  data_table.column("government", "Government"),
  data_table.column("opposition", "Opposition"),
  data_table.column("stage", "Status", sortable: false),
  data_table.column("kind", "Kind", sortable: false, has_data: false),
]

view RegisterScreen(
  edit search: Text = "",
  edit filter: Text = "",
  edit sort: Text = "",
  edit page: Int = 1,
  edit page_size: Int = 25,
) at "/register" in Shell {
  live favors = await Server.favor_counts.by_side()
  live query = query_of(@search, @filter, @sort, @page, @page_size)

  // An awaited query can only use the screen's parameters, so this can't say `@query`.
  live found = await Server.register.page(query_of(@search, @filter, @sort, @page, @page_size))

  live table = data_table.table(
    @found.rows,
    line => line.id,
    columns,
    @query,
    default_sort: "-at",
    server_total: @found.total,
    is_loading: @found.query != @query,
    on.query: (@search, @filter, @sort, @page, @page_size) = value.parts(),
  )

  <title>"Register of pairs"</title>
  <header>
    <hgroup>
      <h1>"Register of pairs"</h1>
      <p>"Pairs that were canceled or lapsed are in each vote's history."</p>
    </hgroup>
  </header>
  <dl class="stats">
    <Stat label="Favors done by the Government" figure={@favors.government}/>
    <Stat label="Favors done by the Opposition" figure={@favors.opposition}/>
  </dl>
  <DataTable table={@table} label="Pairs" empty="No pairs have been agreed yet.">
    view cell(line, field) {
      match field {
        "title" => <a class="row-link" href="/votes/{line.vote_id}">{line.title}</a>
        "at" => "{dates.with_year(line.at)}"
        "government" => <span class="side-text government">{line.government}</span>
        "opposition" => <span class="side-text opposition">{line.opposition}</span>
        "kind" if line.helper is none => <span class="muted">"Ordinary"</span>
        "kind" => <FavorBadge
          helper={line.helper}
          government={line.government}
          opposition={line.opposition}
        />
        else => match line.stage {
          :before_cutoff => <span class="badge">"Agreed"</span>
          :after_cutoff => <span class="badge success">"Binding"</span>
          :held => <span class="muted">"Vote held"</span>
        }
      }
    }
  </DataTable>
}

fn query_of(search: Text, filter: Text, sort: Text, page: Int, page_size: Int) -> Query {
  Query { search, filter, sort, page, page_size }
}
