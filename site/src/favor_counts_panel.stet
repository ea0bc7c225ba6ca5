// The favors that a member has done for each person, and received from them.
import fields
import extra/data_table
import ../../src/favor_counts { Balance }

data BalanceRow { balance: Balance }

BalanceRow is fields.Fields

const columns = [
  data_table.column("balance.name", "Member", cell_class: "wrap"),
  data_table.column("balance.done", "Done for them"),
  data_table.column("balance.received", "Received from them"),
]

pub view FavorCountsPanel(balances: List<Balance>) {
  live rows = balances.map(balance => BalanceRow { balance })
  live table = data_table.table(@rows, row => row.balance.id, columns, default_sort: "balance.name")

  if balances.is_empty() { return }
  <section class="stack favor-counts">
    <hgroup>
      <h2>"Your favors"</h2>
      <p>"A favor counts once its vote has been held."</p>
    </hgroup>
    <data_table.Table table={@table} label="Your favors"/>
    if @table.page_count > 1 { <data_table.Footer table={@table}/> }
  </section>
}
