// A clerk's first screen: the expected margin of every vote to come.
import fields
import extra/data_table
import ../../share/tally { Tally }
import ../../src/forecast { VoteForecast }
import ./dates
import ./labels { Margin, Stat }
import ./shell { Shell }
import ./vote_form { NewVoteButton }

// The fields after the first are what the table sorts by.
data ForecastRow { forecast: VoteForecast, at: Moment, margin: Int, unmatched: Int }

ForecastRow is fields.Fields

const columns = [
  data_table.column("forecast.vote.details.title", "Vote", cell_class: "wrap"),
  data_table.column("at", "When"),
  data_table.column("forecast.tally.government.paired", "Pairs"),
  data_table.column("unmatched", "Unmatched"),
  data_table.column("count", "Expected count", numeric: true, has_data: false),
  data_table.column("margin", "Expected margin"),
]

view ForecastScreen() at "/forecast" in Shell {
  live forecasts = await Server.forecast.list()
  live rows = @forecasts.map(row_for)
  live table = data_table.table(@rows, row => row.forecast.vote.id, columns, default_sort: "at")
  live upsets = @forecasts.count(it => it.tally.is_upset())
  live widest = @rows.map(row => row.margin.abs()).max() else 0

  <title>"Forecast"</title>
  <header>
    <hgroup>
      <h1>"Forecast"</h1>
      <p>
        "How each vote will go, if everyone who is neither away nor paired votes with their side."
      </p>
    </hgroup>
    <NewVoteButton/>
  </header>
  if @forecasts.is_empty() {
    <p class="empty">
      "No votes are coming up. Seat the members under "
      <a href="/people">"People"</a>
      ", and then list a vote."
    </p>
    return
  }
  <dl class="stats">
    <FullHouse tally={@forecasts[0].tally}/>
    <Stat label="Votes to come" figure={@forecasts.size}/>
    <Stat label="With unmatched absences" figure={@rows.count(row => row.unmatched > 0)}/>
    <Stat label="Results that absences change" figure={@upsets} class.danger={@upsets > 0}/>
  </dl>
  <data_table.Table table={@table} label="Votes to come" class="forecast">
    view cell(row, field) {
      <ForecastCell forecast={row.forecast} field={field} widest={@widest}/>
    }
  </data_table.Table>
  if @table.page_count > 1 { <data_table.Footer table={@table}/> }
}

fn row_for(forecast: VoteForecast) -> ForecastRow {
  (details, tally) = (forecast.vote.details, forecast.tally)
  unmatched = tally.government.unmatched + tally.opposition.unmatched
  ForecastRow { forecast, at: details.date.at(details.time), margin: tally.margin(), unmatched }
}

view FullHouse(tally: Tally) {
  <div>
    <dt>"With nobody away"</dt>
    <dd>"{tally.government.seats()} – {tally.opposition.seats()}"</dd>
    <dd><Margin margin={tally.full_margin()}/></dd>
  </div>
}

view ForecastCell(forecast: VoteForecast, field: Str, widest: Int) {
  (vote, government, opposition) =
    (forecast.vote, forecast.tally.government, forecast.tally.opposition)

  match field {
    "forecast.vote.details.title" => {
      <a class="row-link" href="/votes/{vote.id}">{vote.details.title}</a>
      if forecast.tally.is_upset() { " " <span class="badge danger upset">"Result changes"</span> }
    }
    "at" => "{dates.vote_time(vote)}"
    "unmatched" => <Unmatched government={government.unmatched} opposition={opposition.unmatched}/>
    "count" => "{government.voting} – {opposition.voting}"
    "margin" => <MarginBar margin={forecast.tally.margin()} widest={widest}/>
    else => if vote.details.allows_pairing {
      "{government.paired}"
    } else {
      <span class="muted">"Not allowed"</span>
    }
  }
}

view Unmatched(government: Int, opposition: Int) {
  if government + opposition == 0 { <span class="muted">"None"</span> }
  if government > 0 {
    <span class="side-text government">"{government} Gov."</span>
  }
  if government > 0 and opposition > 0 { ", " }
  if opposition > 0 {
    <span class="side-text opposition">"{opposition} Opp."</span>
  }
}

// The bar grows from the middle, toward the side that's ahead.
view MarginBar(margin: Int, widest: Int) {
  <span class="margin-cell">
    <span class="margin-bar wide-only" aria-hidden="true">
      if margin != 0 {
        <span
          class={if margin > 0 { "government" } else { "opposition" }}
          style.width="{50 * margin.abs() / max(widest, margin.abs())}%"
        ></span>
      }
    </span>
    <Margin margin={margin}/>
  </span>
}
