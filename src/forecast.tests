import test_tabs { css }
import server/scenarios { becomes_true }
import ./house { away, busy_week, clerk, column, member, pair_up, sitting_week }
import ./main { play }

with scenarios

test "the clerk sees each vote's pairs, unmatched absences and margin" with test_tabs {
  play(() => {
    tab = busy_week().open_tab("/")
    expect tab.texts(css(".stats dd")) == ["3 – 2", "Government by 1", "4", "3", "2"]
    expect tab.texts(css("tbody .row-link")) == ["Roads", "Ferries", "Schools", "Budget"]
    expect column(tab, 2)
      == ["Tue, Mar 2, 14:00", "Wed, Mar 3, 14:00", "Thu, Mar 4, 14:00", "Fri, Mar 5, 14:00"]
    expect column(tab, 3) == ["1", "1", "0", "Not allowed"]
    expect column(tab, 4) == ["None", "1 Gov.", "3 Gov., 1 Opp.", "1 Gov., 2 Opp."]
    expect column(tab, 5) == ["2 – 1", "1 – 1", "0 – 1", "2 – 0"]
    expect column(tab, 6) == ["Government by 1", "Tied", "Opposition by 1", "Government by 2"]
    expect tab.texts(css("tr:has(.upset) .row-link")) == ["Ferries", "Schools"]
    expect tab.count(css(".margin-bar .government")) == 2
    expect tab.attribute(css(".margin-bar .opposition"), "style") is some(style)
      and style.contains("25%")
  })
}

test "an open forecast follows an absence, and a pair leaves its margin as it was" with test_tabs {
  play(() => {
    (office, ann, bo) = sitting_week()
    amy = member("Amy", :government)
    tab = office.open_tab("/forecast")
    away(amy, 3, 3)
    margins: List<Text> = ["Government by 1", "Tied", "Government by 1", "Government by 1"]
    expect becomes_true(15s, () => column(tab, 6) == margins)
    pair_up(ann, bo, ["Roads", "Ferries"])
    expect becomes_true(15s, () => column(tab, 3) == ["1", "1", "0", "Not allowed"])
    expect column(tab, 6) == margins
  })
}

test "a clerk with no votes is told where to begin, and a member can't see the forecast"
    with test_tabs {
  play(() => {
    expect clerk().open_tab("/").has_text(css("main"), "No votes are coming up.")
    expect member("Ann", :government).client.send(Server.forecast.list()) fails e
      and e.kind is :forbidden
  })
}
