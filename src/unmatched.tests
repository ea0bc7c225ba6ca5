import test_tabs { css }
import server/scenarios { wait }
import ./house { ask, favor_week, away, busy_week, column, member, pair_up, sitting_week }
import ./main { play }
import ./seats

with scenarios

test "the clerk sees which absences are unmatched, on which votes, and why" with test_tabs {
  play(() => {
    office = busy_week()
    away(member("Cy", :opposition), 8, 9)  // There are no votes then.
    tab = office.open_tab("/unmatched")
    expect column(tab, 1) == ["Ann", "Bo", "Amy", "Al", "Ben"]
    expect column(tab, 2) == ["Government", "Opposition", "Government", "Government", "Opposition"]
    expect column(tab, 3)[2..] == ["Wed, Mar 3 – Thu, Mar 4", "Thu, Mar 4", "Fri, Mar 5"]
    expect column(tab, 4) == ["Surgery", "Trade mission", "Funeral", "", ""]
    expect column(tab, 5) == ["2", "2", "0", "0", "0"]
    expect tab.texts(css("tr:nth-child(1) .vote-links li")) == ["Schools", "Budget (no pairing)"]
    expect tab.texts(css("tr:nth-child(3) .vote-links li")) == ["Ferries", "Schools"]

    expect tab.is_visible("Unmatched (5)")
    tab.click("All (6)")
    expect column(tab, 1).last() == "Cy"
  })
}

test "an absence leaves the list once it's matched, over, or a former member's" with test_tabs {
  play(() => {
    (office, ann, bo) = sitting_week()
    (amy, al) = (member("Amy", :government), member("Al", :government))
    away(amy, 1, 1)
    away(al, 2, 3)
    pair_up(al, bo, ["Roads", "Ferries"])
    office.send(Server.seats.move(ann.id, :government, none))
    wait(15h)
    tab = office.open_tab("/unmatched")
    expect column(tab, 1) == ["Bo"]
    tab.click("All (2)")
    expect column(tab, 1) == ["Bo", "Al"]
    expect bo.client.send(Server.unmatched.absences()) fails e and e.kind is :forbidden
  })
}

test "the clerk sees which unmatched absences have an open request" with test_tabs {
  play(() => {
    week = favor_week()
    away(week.amy, 10, 10)
    ask(week.ann, ["Ferries"])
    expect week.office.open_tab("/unmatched").texts(css(".vote-links li"))
      == ["Roads", "Ferries (favor asked)", "Budget (no pairing)", "Ferries", "Budget (no pairing)"]
  })
}
