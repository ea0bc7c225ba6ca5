import test_tabs
import server/scenarios { wait }
import ./house { ask, favor_week, take_up, away, column, member, pair_up, sitting_week }
import ./main { play }

test "the register has every pair, latest first, and can be searched and sorted"
    with scenarios, test_tabs {
  play(() => {
    (office, ann, bo) = sitting_week()
    amy = member("Amy", :government)
    away(amy, 3, 3)
    pair_up(ann, bo, ["Roads", "Schools"])
    pair_up(bo, amy, ["Ferries"])
    wait(30h)

    tab = office.open_tab("/register")
    expect column(tab, 1) == ["Schools", "Ferries", "Roads"]
    expect column(tab, 2) == ["Mar 4, 2027, 14:00", "Mar 3, 2027, 14:00", "Mar 2, 2027, 14:00"]
    expect column(tab, 3) == ["Ann", "Amy", "Ann"] and column(tab, 4) == ["Bo", "Bo", "Bo"]
    expect column(tab, 5) == ["Agreed", "Binding", "Vote held"]
    tab.click("Vote")
    expect column(tab, 1) == ["Ferries", "Roads", "Schools"]
    tab.type("Search", "ann bo")
    wait(1s)
    expect column(tab, 1) == ["Roads", "Schools"]
    tab.visit("/register?page=2&page_size=2")
    expect column(tab, 1) == ["Roads"]
    expect bo.client.send(Server.register.page(Query {})) fails e and e.kind is :forbidden
  })
}

test "the register shows which pairs are favors, and whose" with scenarios, test_tabs {
  play(() => {
    week = favor_week()
    away(week.ben, 10, 10)
    pair_up(week.ann, week.ben, ["Ferries"])
    ask(week.ann, ["Roads"])
    take_up(week.bo, week.ann, ["Roads"])
    tab = week.office.open_tab("/register")
    expect column(tab, 1) == ["Ferries", "Roads"] and column(tab, 6) == ["Ordinary", "Favor by Bo"]
  })
}
