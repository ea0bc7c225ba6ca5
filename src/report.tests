import test_tabs { css }
import server/scenarios { wait }
import ./house {
  ask, away, favor_week, take_up, busy_week, edit_vote, first_pair, listed_vote, pair_up,
  sitting_week, vote_on,
}
import ./main { play }
import ./pairs

with scenarios

test "a vote's screen draws each member's seat, and shows how the margin is reached"
    with test_tabs {
  play(() => {
    tab = busy_week().open_tab("/forecast")
    tab.click("Ferries")
    seats =
      List.filled_by(5, i => tab.attribute(css(".seat:nth-of-type({i + 1})"), "data-tip") else "")
    expect seats == ["Al, voting", "Ann, paired", "Amy, unmatched", "Bo, paired", "Ben, voting"]
    expect tab.count(css(".seat")) == 5 and tab.count(css(".seat.government")) == 3
    expect tab.count(css(".seat.paired")) == 2 and tab.count(css(".seat.government.unmatched")) == 1
    expect tab.texts(css(".reckoning h2")) == ["Tied"]
    expect tab.texts(css(".sum")) == [
      "3 seats − 1 paired − 1 unmatched = 1 voting",
      "2 seats − 1 paired − 0 unmatched = 1 voting",
    ]
    expect tab.texts(css(".reckoning .alert"))
      == ["Unmatched absences change the result. With nobody away: Government by 1"]
    expect tab.texts(css(".unmatched-members li div")) == ["Amy"]
    expect tab.texts(css(".pairs li")) == ["Ann with Bo"]

    tab.click("Votes")
    tab.click("Schools")
    expect tab.texts(css(".chamber text")) == ["0 – 1"]
    expect tab.texts(css(".unmatched-members li div")) == ["Al", "Amy", "Ann", "Bo"]
  })
}

test "a vote keeps its pairs and their history once it's held" with test_tabs {
  play(() => {
    (office, ann, bo) = sitting_week()
    pair_up(ann, bo, ["Roads"])
    ann.client.send(Server.pairs.cancel(first_pair(ann)))
    pair_up(bo, ann, ["Roads"])
    edit_vote(office, "Roads", vote_on("Roads", 1, 12))
    bo.client.send(Server.pairs.ask_for_release(first_pair(bo)))
    id = copy listed_vote(office, "Roads").id
    wait(3h)

    tab = office.open_tab("/votes/{id}")
    expect tab.is_visible("Held") and tab.count(css(".chamber")) == 0
    expect tab.texts(css(".pairs .side-text")) == ["Ann", "Bo"]
    expect tab.texts(css(".history span")) == [
      "Bo asked Ann for a release.",
      "Clerk changed the time or cutoff. Ann and Bo stay paired.",
      "Ann accepted Bo's offer.",
      "Ann canceled the pair with Bo.",
      "Bo accepted Ann's offer.",
    ]
    expect ann.client.send(Server.report.on_vote(id)) fails e and e.kind is :forbidden
  })
}

test "a vote's screen shows its favors, their helpers and its open requests" with test_tabs {
  play(() => {
    week = favor_week()
    for person in [week.amy, week.ben] { away(person, 9, 9) }
    for person in [week.ann, week.amy, week.ben] { ask(person, ["Roads"]) }
    take_up(week.bo, week.ann, ["Roads"])
    take_up(week.al, week.ben, ["Roads"])
    week.ann.client.send(Server.pairs.cancel(first_pair(week.ann)))

    tab = week.office.open_tab("/votes/{listed_vote(week.office, "Roads").id}")
    expect tab.texts(css(".sum")) == [
      "3 seats − 1 paired − 2 unmatched = 0 voting",
      "2 seats − 1 paired − 0 unmatched = 1 voting",
    ]
    expect tab.texts(css(".unmatched-members div")) == ["Amy Has asked for a favor", "Ann"]
    expect tab.texts(css(".pairs span")) == ["Al", "Ben", "Favor by Al"]
    expect tab.texts(css(".history span")) == [
      "Ann canceled the pair with Bo.", "Favor by Bo",
      "Al took Ben's request.", "Favor by Al",
      "Bo took Ann's request.", "Favor by Bo",
    ]
  })
}
