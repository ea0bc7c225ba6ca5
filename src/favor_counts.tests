import test_tabs { css }
import server/scenarios { wait }
import ./house {
  FavorWeek, Person, ask, away, column, favor_week, favors_of, member, requests_for, take_up,
  vote_on,
}
import ./main { play }
import ./seats
import ./votes

with scenarios

// By Friday the 12th, Ann has had two favors from Bo and done him one, has had one from Bea, and
// has done Ben two.
fn after_favors(week: FavorWeek, bea: Person) {
  for (title, hour) in [("One", 10), ("Two", 11), ("Three", 12)] {
    _ = week.office.send(Server.votes.add(vote_on(title, 11, hour)))
  }

  _ = week.office.send(Server.votes.add(vote_on("Canals", 9, 10)))
  for asker in [week.bo, week.ben] { away(asker, 11, 11) }
  favors: List<(Person, Person, Text)> = [
    (week.bo, week.ann, "Roads"), (week.bo, week.ann, "Ferries"), (bea, week.ann, "Canals"),
    (week.ann, week.bo, "One"), (week.ann, week.ben, "Two"), (week.ann, week.ben, "Three"),
  ]
  for (helper, asker, title) in favors {
    ask(asker, [title])
    take_up(helper, asker, [title])
  }

  wait(168h, jumps: 4)
}

test "a member sees their own counts, and a clerk each side's, whoever has moved since"
    with test_tabs {
  play(() => {
    week = favor_week()
    bea = member("Bea", :opposition)
    after_favors(week, bea)
    week.office.send(Server.seats.move(bea.id, :opposition, none))
    week.office.send(Server.seats.move(week.ann.id, :government, :opposition))

    tab = week.ann.client.open_tab("/")
    expect column(tab, 1) == ["Bea", "Ben", "Bo"]
    expect column(tab, 2) == ["0", "2", "1"] and column(tab, 3) == ["1", "0", "2"]
    expect favors_of(week.bo) == ["Ann: 2 done, 1 received"]
    expect favors_of(week.amy).is_empty()
    expect week.office.open_tab("/register").texts(css(".stats dd")) == ["3", "3"]
    expect week.bo.client.send(Server.favor_counts.by_side()) fails e and e.kind is :forbidden
  })
}

test "those whom the reader owes most come first, and nobody is owed less than nothing" {
  play(() => {
    week = favor_week()
    (bea, cy) = (member("Bea", :opposition), member("Cy", :opposition))
    after_favors(week, bea)
    for (asker, title, hour) in [
      (week.ben, "A", 10),
      (cy, "B", 11),
      (bea, "C", 12),
      (week.bo, "D", 13),
    ] {
      _ = week.office.send(Server.votes.add(vote_on(title, 16, hour)))
      away(asker, 16, 16)
      ask(asker, [title])
    }

    expect requests_for(week.ann) == ["Bea: C", "Bo: D", "Ben: A", "Cy: B"]
    expect requests_for(week.amy) == ["Ben: A", "Cy: B", "Bea: C", "Bo: D"]
  })
}
