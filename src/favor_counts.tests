import calls { Seen }
import test_tabs { css }
import server/scenarios { kill, start, wait }
import ./house {
  FavorWeek, Person, ask, asked, away, column, counts, favor_week, favors_of, first_pair,
  listed_vote, member, pair_up, requests_for, short_week, take_up, vote_on, wait_until,
}
import ./main { play }
import ./pairs
import ./seats
import ./votes

with scenarios, test_tabs

fn side_counts(week: FavorWeek) -> (Int, Int) {
  shown = week.office.send(Server.favor_counts.by_side())
  (shown.government, shown.opposition)
}

fn expect_one_favor_by_bo(week: FavorWeek) {
  expect favors_of(week.ann) == ["Bo: 0 done, 1 received"]
  expect favors_of(week.bo) == ["Ann: 1 done, 0 received"]
  expect favors_of(week.amy).is_empty() and favors_of(week.ben).is_empty()
  expect side_counts(week) == (0, 1)
}

test "a favor counts once its vote is held, and puts its helper's request first" {
  play(() => {
    week = favor_week()
    FavorWeek { office, ann, amy, bo, ben, .. } = week
    ask(ann, ["Roads", "Ferries"])
    take_up(bo, ann, ["Roads", "Ferries"])
    bo.client.send(Server.pairs.cancel(Seen.of(bo.client.send(Server.pairs.mine())[1])))
    wait(100h, jumps: 4)
    expect favors_of(ann).is_empty() and favors_of(bo).is_empty() and side_counts(week) == (0, 0)
    wait(1h)
    expect_one_favor_by_bo(week)

    for (asker, title, hour) in [(ben, "Schools", 10), (bo, "Water", 14)] {
      _ = office.send(Server.votes.add(vote_on(title, 11, hour)))
      away(asker, 11, 11)
      ask(asker, [title])
    }

    expect requests_for(ann) == ["Bo: Water", "Ben: Schools"]
    expect requests_for(amy) == ["Ben: Schools", "Bo: Water"]
    office.send(Server.seats.move(bo.id, :opposition, :government))
    wait(25h, jumps: 4)  // Ferries is held too.
    expect_one_favor_by_bo(week)
    kill()
    start([])
    expect_one_favor_by_bo(week)
    expect office.open_tab("/register").texts(css(".stats dd")) == ["0", "1"]
    expect bo.client.open_tab("/votes?held=true").texts(css(".sitting .badge"))
      == ["Stayed away as a favor to Ann"]
  })
}

test "an opponent who is away anyway makes an ordinary pair, which is nobody's favor" {
  play(() => {
    week = favor_week()
    FavorWeek { office, ann, bo, ben, .. } = week
    away(bo, 9, 9)
    ask(ann, ["Roads"])
    expect requests_for(ben) == ["Ann: Roads"]
    tab = bo.client.open_tab("/")
    expect tab.texts(css(".suggested h3")) == ["Ann"] and tab.count(css(".request")) == 0
    tab.close()

    pair_up(bo, ann, ["Roads"])
    expect first_pair(bo).value.part is none
      and asked(ann).is_empty()
      and requests_for(ben).is_empty()
    expect counts(office)[0] == "Roads 2–1"
    wait(101h, jumps: 4)
    expect listed_vote(office, "Ferries") == office.send(Server.votes.list(false))[0].vote
    expect favors_of(ann).is_empty() and favors_of(bo).is_empty() and side_counts(week) == (0, 0)
  })
}

test "a favor counts even if its helper later enters an absence for the vote" {
  play(() => {
    FavorWeek { ann, ben, .. } = favor_week()
    ask(ann, ["Roads"])
    take_up(ben, ann, ["Roads"])
    away(ben, 9, 9)
    wait_until(9, 16)
    expect favors_of(ben) == ["Ann: 1 done, 0 received"]
  })
}

test "a favor still counts once its vote is too old to be listed" {
  play(() => {
    (office, ann, _) = short_week()
    ben = member("Ben", :opposition)
    ask(ann, ["Roads"])
    take_up(ben, ann, ["Roads"])
    later = List.filled_by(99, i => vote_on("Bill {i}", 4 + i / 20, i % 20))  // after Ferries
    for vote in later { _ = office.send(Server.votes.add(vote)) }
    wait_until(9, 0)

    expect ben.client.open_tab("/votes?held=true").texts(css(".sitting strong"))
      == later.reversed().map(vote => Text(vote.title)) + ["Ferries"]
    register = office.open_tab("/register")
    expect column(register, 1) == ["Roads"] and column(register, 6) == ["Favor by Ben"]
    expect favors_of(ben) == ["Ann: 1 done, 0 received"]
  })
}

// By Friday the 12th, Ann has had two favors from Bo and done him one, has had one from Bea, and
// has done Ben two.
fn after_favors(week: FavorWeek, bea: Person) {
  for (title, hour) in [("One", 10), ("Two", 11), ("Three", 12)] {
    _ = week.office.send(Server.votes.add(vote_on(title, 11, hour)))
  }

  _ = week.office.send(Server.votes.add(vote_on("Canals", 9, 10)))
  for asker in [week.bo, week.ben] { away(asker, 11, 11) }
  favors: List<(Person, Person, Text)> = [
    (week.bo, week.ann, "Roads"), (week.bo, week.ann, "Ferries"), (bea, week.ann, "Canals"),
    (week.ann, week.bo, "One"), (week.ann, week.ben, "Two"), (week.ann, week.ben, "Three"),
  ]
  for (helper, asker, title) in favors {
    ask(asker, [title])
    take_up(helper, asker, [title])
  }

  wait(168h, jumps: 4)
}

test "a member sees their own counts, and a clerk each side's, whoever has moved since" {
  play(() => {
    week = favor_week()
    bea = member("Bea", :opposition)
    after_favors(week, bea)
    week.office.send(Server.seats.move(bea.id, :opposition, none))
    week.office.send(Server.seats.move(week.ann.id, :government, :opposition))

    tab = week.ann.client.open_tab("/")
    expect column(tab, 1) == ["Bea", "Ben", "Bo"]
    expect column(tab, 2) == ["0", "2", "1"] and column(tab, 3) == ["1", "0", "2"]
    expect favors_of(week.bo) == ["Ann: 2 done, 1 received"]
    expect favors_of(week.amy).is_empty()
    expect week.office.open_tab("/register").texts(css(".stats dd")) == ["3", "3"]
    expect week.bo.client.send(Server.favor_counts.by_side()) fails e and e.kind is :forbidden
  })
}

test "those whom the reader owes most come first, and nobody is owed less than nothing" {
  play(() => {
    week = favor_week()
    (bea, cy) = (member("Bea", :opposition), member("Cy", :opposition))
    after_favors(week, bea)
    for (asker, title, hour) in [
      (week.ben, "A", 10),
      (cy, "B", 11),
      (bea, "C", 12),
      (week.bo, "D", 13),
    ] {
      _ = week.office.send(Server.votes.add(vote_on(title, 16, hour)))
      away(asker, 16, 16)
      ask(asker, [title])
    }

    expect requests_for(week.ann) == ["Bea: C", "Bo: D", "Ben: A", "Cy: B"]
    expect requests_for(week.amy) == ["Ben: A", "Cy: B", "Bea: C", "Bo: D"]
  })
}
