import calls { Seen }
import test_tabs { css }
import server/scenarios { wait }
import ./account { signed_in }
import ./house {
  Person, accept, away, edit_vote, first_pair, listed_vote, member, news_for, offer, pair_up,
  partners, short_week, sitting_week, summary, vote_on,
}
import ./main { play }
import ./offers
import ./pairs
import ./people
import ./seats
import ./votes { VoteDetails }

with scenarios

test "a pair follows its vote to a time when both are still away, and otherwise lapses" {
  play(() => {
    (office, ann, _) = sitting_week()
    ben = member("Ben", :opposition)
    away(ben, 2, 4)
    pair_up(ann, ben, ["Roads", "Ferries"])
    wait(6h)  // The cutoff for Roads has passed.
    edit_vote(office, "Roads", vote_on("Roads", 4, 9))
    expect partners(ann) == ["Ferries: Ben", "Roads: Ben"]
    edit_vote(office, "Roads", vote_on("Roads", 5, 9))
    expect partners(ann) == ["Ferries: Ben"] and partners(ben) == ["Ferries: Ann"]
  })
}

test "pairs and offers end for good when their vote stops allowing them" {
  play(() => {
    (office, ann, bo) = sitting_week()
    pair_up(ann, bo, ["Roads", "Schools"])
    offer(ann, bo, ["Ferries"])
    for vote in [vote_on("Roads", 2), vote_on("Ferries", 3)] {
      edit_vote(office, vote.title, VoteDetails { ..vote, allows_pairing: false })
      edit_vote(office, vote.title, vote)
    }

    expect partners(ann) == ["Schools: Bo"]
    expect bo.client.send(Server.offers.list()).received.is_empty()
  })
}

test "withdrawing a vote ends only the pairs on it" {
  play(() => {
    (office, ann, bo) = sitting_week()
    pair_up(ann, bo, ["Roads", "Schools"])
    office.send(Server.votes.withdraw(Seen.of(listed_vote(office, "Roads"))))
    expect partners(ann) == ["Schools: Bo"]
  })
}

test "a member who crosses the floor or leaves loses their pairs to come, but not past ones" {
  play(() => {
    (office, ann, bo) = sitting_week()
    pair_up(ann, bo, ["Roads", "Ferries"])
    wait(30h)
    office.send(Server.seats.move(bo.id, :opposition, :opposition))
    expect partners(ann) == ["Ferries: Bo"]

    office.send(
      each(
        Server.seats.move(bo.id, :opposition, :government),
        Server.seats.move(bo.id, :opposition, none),
        Server.people.set_disabled(bo.id, true),
      )
    )
    expect partners(ann).is_empty()
    expect ann.client.send(Server.votes.list(true))[0].partner == "Bo"
  })
}

test "a member who is disabled and seated again is told of the lapse, and can pair afresh"
    with test_tabs {
  play(() => {
    (cleo, ann, bo) = short_week(clerk_name: "Cleo")
    offer(ann, bo, ["Roads"])
    wait(5h)
    accept(bo, ann, ["Roads"])
    for keeper in [copy ann, copy bo] {
      ann.client.send(Server.pairs.ask_for_release(first_pair(ann)))
      keeper.client.send(Server.pairs.keep(first_pair(keeper)))
    }

    for is_disabled in [true, false] { cleo.send(Server.people.set_disabled(bo.id, is_disabled)) }
    cleo.send(Server.seats.move(bo.id, none, :opposition))
    expect cleo.open_tab("/votes/{listed_vote(cleo, "Roads").id}").texts(css(".history span")) == [
      "Cleo changed a seat, so the pair of Ann and Bo lapsed.",
      "Bo didn't release Ann.",
      "Ann asked Bo for a release.",
      "Ann no longer asks Bo for a release.",
      "Ann asked Bo for a release.",
      "Bo accepted Ann's offer.",
    ]

    returned = Person { ..bo, client: signed_in("Bo") }
    expect news_for(returned)[0] == "A seat changed, so your pair with Ann on “Roads” lapsed."
    expect partners(returned).is_empty()
    expect summary(returned.client.send(Server.offers.list()).suggested) == ["Ann: Roads, Ferries"]
  })
}

test "an offer doesn't come back when a member crosses the floor and returns" {
  play(() => {
    (office, ann, bo) = sitting_week()
    offer(ann, bo, ["Roads"])
    office.send(Server.seats.move(bo.id, :opposition, :government))
    office.send(Server.seats.move(bo.id, :government, :opposition))
    expect bo.client.send(Server.offers.list()).received.is_empty()
  })
}
