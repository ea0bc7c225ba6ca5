import calls { Seen }
import server/scenarios { wait }
import ./house {
  away, edit_vote, listed_vote, member, offer, pair_up, partners, sitting_week, vote_on,
}
import ./main { play }
import ./offers
import ./people
import ./seats
import ./votes { VoteDetails }

with scenarios

test "a pair follows its vote to a time when both are still away, and otherwise lapses" {
  play(() => {
    (office, ann, _) = sitting_week()
    ben = member("Ben", :opposition)
    away(ben, 2, 4)
    pair_up(ann, ben, ["Roads", "Ferries"])
    wait(6h)  // The cutoff for Roads has passed.
    edit_vote(office, "Roads", vote_on("Roads", 4, 9))
    expect partners(ann) == ["Ferries: Ben", "Roads: Ben"]
    edit_vote(office, "Roads", vote_on("Roads", 5, 9))
    expect partners(ann) == ["Ferries: Ben"] and partners(ben) == ["Ferries: Ann"]
  })
}

test "pairs and offers end for good when their vote stops allowing them" {
  play(() => {
    (office, ann, bo) = sitting_week()
    pair_up(ann, bo, ["Roads", "Schools"])
    offer(ann, bo, ["Ferries"])
    for vote in [vote_on("Roads", 2), vote_on("Ferries", 3)] {
      edit_vote(office, vote.title, VoteDetails { ..vote, allows_pairing: false })
      edit_vote(office, vote.title, vote)
    }

    expect partners(ann) == ["Schools: Bo"]
    expect bo.client.send(Server.offers.list()).received.is_empty()
  })
}

test "withdrawing a vote ends only the pairs on it" {
  play(() => {
    (office, ann, bo) = sitting_week()
    pair_up(ann, bo, ["Roads", "Schools"])
    office.send(Server.votes.withdraw(Seen.of(listed_vote(office, "Roads"))))
    expect partners(ann) == ["Schools: Bo"]
  })
}

test "a member who crosses the floor or leaves loses their pairs to come, but not past ones" {
  play(() => {
    (office, ann, bo) = sitting_week()
    pair_up(ann, bo, ["Roads", "Ferries"])
    wait(30h)
    office.send(Server.seats.move(bo.id, :opposition, :opposition))
    expect partners(ann) == ["Ferries: Bo"]

    office.send(
      each(
        Server.seats.move(bo.id, :opposition, :government),
        Server.seats.move(bo.id, :opposition, none),
        Server.people.set_disabled(bo.id, true),
      )
    )
    expect partners(ann).is_empty()
    expect ann.client.send(Server.votes.list(true))[0].partner == "Bo"
  })
}

test "an offer doesn't come back when a member crosses the floor and returns" {
  play(() => {
    (office, ann, bo) = sitting_week()
    offer(ann, bo, ["Roads"])
    office.send(Server.seats.move(bo.id, :opposition, :government))
    office.send(Server.seats.move(bo.id, :government, :opposition))
    expect bo.client.send(Server.offers.list()).received.is_empty()
  })
}
