import server/scenarios { kill, start, wait }
import ./house {
  ask, asked, away, edit_vote, favor_week, first_pair, listed_vote, listed_votes, move_absence,
  pair_up, remove_absence, take_back, vote_on,
}
import ./main { play }
import ./pairs
import ./seats
import ./votes { VoteDetails }

with scenarios

// ## Asking

const cant_ask = "You can't ask on those votes as they now stand, so nothing was saved."

test "a member asks on votes that they'll miss, and takes some of them back" {
  play(() => {
    ann = favor_week().ann
    ask(ann, ["Roads", "Ferries"])
    kill()
    start([])
    expect asked(ann) == ["Roads", "Ferries"]
    take_back(ann, ["Roads"])
    expect asked(ann) == ["Ferries"]
    expect ann.client.send(Server.favors.mine()).unasked == listed_votes(ann, ["Roads"])
  })
}

test "nobody asks on a vote that allows no pairs, that they'll attend or that they're paired on" {
  play(() => {
    week = favor_week()
    expect ask(week.ann, ["Roads", "Budget"]) fails e and e.message == cant_ask
    expect ask(week.amy, ["Roads"]) fails e and e.message == cant_ask
    expect ask(week.ann, []) fails e and e.message == "Tick at least one vote."
    away(week.bo, 9, 9)
    pair_up(week.ann, week.bo, ["Roads"])
    expect ask(week.ann, ["Roads"]) fails e and e.message == cant_ask
    expect week.office.send(Server.favors.ask(Seen.of(listed_votes(week.ann, ["Ferries"])))) fails e
      and e.kind is :forbidden
    expect asked(week.ann).is_empty()
  })
}

test "a member can ask after the cutoff if they know that it has passed, but not after the vote" {
  play(() => {
    ann = favor_week().ann
    before_cutoff = Seen.of(listed_votes(ann, ["Roads"]))
    wait(78h, jumps: 4)
    expect ann.client.send(Server.favors.ask(before_cutoff)) fails e and e.message == cant_ask
    before_vote = Seen.of(listed_votes(ann, ["Roads"]))
    ann.client.send(Server.favors.ask(before_vote))
    wait(24h, jumps: 4)
    expect asked(ann).is_empty()
    expect ann.client.send(Server.favors.ask(before_vote)) fails e and e.message == cant_ask
  })
}

type Ending = paired | shortened | removed | crossed | unseated | moved | no_pairing

test "a request ends for good, even if what ended it is undone" {
  play(() => {
    week = favor_week()
    (office, ann, roads) = (week.office, week.ann, vote_on("Roads", 9))
    ask(ann, ["Roads"])
    match each(Ending.all) {
      :paired => {
        away(week.bo, 9, 9)
        (from, to) = each((ann, week.bo), (week.bo, ann))
        pair_up(from, to, ["Roads"])
        ann.client.send(Server.pairs.cancel(first_pair(ann)))
      }
      :shortened => {
        move_absence(ann, 10, 10)
        move_absence(ann, 9, 10)
      }
      :removed => {
        remove_absence(ann)
        away(ann, 9, 10)
      }
      :crossed => {
        office.send(Server.seats.move(ann.id, :government, :opposition))
        office.send(Server.seats.move(ann.id, :opposition, :government))
      }
      :unseated => {
        office.send(Server.seats.move(ann.id, :government, none))
        office.send(Server.seats.move(ann.id, none, :government))
      }
      :moved => {
        edit_vote(office, "Roads", vote_on("Roads", 11))
        edit_vote(office, "Roads", roads)
      }
      :no_pairing => {
        edit_vote(office, "Roads", VoteDetails { ..roads, allows_pairing: false })
        edit_vote(office, "Roads", roads)
      }
    }

    expect asked(ann).is_empty()
    ask(ann, ["Roads"])
  })
}

test "a request stays open through a move, a cutoff and changes that don't concern it" {
  play(() => {
    week = favor_week()
    ask(week.ann, ["Roads", "Ferries"])
    edit_vote(week.office, "Roads", vote_on("Roads", 10, 9))
    week.office.send(Server.votes.withdraw(Seen.of(listed_vote(week.office, "Ferries"))))
    week.office.send(Server.seats.move(week.ann.id, :government, :government))
    move_absence(week.ann, 10, 10)
    wait(100h, jumps: 4)
    expect listed_vote(week.office, "Roads").stage is :after_cutoff
    expect asked(week.ann) == ["Roads"]
  })
}
