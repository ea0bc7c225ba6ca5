import calls { Seen }
import test_tabs { css }
import server/scenarios { wait }
import ./house {
  accept, ask, away, edit_vote, favor_week, first_pair, listed_vote, news_for, offer, pair_up,
  sitting_week, take_up, vote_on,
}
import ./main { play }
import ./pairs
import ./seats
import ./votes

with scenarios

test "a member is told what their partner does, and not what they did themselves" with test_tabs {
  play(() => {
    (_, ann, bo) = sitting_week()
    offer(ann, bo, ["Roads", "Ferries", "Schools"])
    accept(bo, ann, ["Roads", "Ferries"])
    wait(5h)
    bo.client.send(Server.pairs.ask_for_release(first_pair(bo)))
    bo.client.send(Server.pairs.keep(first_pair(bo)))
    ann.client.send(Server.pairs.ask_for_release(first_pair(ann)))
    bo.client.send(Server.pairs.keep(first_pair(bo)))
    ann.client.send(Server.pairs.ask_for_release(first_pair(ann)))
    bo.client.send(Server.pairs.release(first_pair(bo)))
    ann.client.send(Server.pairs.cancel(first_pair(ann)))
    expect news_for(ann) == [
      "Bo released you from your pair on “Roads”.",
      "Bo didn't release you on “Roads”, so your pair stands.",
      "Bo no longer asks to be released on “Roads”.",
      "Bo asked to be released from your pair on “Roads”.",
      "Bo declined your offer on “Schools”.",
      "Bo accepted your offer on “Roads” and “Ferries”.",
    ]
    expect news_for(bo)[0] == "Ann canceled your pair on “Ferries”."
  })
}

test "both members are told what a clerk's change does to their pair" with test_tabs {
  play(() => {
    (office, ann, bo) = sitting_week()
    pair_up(bo, ann, ["Roads", "Ferries", "Schools"])
    edit_vote(office, "Roads", vote_on("Roads", 2, 16))
    edit_vote(office, "Roads", vote_on("Bridges", 2, 16))  // A new title isn't news.
    edit_vote(office, "Bridges", vote_on("Bridges", 9))
    office.send(Server.votes.withdraw(Seen.of(listed_vote(office, "Ferries"))))
    office.send(Server.seats.move(bo.id, :opposition, :government))
    expect news_for(ann) == [
      "A seat changed, so your pair with Bo on “Schools” lapsed.",
      "“Ferries” was withdrawn, which ends your pair with Bo.",
      "A clerk changed “Bridges”, so your pair with Bo lapsed.",
      "The time or cutoff of “Roads” changed. Your pair with Bo stands.",
    ]
    expect news_for(bo).size == 5
  })
}

test "dismissing the news leaves what the member hadn't seen" with test_tabs {
  play(() => {
    (_, ann, bo) = sitting_week()
    pair_up(ann, bo, ["Roads", "Ferries"])
    seen_id = copy ann.client.send(Server.news.list())[0].id
    bo.client.send(Server.pairs.cancel(first_pair(bo)))
    bo.client.send(Server.news.dismiss("~"))
    ann.client.send(Server.news.dismiss(seen_id))
    expect news_for(ann) == ["Bo canceled your pair on “Roads”."]
    ann.client.open_tab("/pairs").click("Dismiss")
    expect news_for(ann).is_empty()
  })
}

test "news says how long ago it was, and keeps up with the clock" with test_tabs {
  play(() => {
    (_, ann, bo) = sitting_week()
    tab = ann.client.open_tab("/pairs")
    wait(3m)
    pair_up(ann, bo, ["Roads"])
    wait(5s)
    expect tab.texts(css(".news time")) == ["now"]
    wait(150s)
    bo.client.send(Server.pairs.cancel(first_pair(bo)))
    wait(5s)
    expect tab.texts(css(".news time")) == ["now", "2 minutes ago"]
  })
}

test "news says which pairs are favors, and whose" with test_tabs {
  play(() => {
    week = favor_week()
    (ann, bo) = (week.ann, week.bo)
    ask(ann, ["Roads", "Ferries"])
    take_up(bo, ann, ["Roads", "Ferries"])
    bo.client.send(Server.pairs.ask_for_release(first_pair(bo)))
    ann.client.send(Server.pairs.keep(first_pair(ann)))
    ann.client.send(Server.pairs.cancel(first_pair(ann)))
    away(bo, 9, 9)
    pair_up(bo, ann, ["Roads"])
    week.office.send(Server.seats.move(bo.id, :opposition, :government))
    expect news_for(ann) == [
      "A seat changed, so Bo's favor to you on “Ferries” lapsed.",
      "A seat changed, so your pair with Bo on “Roads” lapsed.",
      "Bo asked to be released from their favor to you on “Roads”.",
      "Bo will stay away from “Roads” and “Ferries” as a favor to you.",
    ]
    expect news_for(bo) == [
      "A seat changed, so your favor to Ann on “Ferries” lapsed.",
      "A seat changed, so your pair with Ann on “Roads” lapsed.",
      "Ann accepted your offer on “Roads”.",
      "Ann canceled your favor to them on “Roads”.",
      "Ann didn't release you on “Roads”, so your favor to them stands.",
    ]
  })
}
