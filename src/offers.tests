import tasks
import test_tabs { css }
import server/scenarios { becomes_true, kill, start, wait }
import ./house {
  Person, accept, away, clerk, edit_vote, first_pair, member, news_for, offer, partners,
  proposal_with, short_week, sitting_week, summary, vote_ids, vote_on,
}
import ./main { play }
import ./votes { VoteDetails }

with scenarios

fn proposals_for(person: Person) -> Proposals { person.client.send(Server.offers.list()) }

test "opponents are suggested by how many votes they could pair on, and then by name" {
  play(() => {
    (_, ann, bo) = sitting_week()
    away(member("Amy", :government), 1, 5)
    away(member("Zed", :opposition), 4, 4)
    away(member("abe", :opposition), 4, 5)
    away(member("Cy", :opposition), 5, 9)  // This only covers the Budget, which allows no pairs.
    expect summary(proposals_for(ann).suggested)
      == ["Bo: Roads, Ferries, Schools", "abe: Schools", "Zed: Schools"]
    expect summary(proposals_for(bo).suggested)
      == ["Amy: Roads, Ferries, Schools", "Ann: Roads, Ferries, Schools"]
  })
}

test "an offer makes no pair until it's accepted, and then only on the chosen votes" {
  play(() => {
    (_, ann, bo) = sitting_week()
    offer(ann, bo, ["Roads", "Ferries"])
    expect summary(proposals_for(ann).sent) == ["Bo: Roads, Ferries"]
    expect summary(proposals_for(bo).received) == ["Ann: Roads, Ferries"]
    expect summary(proposals_for(bo).suggested) == ["Ann: Schools"]
    expect partners(ann).is_empty()

    accept(bo, ann, ["Ferries"])
    kill()
    start([])
    expect partners(ann) == ["Ferries: Bo"] and partners(bo) == ["Ferries: Ann"]
    expect proposals_for(ann).sent.is_empty()
    expect summary(proposals_for(ann).suggested) == ["Bo: Roads, Schools"]
  })
}

test "nobody can accept their own offer, someone else's, or one that wasn't made" {
  play(() => {
    (office, ann, bo) = sitting_week()
    ben = member("Ben", :opposition)
    away(ben, 1, 5)
    offer(ann, bo, ["Roads"])
    for_bo = proposal_with(ann, proposals_for(bo).received)
    for_ann = proposal_with(bo, proposals_for(ann).sent)
    roads = vote_ids(ann, ["Roads"])
    expect ann.client.send(Server.offers.accept(Seen.of(for_ann), roads)) fails _
    expect ben.client.send(Server.offers.accept(Seen.of(for_bo), roads)) fails _
    expect office.send(Server.offers.accept(Seen.of(for_bo), roads)) fails e
      and e.kind is :forbidden
    expect accept(bo, ann, ["Roads", "Schools"]) fails e
      and e.message == "You two can't pair on that vote."
    expect accept(bo, ann, []) fails e and e.message == "Tick at least one vote."
    expect partners(ann).is_empty()
  })
}

test "no offer can be made to one's own side, to someone who is present, or on the Budget" {
  play(() => {
    (_, ann, bo) = sitting_week()
    (amy, ben) = (member("Amy", :government), member("Ben", :opposition))
    away(amy, 1, 5)
    suggestion = proposal_with(bo, proposals_for(ann).suggested)
    for other in [amy, ben, copy ann] {
      forged = Proposal { ..suggestion, opponent_id: other.id }
      expect ann.client.send(Server.offers.make(Seen.of(forged), vote_ids(ann, ["Roads"]))) fails e
        and e.message.contains("nothing was saved")
    }

    expect offer(ann, bo, ["Budget"]) fails e and e.message == "You two can't pair on that vote."
  })
}

test "an offer that has been withdrawn or declined can't be accepted" {
  play(() => {
    (_, ann, bo) = sitting_week()
    offer(ann, bo, ["Roads"])
    seen = Seen.of(proposal_with(ann, proposals_for(bo).received))
    if each(true, false) {
      ann.client.send(Server.offers.withdraw(Seen.of(proposal_with(bo, proposals_for(ann).sent))))
    } else {
      bo.client.send(Server.offers.decline(seen))
    }

    expect bo.client.send(Server.offers.accept(seen, vote_ids(ann, ["Roads"]))) fails e
      and e.message
        == "Things have changed between you and Ann since you looked, so nothing was saved."
  })
}

test "someone who withdraws an offer too late is told so" {
  play(() => {
    (_, ann, bo) = sitting_week()
    offer(ann, bo, ["Roads"])
    seen = Seen.of(proposal_with(bo, proposals_for(ann).sent))
    accept(bo, ann, ["Roads"])
    expect ann.client.send(Server.offers.withdraw(seen)) fails e
      and e.message.contains("nothing was saved")
  })
}

test "a pair can be made after the cutoff by someone who knows that, but not after the vote" {
  play(() => {
    (_, ann, bo) = sitting_week()
    offer(ann, bo, ["Roads", "Ferries"])
    before_cutoff = Seen.of(proposal_with(ann, proposals_for(bo).received))
    wait(6h)
    expect bo.client.send(Server.offers.accept(before_cutoff, vote_ids(ann, ["Roads"]))) fails e
      and e.code == "changed_elsewhere"

    roads = vote_ids(ann, ["Roads"])
    before_vote = Seen.of(proposal_with(ann, proposals_for(bo).received))
    wait(24h)
    expect bo.client.send(Server.offers.accept(before_vote, roads)) fails _
    accept(bo, ann, ["Ferries"])
    expect partners(bo) == ["Ferries: Ann"]
  })
}

test "an offer can't be accepted if any of its votes has moved, even one that isn't ticked"
    with test_tabs {
  play(() => {
    (office, ann, bo) = short_week()
    offer(ann, bo, ["Roads", "Ferries"])
    before_move = Seen.of(proposal_with(ann, proposals_for(bo).received))
    edit_vote(office, "Roads", vote_on("Roads", 2, 17))
    expect bo.client.send(Server.offers.accept(before_move, vote_ids(bo, ["Ferries"]))) fails e
      and e.message
        == "Things have changed between you and Ann since you looked, so nothing was saved."
    expect partners(ann).is_empty()

    accept(bo, ann, ["Ferries"])
    expect partners(ann) == ["Ferries: Bo"]
    expect news_for(ann)
      == ["Bo accepted your offer on “Ferries”.", "Bo declined your offer on “Roads”."]
  })
}

test "of four opponents who accept at once, exactly one gets the pair" {
  play(() => {
    (_, ann, _) = sitting_week()
    rivals = ["Cy", "Di", "Ed", "Flo"].map(name => member(name, :opposition))
    for rival in rivals {
      away(rival, 2, 2)
      offer(ann, rival, ["Roads"])
    }

    seen = Seen.of(proposal_with(ann, proposals_for(rivals[0]).received))
    accepting = Server.offers.accept(seen, vote_ids(ann, ["Roads"]))
    simulate(only: [], () => {
      replies = tasks.map_index(rivals.size, i => rivals[i].client.post_call(accepting))
      expect replies.count(reply => reply.status() == 200) == 1
    })

    expect rivals.count(rival => partners(rival) == ["Roads: Ann"]) == 1
    expect proposals_for(ann).sent.is_empty()
  })
}

test "an offer is accepted whole and once, even if the server crashes or its disk fails" {
  play(() => {
    (_, ann, bo) = sitting_week()
    offer(ann, bo, ["Roads", "Schools"])
    seen = Seen.of(proposal_with(ann, proposals_for(bo).received))
    accepting = Server.offers.accept(seen, vote_ids(ann, ["Roads", "Schools"]))
    same_call = bo.client.with_header("idempotency-key", "accepting")
    _ = simulate(() => same_call.post_call(accepting))
    same_call.send(accepting)
    expect partners(ann) == ["Roads: Bo", "Schools: Bo"]
  })
}

// ## Through the page

test "a member offers some votes to a suggested opponent, who accepts one" with test_tabs {
  play(() => {
    (_, ann, bo) = sitting_week()
    away(member("Abe", :opposition), 4, 5)
    (anns, bos) = (ann.client.open_tab("/"), bo.client.open_tab("/"))
    expect anns.texts(css(".stats dd")) == ["4", "0", "3", "1"]
    expect anns.texts(css(".suggested h3")) == ["Bo", "Abe"]
    expect anns.texts(css(".suggested hgroup p"))
      == ["Matches 3 of your 3 unpaired votes", "Matches 1 of your 3 unpaired votes"]
    anns.click("Schools with Bo")
    anns.click("Offer to pair with Bo")
    expect anns.texts(css(".sent .vote-line > span")) == ["Roads", "Ferries"]

    expect becomes_true(15s, () => bos.is_visible("Accept Ann's offer"))
    bos.click("Roads with Ann")
    bos.click("Accept Ann's offer")
    expect bos.texts(css(".stats dd")) == ["4", "1", "2", "1"]
    expect bos.texts(css(".missed strong")) == ["Roads", "Ferries", "Schools", "Budget"]
    expect bos.texts(css(".missed .badge"))
      == ["Away, unpaired", "Paired with Ann", "Away, unpaired", "Away, can't pair"]
    expect becomes_true(15s, () => anns.is_visible("Paired with Bo"))
  })
}

test "an offer is declined, and another is withdrawn" with test_tabs {
  play(() => {
    (_, ann, bo) = sitting_week()
    offer(ann, bo, ["Roads"])
    offer(bo, ann, ["Schools"])
    tab = bo.client.open_tab("/pairs")
    tab.click("Decline Ann's offer")
    tab.click("Withdraw your offer to Ann")
    expect tab.count(css(".sent, .received")) == 0
    expect summary(proposals_for(ann).suggested) == ["Bo: Roads, Ferries, Schools"]
  })
}

test "of two members who offer each other a pair at once, the later is shown the other's offer"
    with test_tabs {
  play(() => {
    (_, ann, bo) = sitting_week()
    (anns, bos) = (ann.client.open_tab("/pairs"), bo.client.open_tab("/pairs"))
    bos.set_network(:late_request(2s))
    bos.click("Offer to pair with Ann")
    anns.click("Offer to pair with Bo")
    expect becomes_true(
      15s,
      () => bos.has_text(css("body"), "Things have changed between you and Ann"),
    )
    expect becomes_true(15s, () => bos.is_visible("Accept Ann's offer"))
  })
}

test "only the best suggestions show at first, with a warning after a cutoff" with test_tabs {
  play(() => {
    (_, ann, _) = sitting_week()
    for name in ["Cy", "Di", "Ed"] { away(member(name, :opposition), 3, 3) }
    wait(6h)
    tab = ann.client.open_tab("/pairs")
    expect tab.texts(css(".suggested h3")) == ["Bo", "Cy", "Di"]
    tab.click("Show 1 more")
    expect tab.texts(css(".suggested h3")) == ["Bo", "Cy", "Di", "Ed"]
    expect tab.texts(css(".suggested .vote-line:has(.warning) > span")) == ["Roads"]
  })
}

test "an offer that's made before the cutoff says that it may bind at once" with test_tabs {
  play(() => {
    (_, ann, _) = sitting_week()
    tab = ann.client.open_tab("/pairs")
    tab.click("Offer to pair with Bo")
    expect tab.is_visible(
      "This stays open if a vote moves or its cutoff passes. If it's accepted after the cutoff, it will bind you at once."
    )
  })
}

test "however a pair comes to bind at once, both were warned as they agreed" with test_tabs {
  play(() => {
    (office, ann, bo) = sitting_week()
    is_offered_late = each(true, false)
    if is_offered_late { wait(6h) }
    offer(ann, bo, ["Roads"])
    anns = ann.client.open_tab("/pairs")
    expect anns.has_text(css(".sent"), "bind you at once")
    anns.close()

    if not is_offered_late {
      match each(0..3) {
        0 => wait(6h)
        1 => edit_vote(office, "Roads", vote_on("Roads", 1))
        else => edit_vote(office, "Roads", VoteDetails { ..vote_on("Roads", 2), cutoff_hours: 48 })
      }
    }

    tab = bo.client.open_tab("/pairs")
    expect tab.has_text(css(".received"), "bind you at once")
    tab.click("Accept Ann's offer")
    expect first_pair(ann).value.vote.stage is :after_cutoff
  })
}

test "in a long list of suggestions, any opponent can be found by name" with test_tabs {
  play(() => {
    (_, ann, _) = sitting_week()
    for number in 10..23 { away(member("Member{number}", :opposition), 3, 3) }
    tab = ann.client.open_tab("/pairs")
    tab.click("Show 9 more")
    expect tab.is_visible("These are the best 12 of 14. Find any other by name.")
    tab.type("Find an opponent", "member22")
    expect becomes_true(5s, () => tab.texts(css(".suggested h3")) == ["Member22"])
    tab.click("Offer to pair with Member22")
    expect tab.texts(css(".sent h3")) == ["Member22"]
    expect tab.is_visible("Nobody of that name can be offered a pair.")
  })
}
