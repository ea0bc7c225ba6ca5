import calls { Edit }
import tasks
import test_tabs { css }
import server/scenarios { becomes_true, wait }
import ./absences { AbsenceDetails }
import ./house {
  ask, away, edit_vote, first_pair, march, member, move_absence, o_clock, offer, pair_up, partners,
  short_week, sitting_week, take_up, vote_on,
}
import ./main { play }
import ./offers

with scenarios

// Most of these scenes pair Ann and Bo on Roads, whose cutoff is five hours after they begin.

test "before the cutoff, either partner can cancel one pair alone" with test_tabs {
  play(() => {
    (_, ann, bo) = sitting_week()
    pair_up(ann, bo, ["Roads", "Ferries"])
    wait(4h + 58m)
    tab = each(ann.client, bo.client).open_tab("/pairs")
    expect tab.texts(css(".pair-actions p")) == [
      "Either of you can cancel until Mon, Mar 1, 14:00.",
      "Either of you can cancel until Tue, Mar 2, 14:00.",
    ]
    tab.click("Cancel pair on Roads")
    tab.click("Yes, cancel it")
    expect partners(ann) == ["Ferries: Bo"] and partners(bo) == ["Ferries: Ann"]
  })
}

test "a cancellation that arrives after the cutoff is refused" with test_tabs {
  play(() => {
    (_, ann, bo) = sitting_week()
    pair_up(ann, bo, ["Roads"])
    wait(4h + 59m + 30s)
    tab = ann.client.open_tab("/pairs")
    tab.click("Cancel pair on Roads")
    wait(march(1).at(o_clock(14)) - 1s - Clock.now())
    tab.set_network(:late_request(2s))
    tab.click("Yes, cancel it")
    refusal = "The cutoff has passed, so you can't cancel alone. Ask Bo to release you."
    expect becomes_true(10s, () => tab.has_text(css("body"), refusal))
    expect partners(ann) == ["Roads: Bo"]
  })
}

test "after the cutoff, a pair ends only when one asks and the other agrees" with test_tabs {
  play(() => {
    (_, ann, bo) = sitting_week()
    pair_up(ann, bo, ["Roads"])
    wait(5h)
    (anns, bos) = (ann.client.open_tab("/pairs"), bo.client.open_tab("/pairs"))
    expect not anns.is_visible("Cancel pair on Roads")
    anns.click("Ask for a release on Roads")
    expect anns.is_visible("You've asked for a release. The pair stands until Bo agrees.")
    expect becomes_true(15s, () => bos.is_visible("Keep the pair on Roads"))
    bos.click("Keep the pair on Roads")
    expect partners(ann) == ["Roads: Bo"]

    ann.client.send(Server.pairs.ask_for_release(first_pair(ann)))
    bos.reload()
    bos.click("Release Ann on Roads")
    expect partners(ann).is_empty() and partners(bo).is_empty()
  })
}

test "a request for a release can be taken back once the vote is postponed" with test_tabs {
  play(() => {
    (office, ann, bo) = sitting_week()
    pair_up(ann, bo, ["Roads"])
    wait(5h)
    ann.client.send(Server.pairs.ask_for_release(first_pair(ann)))
    edit_vote(office, "Roads", vote_on("Roads", 4))
    tab = ann.client.open_tab("/pairs")
    expect tab.texts(css(".pair-actions p"))
      == ["You've asked for a release. Either of you can also cancel until Wed, Mar 3, 14:00."]
    tab.click("Withdraw request on Roads")
    expect first_pair(bo).value.release is :not_asked
  })
}

test "whatever the cutoff, an open request is shown to both, and either can drop it"
    with test_tabs {
  play(() => {
    (office, ann, bo) = sitting_week()
    pair_up(ann, bo, ["Roads"])
    wait(5h)
    (is_asked, is_postponed) = (each(true, false), each(true, false))
    if is_asked {
      ann.client.send(Server.pairs.ask_for_release(first_pair(ann)))
    }

    if is_postponed { edit_vote(office, "Roads", vote_on("Roads", 4)) }

    (anns, bos) = (ann.client.open_tab("/pairs"), bo.client.open_tab("/pairs"))
    expect anns.has_text(css(".pair-actions"), "You've asked for a release.") == is_asked
    expect bos.has_text(css(".pair-actions"), "Ann asks to be released.") == is_asked
    expect anns.is_visible("Withdraw request on Roads") == is_asked
    expect bos.is_visible("Keep the pair on Roads") == is_asked

    // Each is also offered the way out that is open to them, and no other.
    expect anns.is_visible("Cancel pair on Roads") == is_postponed
    expect anns.is_visible("Ask for a release on Roads") == (not is_postponed and not is_asked)
    expect bos.is_visible("Release Ann on Roads") == is_asked
    expect bos.is_visible("Cancel pair on Roads") == (is_postponed and not is_asked)
    expect bos.is_visible("Ask for a release on Roads") == (not is_postponed and not is_asked)
  })
}

test "after the cutoff, no call lets one member end a pair alone" {
  play(() => {
    (_, ann, bo) = sitting_week()
    pair_up(ann, bo, ["Roads"])
    wait(5h)
    not_asked = "Your partner hasn't asked to be released."
    expect ann.client.send(Server.pairs.release(first_pair(ann))) fails e and e.message == not_asked
    ann.client.send(Server.pairs.ask_for_release(first_pair(ann)))
    expect ann.client.send(Server.pairs.release(first_pair(ann))) fails e and e.message == not_asked
    expect ann.client.send(Server.pairs.release(first_pair(bo))) fails e
      and e.code == "changed_elsewhere"
    expect ann.client.send(Server.pairs.cancel(first_pair(ann))) fails e and e.kind is :invalid

    // Nor does a request count once it has been taken back.
    asked = first_pair(bo)
    ann.client.send(Server.pairs.keep(first_pair(ann)))
    expect bo.client.send(Server.pairs.release(asked)) fails e and e.code == "changed_elsewhere"
    expect partners(ann) == ["Roads: Bo"]
  })
}

test "a member can ask for ten releases on a vote, and their partner can still ask after that" {
  play(() => {
    (_, ann, bo) = sitting_week()
    pair_up(ann, bo, ["Roads", "Ferries"])
    wait(5h)
    for _ in 0..10 {
      ann.client.send(Server.pairs.ask_for_release(first_pair(ann)))
      ann.client.send(Server.pairs.keep(first_pair(ann)))
    }

    expect ann.client.send(Server.pairs.ask_for_release(first_pair(ann))) fails e
      and e.message == "You've asked 10 times on this vote, so now it's for Bo to ask."
    bo.client.send(Server.pairs.ask_for_release(first_pair(bo)))
    ann.client.send(Server.pairs.release(first_pair(ann)))
    expect partners(ann) == ["Ferries: Bo"]
    ann.client.send(Server.pairs.ask_for_release(first_pair(ann)))
  })
}

test "the limit on releases doesn't stop a request for a favor, and outlasts the pair" {
  play(() => {
    (_, ann, bo) = short_week()
    ben = member("Ben", :opposition)
    pair_up(ann, bo, ["Roads"])
    wait(5h)
    for count in 1..=10 {
      ann.client.send(Server.pairs.ask_for_release(first_pair(ann)))
      seen = first_pair(bo)
      bo.client.send(if count < 10 { Server.pairs.keep(seen) } else { Server.pairs.release(seen) })
    }

    ask(ann, ["Roads"])
    take_up(ben, ann, ["Roads"])
    expect ann.client.send(Server.pairs.ask_for_release(first_pair(ann))) fails e
      and e.message == "You've asked 10 times on this vote, so now it's for Ben to ask."
    ben.client.send(Server.pairs.ask_for_release(first_pair(ben)))
    expect first_pair(ann).value.release is :asked_by_partner
  })
}

test "a member can't get out of a pair by changing their absence" {
  play(() => {
    (_, ann, bo) = sitting_week()
    pair_up(ann, bo, ["Roads", "Ferries"])
    wait(5h)
    seen = copy ann.client.send(Server.absences.mine())[0].absence
    bound =
      "You're paired with Bo on “Roads”, and its cutoff has passed. Ask them to release you first."
    expect ann.client.send(Server.absences.withdraw(Seen.of(seen))) fails e and e.message == bound
    expect move_absence(ann, 3, 5) fails e and e.message == bound
    expect move_absence(ann, 1, 2) fails e
      and e.message == "You're paired with Bo on “Ferries”. Cancel that pair first."
    move_absence(ann, 2, 3)
    expect partners(ann) == ["Roads: Bo", "Ferries: Bo"]
  })
}

test "an offer that has ended doesn't come back" {
  play(() => {
    (_, ann, bo) = sitting_week()
    ben = member("Ben", :opposition)
    away(ben, 1, 5)
    offer(ann, ben, ["Roads", "Schools"])
    pair_up(ann, bo, ["Roads"])
    ann.client.send(Server.pairs.cancel(first_pair(ann)))
    move_absence(ben, 1, 3)
    move_absence(ben, 1, 5)
    expect ben.client.send(Server.offers.list()).received.is_empty()
  })
}

test "only its members can touch a pair, and only until the vote" {
  play(() => {
    (office, ann, bo) = sitting_week()
    pair_up(ann, bo, ["Roads"])
    (seen, ben) = (first_pair(ann), member("Ben", :opposition))
    call = each(
      Server.pairs.cancel(seen),
      Server.pairs.ask_for_release(seen),
      Server.pairs.release(seen),
      Server.pairs.keep(seen),
    )
    expect ben.client.send(call) fails e and e.kind is :not_found
    expect office.send(call) fails e and e.kind is :forbidden
    wait(29h)
    expect ann.client.send(call) fails e and e.message == "That vote has already been held."
  })
}

test "if both cancel at once, one does, and a late copy doesn't cancel their next pair" {
  play(() => {
    (_, ann, bo) = sitting_week()
    pair_up(ann, bo, ["Roads"])
    partners_in_pair = [copy ann, copy bo]
    cancels = partners_in_pair.map(person => Server.pairs.cancel(first_pair(person)))
    simulate(only: [], () => {
      replies = tasks.map_index(2, i => partners_in_pair[i].client.post_call(cancels[i]))
      expect replies.count(reply => reply.status() == 200) == 1
    })

    pair_up(ann, bo, ["Roads"])
    expect ann.client.send(cancels[0]) fails e and e.message == "That pair has already ended."
  })
}
