import test_tabs { css, open_blank_tab }
import server/scenarios { anonymous, wait }
import ./account { joined, sign_in_by_form }
import ./house { clerk, listed_vote, member, pair_up, sitting_week, vote_on }
import ./main { play, play_in }

with scenarios

test "a clerk lists a vote, and a member sees it among the others, in order" with test_tabs {
  play(() => {
    office = clerk()
    _ = office.send(Server.votes.add(VoteDetails { ..vote_on("Budget", 4), allows_pairing: false }))
    _ = office.send(Server.votes.add(vote_on("Roads", 2, 8)))
    tab = office.open_tab("/votes")
    tab.click("List a vote")
    tab.type("Title", "Ferries")
    tab.type("Date", "2027-03-04")
    tab.type("Time in the House", "11:30")
    tab.type("Cutoff, in hours before the vote", "3")
    tab.click("Add to the list")

    paper = member("Ann", :government).client.open_tab("/votes")
    expect paper.texts(css(".sitting h2 small")) == ["March 2, 2027", "March 4, 2027"]
    expect paper.texts(css("li time")) == ["08:00", "11:30", "14:00"]
    expect paper.texts(css("li strong")) == ["Roads", "Ferries", "Budget"]
    expect paper.texts(css("li small")) == [
      "Pairing allowed · Cutoff has passed",
      "Pairing allowed · Cutoff Thu, Mar 4, 08:30",
      "No pairing",
    ]
    expect not paper.is_visible("List a vote") and not paper.is_visible("Change Roads")
  })
}

test "a clerk who clears the cutoff can still list a vote that allows no pairs" with test_tabs {
  play(() => {
    tab = clerk().open_tab("/votes")
    tab.click("List a vote")
    tab.type("Title", "Budget")
    tab.type("Date", "2027-03-04")
    tab.type("Time in the House", "11:30")
    tab.type("Cutoff, in hours before the vote", "")
    tab.click("Allow pairing")
    tab.click("Add to the list")
    expect tab.texts(css("li small")) == ["No pairing"]
  })
}

test "whatever was typed as the cutoff, switching pairing off can be saved" with test_tabs {
  play(() => {
    (typed, saved_hours) =
      each(("", 24), ("none", 24), ("-1", 24), ("721", 24), ("0", 0), ("48", 48))
    office = clerk()
    _ = office.send(Server.votes.add(vote_on("Roads", 3)))
    tab = office.open_tab("/votes")
    tab.click("Change Roads")
    tab.click("Edit vote")
    tab.type("Cutoff, in hours before the vote", typed)
    tab.click("Allow pairing")
    tab.click("Save")
    details = listed_vote(office, "Roads").details
    expect not details.allows_pairing and details.cutoff_hours == saved_hours
  })
}

test "a clerk edits a vote, but not into the past, and then withdraws it" with test_tabs {
  play(() => {
    office = clerk()
    _ = office.send(Server.votes.add(vote_on("Roads", 3)))
    tab = office.open_tab("/votes")
    tab.click("Change Roads")
    tab.click("Edit vote")
    tab.type("Date", "2027-02-28")
    tab.click("Save")
    expect tab.is_visible("That time has already passed.")
    tab.type("Date", "2027-03-05")
    tab.click("Save")
    expect tab.texts(css("li small")) == ["Pairing allowed · Cutoff Thu, Mar 4, 14:00"]

    tab.click("Change Roads")
    tab.click("Withdraw vote")
    tab.click("Withdraw")
    expect tab.is_visible("No votes are listed yet.")
  })
}

test "a vote leaves an open screen once it's held, and then can't be changed" with test_tabs {
  play(() => {
    office = clerk()
    id = office.send(Server.votes.add(vote_on("Roads", 1, 10)))
    seen = copy office.send(Server.votes.list(false))[0].vote
    tab = office.open_tab("/votes")
    wait(62m)
    expect tab.is_visible("No votes are listed yet.")
    tab.click("Recently held")
    expect tab.is_visible("Roads") and not tab.is_visible("Change Roads")

    refusal = "That vote has already been held."
    postponing = Server.votes.update(id, Edit.of(seen.details, vote_on("Roads", 2)))
    expect office.send(postponing) fails e and e.message == refusal
    expect office.send(Server.votes.withdraw(Seen.of(seen))) fails e and e.message == refusal
  })
}

test "the votes that have been held are listed latest first" with test_tabs {
  play(() => {
    (_, ann, bo) = sitting_week()
    pair_up(ann, bo, ["Roads"])
    wait(54h)
    tab = ann.client.open_tab("/votes")
    tab.click("Recently held")
    expect tab.texts(css("li strong")) == ["Ferries", "Roads"]
    expect tab.texts(css("li .badge")) == ["Away, unpaired", "Paired with Bo"]
  })
}

test "a clerk whose screen is out of date can't overwrite or withdraw another's edit" {
  play(() => {
    office = clerk()
    id = office.send(Server.votes.add(vote_on("Roads", 3)))
    seen = copy office.send(Server.votes.list(false))[0].vote
    _ = office.send(Server.votes.update(id, Edit.of(seen.details, vote_on("Roads", 4))))
    expect office.send(Server.votes.update(id, Edit.of(seen.details, vote_on("Rails", 3)))) fails e
      and e.code == "changed_elsewhere"
    expect office.send(Server.votes.withdraw(Seen.of(seen))) fails e
      and e.code == "changed_elsewhere"
  })
}

test "only a clerk lists votes, and only the House sees them" {
  play(() => {
    ann = member("Ann", :government).client
    expect ann.send(Server.votes.add(vote_on("Roads", 3))) fails e and e.kind is :forbidden
    expect joined("mal").send(Server.votes.list(false)) fails e and e.kind is :forbidden
    expect anonymous().send(Server.votes.list(false)) fails e and e.kind is :signed_out
  })
}

test "times are the House's, wherever the reader is" with test_tabs {
  play_in("JST-9", () => {
    // It's 18:00 in the House.
    office = clerk()
    expect office.send(Server.votes.add(vote_on("Roads", 1, 17))) fails _
    _ = office.send(Server.votes.add(vote_on("Roads", 1, 19)))
    tab = open_blank_tab()
    tab.set_time_zone("America/Los_Angeles")
    tab.visit("/votes")
    sign_in_by_form(tab, "clerk", "a-password")
    expect tab.texts(css("li time")) == ["19:00"]
  })
}
