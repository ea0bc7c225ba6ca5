import calls { CallError }
import test_tabs { css }
import server/backend { fake_user }
import server/saved_state { fake_tx }
import server/scenarios { wait }
import ./account { joined }
import ./house {
  away, clerk, days, hour, march, member, move_absence, o_clock, small_house, vote_on, with_pile,
}
import ./main { play }
import ./votes { VoteDetails }

with scenarios

test "a member enters an absence, and sees which votes they'll miss" with test_tabs {
  play(() => {
    office = clerk()
    for vote in [
      vote_on("Early", 3, 9), vote_on("Leaving", 3, 12), vote_on("Back", 4, 16), vote_on("Late", 5),
    ] {
      _ = office.send(Server.votes.add(vote))
    }

    _ = office.send(Server.votes.add(VoteDetails { ..vote_on("Budget", 4), allows_pairing: false }))
    tab = member("Ann", :government).client.open_tab("/absences")
    tab.click("Enter an absence")
    tab.type("First day", "2027-03-09")
    tab.type("First day", "2027-03-03")
    expect tab.value("Last day") == "2027-03-03"
    tab.type("Last day", "2027-03-04")
    expect tab.is_visible("You'd miss 4 votes: Early; Leaving; Budget; Back")
    tab.type("Leaving at (optional)", "12:00")
    tab.type("Back at (optional)", "16:00")
    expect tab.is_visible("You'd miss 2 votes: Leaving; Budget")
    tab.type("Reason (optional)", "Dentist")
    tab.click("Add absence")

    expect tab.texts(css(".absence h2")) == ["Wed, Mar 3, 12:00 – Thu, Mar 4, 16:00"]
    expect tab.is_visible("Dentist")
    expect tab.texts(css(".absence li small")) == ["Wed, Mar 3, 12:00", "Thu, Mar 4, 14:00"]
    expect tab.texts(css(".absence .badge")) == ["Away, unpaired", "Away, can't pair"]
    tab.click("Votes")
    expect tab.texts(css("li:has(.badge) strong")) == ["Leaving", "Budget"]
  })
}

test "part of a day is shown with its times, and another year's date with its year" with test_tabs {
  play(() => {
    ann = member("Ann", :government).client
    next_year = march(2).plus_months(12) else panic("it's a date")
    spans = [
      Span { ..days(2, 2), leaves: o_clock(13) },
      Span { ..days(3, 3), returns: o_clock(11) },
      Span { ..days(4, 4), leaves: o_clock(9), returns: o_clock(17) },
      Span { first_day: next_year, last_day: next_year },
    ]

    for span in spans { _ = ann.send(Server.absences.add(AbsenceDetails { span })) }
    expect ann.open_tab("/absences").texts(css(".absence h2")) == [
      "Tue, Mar 2, from 13:00",
      "Wed, Mar 3, until 11:00",
      "Thu, Mar 4, 09:00 – 17:00",
      "Thu, Mar 2, 2028",
    ]
  })
}

test "a member edits an absence, and removes it" with test_tabs {
  play(() => {
    ann = member("Ann", :government)
    away(ann, 3, 3)
    tab = ann.client.open_tab("/absences")
    tab.click("Edit Wed, Mar 3")
    tab.type("Last day", "2027-03-02")
    tab.click("Save")
    expect tab.is_visible("An absence has to end after it begins.")
    tab.type("Last day", "2027-03-05")
    tab.click("Save")
    tab.click("Remove Wed, Mar 3 – Fri, Mar 5")
    tab.click("Remove")
    expect tab.has_text(css("main"), "You have no absences coming up")
  })
}

test "an absence is added once, whatever the network does" with test_tabs {
  play(() => {
    ann = member("Ann", :government).client
    tab = ann.open_tab("/absences")
    tab.click("Enter an absence")
    tab.type("First day", "2027-03-03")
    tab.set_network(each(:lost_request(1), :lost_reply(1), :repeat(5s)))
    tab.click("Add absence")
    wait(45s)
    expect tab.texts(css(".absence h2")) == ["Wed, Mar 3"] and not tab.is_visible("Add absence")
  })
}

test "an absence can't overlap another, or be over already" {
  play(() => {
    ann = member("Ann", :government)
    away(ann, 3, 5)
    expect away(ann, each(2, 5), each(5, 6)) fails e and e.message.contains("You're already away")
    away(ann, 6, 6)
    away(ann, 2, 2)

    this_morning = Span { ..days(1, 1), returns: o_clock(9) }
    expect ann.client.send(Server.absences.add(AbsenceDetails { span: this_morning })) fails e
      and e.message == "Those dates have already passed."
    expect ann.client.send(Server.absences.mine()).map(it => it.absence.details.span.first_day)
      == [march(2), march(3), march(6)]
  })
}

test "a member can keep 2,000 absences, and then has to remove one to enter another" {
  (ann, utc) = (fake_user("ann"), Zone.new_utc())
  var db = with_pile(with_pile(small_house(), "ann", -2000), "ann", 100)
  var tx = fake_tx("ann", hour(0))
  db.absences.remove("ann")
  db.absences.remove("ann 100")

  id = add(ann, edit db, edit tx, utc, AbsenceDetails { span: days(1, 1) })
  expect add(ann, edit db, edit tx, utc, AbsenceDetails { span: days(2, 2) }) fails CallError(e)
    and e.message == "You can keep up to 2,000 absences. Remove an earlier one first."

  // What they have can still be changed, and nobody else is affected.
  moved = AbsenceDetails { span: days(1, 5) }
  change = Edit.of(AbsenceDetails { span: days(1, 1) }, moved)
  expect update(ann, edit db, edit tx, utc, id, change) == moved
  _ = add(fake_user("bo"), edit db, edit tx, utc, moved)

  ended = mine(ann, db, hour(0), utc)[0].absence
  withdraw(ann, edit db, edit tx, utc, Seen.of(ended))
  _ = add(ann, edit db, edit tx, utc, AbsenceDetails { span: days(8, 8) })
}

test "an absence can be moved to before it began" {
  play(() => {
    ann = member("Ann", :government)
    away(ann, 8, 9)
    move_absence(ann, 2, 3)
    expect ann.client.send(Server.absences.mine())[0].absence.details.span == days(2, 3)
  })
}

test "an absence that has ended is listed as earlier" with test_tabs {
  play(() => {
    ann = member("Ann", :government)
    away(ann, 1, 1)
    away(ann, 2, 2)
    wait(15h)
    expect ann.client.open_tab("/absences").texts(css("main h2"))
      == ["Tue, Mar 2", "Earlier", "Mon, Mar 1"]
  })
}

test "only a member has absences, and nobody else can change them" {
  play(() => {
    (ann, bo, office) = (member("Ann", :government), member("Bo", :opposition), clerk())
    away(ann, 3, 5)
    seen = copy ann.client.send(Server.absences.mine())[0].absence
    editing = Server.absences.update(seen.id, Edit.of(seen.details, seen.details))
    expect bo.client.send(editing) fails e and e.kind is :not_found
    expect bo.client.send(Server.absences.withdraw(Seen.of(seen))) fails e and e.kind is :not_found
    expect bo.client.send(Server.absences.mine()).is_empty()
    for outsider in [office, joined("mal")] {
      expect outsider.send(editing) fails e and e.kind is :forbidden
      expect outsider.send(Server.absences.add(seen.details)) fails e and e.kind is :forbidden
    }
  })
}
