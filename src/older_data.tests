// Data that was saved before there were favors, or rules about former clerks and about names.
import test_tabs { BrowserTab }
import server/members
import server/password_reset
import server/private_rows { Private }
import server/rules
import server/saved_state
import server/scenarios
import server/store
import ../share/sides { Side }
import ./account { signed_in }
import ./house {
  Person, column, favors_of, first_pair, news_for, pair_up, partners, remove_absence, rename,
}
import ./main { play_after }
import ./people { id_of }
import ./report
import ./roles { Role }
import ./seats
import ./state { Absence, Happening, Offer, OfferKey, Reason, UserName, Vote }

// The rows that have gained a field since.
data Pair {
  vote_id: Text,
  government_id: Text,
  opposition_id: Text,
  agreed: Moment,
  release_asked_by: Text? = none,
}

data Event { at: Moment, what: Happening, by_id: Text, government_id: Text, opposition_id: Text }
data Notice { at: Moment, what: Happening, partner_id: Text, vote_title: Text }

// The tables that there were then, with no rules.
type OldState {
  names: store.Table<Text, UserName> = store.Table(),
  seats: store.Table<Text, Side> = store.Table(),
  votes: store.Table<Text, Vote> = store.Table(),
  absences: store.Table<Text, Absence> = store.Table(),
  offers: store.Table<OfferKey, Offer> = store.Table(),
  pairs: store.Table<Text, Pair> = store.Table(),
  history: store.Table<(Text, Text), Event> = store.Table(),
  notices: store.Table<(Text, Text), Notice> = store.Table(),
  reasons: store.Table<(Text, Text), Private<Reason>> = store.Table(),
}

OldState is store.Tables

OldState is saved_state.Stored {
  keeps_members = true
  keeps_jobs = true

  fn rules(_before: OldState, _after: OldState, edit _tx: saved_state.Tx) {}
}

const old_database = saved_state.Database<OldState>.new()

// Ed is a clerk. Bo and Ben are both called Sam Lee, and so is Lee, who has no seat. Ann, Bo and
// Ben are away for Roads and Ferries, and Ann and Bo are paired on Roads. Two members who are both
// called Jo Kim have been invited.
fn save_old_house(edit db: OldState, edit tx: saved_state.Tx, password: members.PasswordHash) {
  accounts: List<(Text, UserName, Role, Side?)> = [
    ("ed", "Ed", :clerk, none),
    ("ann", "Ann", :member, :government),
    ("bo", "Sam Lee", :member, :opposition),
    ("ben", "Sam Lee", :member, :opposition),
    ("lee", "Sam Lee", :member, none),
  ]

  var ids = Map<Text, Text>()
  for (login, name, role, side) in accounts {
    address = "{login}@example.com"
    id = members.add_account(edit tx, address, password, old_database).id
    members.confirm_address(edit tx, id, address, members.allowed_by_app(), old_database)
    members.set_role(edit tx, id, role.rank(), members.allowed_by_app(), old_database)
    db.names.put(id, name)
    ids[login] = id
    if side is some(seat) {
      db.seats.put(id, seat)
      db.absences.put(id, Absence { member_id: id, from: tx.now, until: tx.now + 96h })
    }
  }

  for address in ["jo@example.com", "kim@example.com"] {
    id = password_reset.invite(edit tx, address, members.allowed_by_app(), old_database).id
    db.names.put(id, "Jo Kim")
    db.seats.put(id, :government)
  }

  for (title, at) in [("Roads", tx.now + 48h), ("Ferries", tx.now + 72h)] {
    db.votes.put(title, Vote { title, note: "", at, cutoff: at - 24h, allows_pairing: true })
  }

  db.pairs.put("1", Pair {
    vote_id: "Roads",
    government_id: ids["ann"],
    opposition_id: ids["bo"],
    agreed: tx.now,
  })

  db.history.put(("Roads", "1"), Event {
    at: tx.now,
    what: :paired,
    by_id: ids["bo"],
    government_id: ids["ann"],
    opposition_id: ids["bo"],
  })

  db.notices.put((ids["ann"], "1"), Notice {
    at: tx.now,
    what: :paired,
    partner_id: ids["bo"],
    vote_title: "Roads",
  })
}

fn older_release(_name: Str) -> u8 {
  {
    with saved_state.Store = old_database.open_in("data", state.store_options) {
      password = members.hash_password("a-password", old_database)
      old_database.change(rules.no_caller(), (db, tx) => save_old_house(edit db, edit tx, password))
      old_database.close()
    }
  } catch _ {
    return 1
  }

  0
}

fn person(login: Str) -> Person {
  Person { client: signed_in(login), id: id_of(signed_in("admin"), login) }
}

test "a pair that was made then is an ordinary one" with scenarios, test_tabs {
  play_after(older_release, () => {
    (ann, bo) = (person("ann"), person("bo"))
    for partner in [ann, bo] {
      expect first_pair(partner).value.part is none
      expect remove_absence(partner) fails e and e.message.ends_with("Cancel that pair first.")
    }

    expect news_for(ann) == ["Sam Lee accepted your offer on “Roads”."]
    roads = signed_in("ed").send(Server.report.on_vote("Roads"))
    expect roads.pairs.map(it => it.helper) == [none]
      and roads.history.map(it => it.helper) == [none]
    scenarios.wait(49h, jumps: 4)
    expect favors_of(ann).is_empty()
  })
}

test "someone who was a clerk then can't be seated" with scenarios {
  play_after(older_release, () => {
    (admin, ed) = (signed_in("admin"), person("ed"))
    admin.send(Server.people.set_role(ed.id, :member))
    expect admin.send(Server.seats.move(ed.id, none, :government)) fails e
      and e.message.starts_with("They've been a clerk or an admin")
  })
}

// Those whom People marks, by the start of their addresses.
fn marked(tab: BrowserTab) -> List<Text> {
  (shown, emails) = (column(tab, 1), column(tab, 2))
  var found = List<Text>()
  for i, name in shown {
    if name.ends_with("Same name") { found.push(emails[i].cut('@').0) }
  }

  found.sorted()
}

test "two members who had one name keep their seats and pairs, and are marked while they have it"
    with scenarios, test_tabs {
  play_after(older_release, () => {
    (office, ann, bo, ben) = (signed_in("ed"), person("ann"), person("bo"), person("ben"))
    expect partners(ann) == ["Roads: Sam Lee"]

    office.send(Server.seats.move(ben.id, :opposition, :government))
    pair_up(ben, bo, ["Ferries"])
    rename(office, ben.id, "SAM  LEE")
    expect partners(bo) == ["Roads: Ann", "Ferries: SAM  LEE"]
    expect office.send(Server.seats.move(id_of(office, "lee"), none, :government)) fails e
      and e.message.ends_with("two members can't have the same name.")
    tab = office.open_tab("/people")
    expect marked(tab) == ["ben", "bo", "jo", "kim"]

    id = each(copy bo.id, copy ben.id)
    if each(true, false) {
      rename(office, id, "Sam Lee (Westbury)")
      expect rename(office, id, "Sam Lee") fails e and e.kind is :invalid
    } else {
      office.send(Server.people.set_disabled(id, true))
      office.send(Server.people.set_disabled(id, false))
      expect office.send(Server.seats.move(id, none, :opposition)) fails e and e.kind is :invalid
    }

    tab.reload()
    expect marked(tab) == ["jo", "kim"]
  })
}

test "one of two invited members who had one name can be sent a new link" with scenarios {
  play_after(older_release, () => {
    inviting = Server.people.invite(:member, "Jo Kim", "jo@example.com", each(Side.all))
    signed_in("ed").send(inviting)
  })
}
