import test_tabs { css }
import server/scenarios { becomes_true, kill, start }
import ./account { joined, signed_in }
import ./house { sitting_week }
import ./main { play }
import ./people { id_of, invited }
import ./unmatched

test "someone who joins waits until a clerk seats them" with scenarios, test_tabs {
  play(() => {
    newcomer = joined("ann").open_tab("/")
    expect newcomer.has_text(css("main"), "You don't have a seat yet.")

    office = invited("clerk", :clerk).0.open_tab("/people")
    office.click("Change ann")
    office.click("Seat with the Opposition")
    expect office.is_visible("Seats: 0 Government, 1 Opposition")
    expect becomes_true(15s, () => not newcomer.has_text(css("main"), "You don't have a seat"))
  })
}

test "a clerk invites a member to a side, and later vacates the seat" with scenarios, test_tabs {
  play(() => {
    office = invited("Clerk", :clerk).0.open_tab("/people")
    office.click("Invite someone")
    office.type("Their name", "Ann")
    office.type("Their email", "ann@example.com")
    office.click("Government")
    office.click("Send invitation")
    expect office.texts(css("tbody td:nth-child(3)")) == ["Admin", "Government", "Clerk"]
    expect office.texts(css("tbody td:nth-child(4)")) == ["Active", "Invited", "Active"]

    office.click("Change Ann")
    office.click("Vacate seat")
    office.click("Change seat")
    expect office.texts(css("tbody td:nth-child(3)")) == ["Admin", "No seat", "Clerk"]
  })
}

test "nobody is both a clerk and a member" with scenarios {
  play(() => {
    admin = signed_in("admin")
    ((_, ann_id), (_, clerk_id)) = (invited("ann", side: :government), invited("clerk", :clerk))
    expect admin.send(Server.people.set_role(ann_id, each(:clerk, :admin))) fails e
      and e.message == "A member can't be a clerk. Vacate their seat first."
    refusal = "A clerk can't have a seat, since clerks take no side."
    expect admin.send(Server.seats.move(clerk_id, none, :government)) fails e
      and e.message == refusal
    expect admin.send(Server.people.invite(:clerk, "Cy", "cy@example.com", :opposition)) fails e
      and e.message == refusal
  })
}

test "someone who is invited again gets just the new role or the new seat" with scenarios {
  play(() => {
    admin = signed_in("admin")
    invitations: List<(Role, Side?)> = [
      (:member, :government), (:member, :opposition), (:clerk, none), (:member, none),
    ]
    for (role, side) in invitations {
      admin.send(Server.people.invite(role, "Cy", "cy@example.com", side))
      listed = admin.send(Server.people.list()).filter(it => it.name == "Cy")
      expect listed.map(it => (it.role, it.side)) == [(role, side)]
    }
  })
}

test "a member can't choose their own side" with scenarios {
  play(() => {
    (ann, ann_id) = invited("ann", side: :government)
    expect ann.send(Server.seats.move(ann_id, :government, :opposition)) fails e
      and e.kind is :forbidden
  })
}

test "a disabled account loses its seat, and can't be given another" with scenarios {
  play(() => {
    (admin, (_, ann_id)) = (signed_in("admin"), invited("ann", side: :government))
    admin.send(Server.people.set_disabled(ann_id, true))
    expect admin.send(Server.people.list()).all(person => person.side is none)
    expect admin.send(Server.seats.move(ann_id, none, :government)) fails e
      and e.message == "Enable their account before you seat them."
  })
}

test "a clerk whose screen is out of date can't move someone who has been seated since"
    with scenarios {
  play(() => {
    (admin, (_, ann_id)) = (signed_in("admin"), invited("ann"))
    admin.send(Server.seats.move(ann_id, none, :government))
    expect admin.send(Server.seats.move(ann_id, none, :opposition)) fails e
      and e.message == "Their seat has just been changed, so please look again."
  })
}

// ## Former clerks

const never_seated = "They've been a clerk or an admin, who can read why members are away, so they can never have a seat."

test "someone who has read the reasons as a clerk can't return to a seat" with scenarios {
  play(() => {
    (admin, (_, _, bo)) = (signed_in("admin"), sitting_week())
    admin.send(Server.seats.move(bo.id, :opposition, none))
    admin.send(Server.people.set_role(bo.id, each(:clerk, :admin)))
    expect bo.client.send(Server.unmatched.absences()).any(it => it.reason == "Surgery")
    admin.send(Server.people.set_role(bo.id, :member))

    seating = Server.seats.move(bo.id, none, each(:government, :opposition))
    expect admin.send(seating) fails e and e.message == never_seated
    admin.send(Server.people.set_disabled(bo.id, true))
    admin.send(Server.people.set_disabled(bo.id, false))
    expect admin.send(seating) fails e and e.message == never_seated
    kill()
    start([])
    expect admin.send(seating) fails e and e.message == never_seated

    admin.send(Server.people.set_role(bo.id, :clerk))
    expect signed_in("Bo").send(Server.account.me()).is_clerk
  })
}

test "a former clerk isn't told to ask for a seat" with scenarios, test_tabs {
  play(() => {
    (di, di_id) = invited("Di", each(:clerk, :admin))
    signed_in("admin").send(Server.people.set_role(di_id, :member))
    expect di.open_tab("/").texts(css("main p")) == [
      "You're no longer a clerk. Clerks can read why members are away, so a former clerk can't be seated.",
    ]
  })
}

test "an invitation to be a clerk counts, until it's withdrawn" with scenarios {
  play(() => {
    admin = signed_in("admin")
    admin.send(Server.people.invite(each(:clerk, :admin), "Di", "di@example.com", none))
    if each(false, true) {
      admin.send(Server.people.invite(:member, "Di", "di@example.com", none))
    }

    as_member = Server.people.invite(:member, "Di", "di@example.com", :government)
    expect admin.send(as_member) fails e
      and e.message
        == "They were invited as a clerk or an admin, so withdraw that invitation before you give them a seat."

    admin.send(Server.people.withdraw(id_of(admin, "Di")))
    (di, _) = invited("Di", side: :government)
    expect di.send(Server.account.me()).side == :government
  })
}
