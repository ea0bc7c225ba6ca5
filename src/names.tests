import calls { Edit }
import tasks
import test_tabs { css }
import extra/data_table
import server/scenarios { TestClient, becomes_true, checkpoint, consistently, wait }
import ../share/sides { Side }
import ./account { joined, signed_in }
import ./house {
  accept, clerk, column, first_pair, listed_vote, member, offer, pair_up, partners, rename,
  sitting_week,
}
import ./main { play }
import ./news
import ./offers
import ./pairs
import ./people { id_of, invited }
import ./register
import ./report
import ./seats
import ./absences

const taken = "“Sam Lee” already has a seat, and two members can't have the same name."

// Returns the admin, who has invited Sam Lee to the Opposition.
fn with_sam_lee() -> TestClient {
  admin = signed_in("admin")
  admin.send(Server.people.invite(:member, "Sam Lee", "sam@example.com", :opposition))
  admin
}

test "nobody is invited to a seat under a seated member's name" with scenarios {
  play(() => {
    (admin, since) = (with_sam_lee(), checkpoint())
    before = admin.send(Server.people.list())
    (name, side) = each<(Text, Side)>(("Sam Lee", :opposition), ("sam  LEE", :government))
    expect admin.send(Server.people.invite(:member, name, "lee@example.com", side)) fails e
      and e.message == taken
    expect admin.send(Server.people.list()) == before
    expect consistently(20s, () => since.outgoing_calls("MAIL lee@example.com").is_empty())

    for count in 1..=2 {
      admin.send(Server.people.invite(:member, "Sam Lee (Eastbury)", "lee@example.com", side))
      expect becomes_true(20s, () => since.outgoing_calls("MAIL lee@example.com").size == count)
    }
  })
}

test "a second invitation goes by the name and the seat that it leaves" with scenarios {
  play(() => {
    admin = with_sam_lee()
    admin.send(Server.people.invite(:member, "Lee", "lee@example.com", :government))
    seated =
      Server.people.invite(:member, "Sam Lee", "lee@example.com", each(:government, :opposition))
    expect admin.send(seated) fails e and e.message == taken
    admin.send(Server.people.invite(:member, "Sam Lee", "lee@example.com", none))
    expect admin.send(seated) fails e and e.message == taken
    admin.send(Server.people.invite(:member, "Lee", "lee@example.com", :government))
  })
}

test "anyone may join under a member's name, but can't be seated while that member is"
    with scenarios {
  play(() => {
    (admin, _) = (with_sam_lee(), joined("lee", calling_themselves: "Sam Lee"))
    seating = Server.seats.move(id_of(admin, "lee"), none, each(:government, :opposition))
    expect admin.send(seating) fails e and e.message == taken
    admin.send(Server.seats.move(id_of(admin, "sam"), :opposition, none))
    admin.send(seating)
  })
}

// ## Renaming

test "someone who is renamed can be seated, and then can't take the other's name" with scenarios {
  play(() => {
    (_, office, lee) = (with_sam_lee(), clerk(), joined("lee", calling_themselves: "Sam Lee"))
    id = id_of(office, "lee")
    rename(office, id, "Sam Lee (Westbury)")
    office.send(Server.seats.move(id, none, :government))
    expect rename(office, id, each("Sam Lee", " sam   lee ")) fails e and e.message == taken
    rename(office, id, "Sam LEE (Westbury)")
    expect lee.send(Server.account.me()).name == "Sam LEE (Westbury)"

    office.send(Server.seats.move(id, :government, none))
    rename(office, id, "Sam Lee")
  })
}

test "a new name is shown everywhere, and pairs and offers stay as they were" with scenarios {
  play(() => {
    (office, ann, bo) = sitting_week()
    pair_up(ann, bo, ["Roads"])
    offer(ann, bo, ["Ferries"])
    wait(6h)
    absences = bo.client.send(Server.absences.mine())
    rename(office, bo.id, "Bo Marsh")

    expect partners(ann) == ["Roads: Bo Marsh"] and first_pair(ann).value.partner == "Bo Marsh"
    expect ann.client.send(Server.offers.list()).sent.map(it => copy it.opponent) == ["Bo Marsh"]
    expect ann.client.send(Server.news.list()).map(it => copy it.partner) == ["Bo Marsh"]
    history = office.send(Server.report.on_vote(listed_vote(office, "Roads").id)).history
    expect history.map(it => "{it.by}: {it.government}, {it.opposition}")
      == ["Bo Marsh: Ann, Bo Marsh"]
    lines = office.send(Server.register.page(data_table.Query {})).rows
    expect lines.map(it => copy it.opposition) == ["Bo Marsh"]
    expect bo.client.send(Server.absences.mine()) == absences

    accept(bo, ann, ["Ferries"])
    for person in [copy ann, copy bo] {
      expect person.client.send(Server.pairs.cancel(first_pair(person))) fails e
        and e.message.starts_with("The cutoff has passed")
    }

    expect partners(bo) == ["Roads: Ann", "Ferries: Ann"]
  })
}

test "staff rename just those whom People lets them change, and a member renames nobody"
    with scenarios {
  play(() => {
    (ann, office, admin) = (member("Ann", :government), clerk(), signed_in("admin"))
    _ = (member("Bo", :opposition), invited("Cy", :clerk), invited("Di", :admin))
    (caller, allowed) = each<(TestClient, List<Text>)>(
      (copy ann.client, []),
      (office, ["Ann", "Bo"]),
      (copy admin, ["Ann", "Clerk", "Bo", "Cy", "Di"]),
    )

    for person in admin.send(Server.people.list()) {
      change = Edit.of(UserName(person.name), UserName("Dr {person.name}"))
      renaming = Server.people.rename(person.id, change)
      if allowed.has(person.name) {
        expect caller.send(renaming) == "Dr {person.name}"
      } else {
        expect caller.send(renaming) fails e and e.kind is :forbidden
      }
    }
  })
}

test "of clerks who give out one name at once, in whatever way, exactly one succeeds"
    with scenarios {
  play(() => {
    (office, admin, ann) = (clerk(), signed_in("admin"), member("Ann", :government))
    _ = joined("lee", calling_themselves: "sam lee")
    attempts = [
      office.new_call(Server.people.rename(ann.id, Edit.of(UserName("Ann"), UserName("SAM LEE")))),
      admin.new_call(Server.seats.move(id_of(admin, "lee"), none, :opposition)),
      admin.new_call(Server.people.invite(:member, "Sam Lee", "sam@example.com", :opposition)),
    ]

    simulate(only: [], () => {
      replies = tasks.map_index(attempts.size, i => attempts[i].send())
      expect replies.count(reply => reply.status() == 200) == 1
    })

    seated = admin.send(Server.people.list()).filter(it => it.side is not none)
    expect seated.count(it => it.name.lower_ascii() == "sam lee") == 1
  })
}

// ## On People

test "a clerk renames a member, and is told if the name won't do" with scenarios, test_tabs {
  play(() => {
    (_, _, office) = (with_sam_lee(), member("Bo", :opposition), clerk().open_tab("/people"))
    office.click("Change Bo")
    office.click("Rename")
    expect office.value("Their name") == "Bo"
    limits = "Enter a name of up to 100 characters."
    for (name, refusal) in [("  ", limits), ("é".repeat(101), limits), ("sam lee", taken)] {
      office.type("Their name", name)
      office.click("Save")
      expect office.has_text(css("dialog"), refusal)
    }

    name = each<Text>("Bo Marsh", "B{"é".repeat(99)}")
    office.type("Their name", name)
    office.click("Save")
    expect office.count(css("dialog")) == 0
    expect column(office, 1) == ["Admin", name, "Clerk", "Sam Lee"]
  })
}

test "the server refuses a name that's blank or too long, whatever the page sends" with scenarios {
  play(() => {
    (office, bo) = (clerk(), member("Bo", :opposition))
    call = office.new_call(Server.people.rename(bo.id, Edit.of(UserName("Bo"), UserName("Marsh"))))
    body = call.body.replace("Marsh", each<Text>("", " ", "a".repeat(101)))
    expect office.post(call.path, body).status() == 400
    expect office.post(call.path, call.body).status() == 200
  })
}
