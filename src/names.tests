import server/scenarios { TestClient, becomes_true, checkpoint, consistently }
import ./account { joined, signed_in }
import ./main { play }
import ./people { id_of }
import ../share/sides { Side }
import ./seats

const taken = "“Sam Lee” already has a seat, and two members can't have the same name."

// Returns the admin, who has invited Sam Lee to the Opposition.
fn with_sam_lee() -> TestClient {
  admin = signed_in("admin")
  admin.send(Server.people.invite(:member, "Sam Lee", "sam@example.com", :opposition))
  admin
}

test "nobody is invited to a seat under a seated member's name" with scenarios {
  play(() => {
    (admin, since) = (with_sam_lee(), checkpoint())
    before = admin.send(Server.people.list())
    (name, side) = each<(Text, Side)>(("Sam Lee", :opposition), ("sam  LEE", :government))
    expect admin.send(Server.people.invite(:member, name, "lee@example.com", side)) fails e
      and e.message == taken
    expect admin.send(Server.people.list()) == before
    expect consistently(20s, () => since.outgoing_calls("MAIL lee@example.com").is_empty())

    for count in 1..=2 {
      admin.send(Server.people.invite(:member, "Sam Lee (Eastbury)", "lee@example.com", side))
      expect becomes_true(20s, () => since.outgoing_calls("MAIL lee@example.com").size == count)
    }
  })
}

test "a second invitation goes by the name and the seat that it leaves" with scenarios {
  play(() => {
    admin = with_sam_lee()
    admin.send(Server.people.invite(:member, "Lee", "lee@example.com", :government))
    seated =
      Server.people.invite(:member, "Sam Lee", "lee@example.com", each(:government, :opposition))
    expect admin.send(seated) fails e and e.message == taken
    admin.send(Server.people.invite(:member, "Sam Lee", "lee@example.com", none))
    expect admin.send(seated) fails e and e.message == taken
    admin.send(Server.people.invite(:member, "Lee", "lee@example.com", :government))
  })
}

test "anyone may join under a member's name, but can't be seated while that member is"
    with scenarios {
  play(() => {
    (admin, _) = (with_sam_lee(), joined("lee", calling_themselves: "Sam Lee"))
    seating = Server.seats.move(id_of(admin, "lee"), none, each(:government, :opposition))
    expect admin.send(seating) fails e and e.message == taken
    admin.send(Server.seats.move(id_of(admin, "sam"), :opposition, none))
    admin.send(seating)
  })
}
