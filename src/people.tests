import test_tabs { BrowserTab, css, open_tab }
import server/scenarios { TestClient, anonymous, becomes_true, checkpoint }
import ./account { mailed_code, signed_in }
import ./house { column }
import ./main { play }
import ./people
import ./reset
import ./roles { Role }

// Returns someone whom the admin has invited, and their account's id. They sign in by their name
// without its spaces.
pub fn invited(name: Str, role: Role = :member, side: Side? = none) -> (TestClient, Text) {
  (admin, since, login) = (signed_in("admin"), checkpoint(), name.replace(" ", ""))
  admin.send(Server.people.invite(role, name, "{login.lower_ascii()}@example.com", side))
  anonymous().send(Server.reset.set_password(mailed_code(login, since), "a-password"))
  (signed_in(login), id_of(admin, login))
}

pub fn id_of(clerk: TestClient, name: Str) -> Text {
  everyone = clerk.send(Server.people.list())
  copy (everyone.first_where(it => it.email == "{name.lower_ascii()}@example.com")
    else panic("not listed")).id
}

test "an admin invites someone as a clerk, demotes them, and disables them"
    with scenarios, test_tabs {
  play(() => {
    (office, since) = (signed_in("admin").open_tab("/account"), checkpoint())
    office.click("People")
    office.click("Invite someone")
    office.type("Their name", "ann")
    office.type("Their email", "ann@example.com")
    office.type("Their role", "clerk")
    office.click("Send invitation")
    office.click("Appoint")
    anonymous().send(Server.reset.set_password(mailed_code("ann", since), "a-password"))

    ann = signed_in("ann")
    expect ann.send(Server.people.list()).size == 2
    office.click("Change ann")
    office.click("Make member")
    expect ann.send(Server.people.list()) fails e and e.kind is :forbidden
    office.click("Change ann")
    office.click("Disable account")
    office.click("Disable")
    expect ann.send(Server.people.list()) fails e and e.kind is :signed_out
  })
}

test "clerks can't give a role, or change their equals or an admin" with scenarios {
  play(() => {
    ((ann, _), _) = (invited("ann", :clerk), invited("bo", :clerk))
    inviting = Server.people.invite(:clerk, "cy", "cy@example.com", none)
    expect ann.send(inviting) fails e and e.kind is :forbidden
    for person in ann.send(Server.people.list()) {
      expect ann.send(Server.people.set_disabled(person.id, true)) fails e and e.kind is :forbidden
    }
  })
}

test "an admin can disable another, even the first, but not themselves" with scenarios {
  play(() => {
    ((ann, ann_id), first) = (invited("ann", :admin), signed_in("admin"))
    ann.send(Server.people.set_disabled(id_of(ann, "admin"), true))
    expect first.send(Server.people.list()) fails e and e.kind is :signed_out
    expect ann.send(Server.people.set_disabled(ann_id, true)) fails e and e.kind is :forbidden
  })
}

const warning =
  "They'll be able to read why members are away, so they can never be seated afterwards."

test "someone whose appointment isn't confirmed can still be seated" with scenarios, test_tabs {
  play(() => {
    (_, office) = (invited("Cy"), signed_in("admin").open_tab("/people"))
    (choice, question) =
      each(("Make clerk", "Make Cy a clerk?"), ("Make admin", "Make Cy an admin?"))
    office.click("Change Cy")
    office.click(choice)
    expect office.is_visible(question) and office.is_visible(warning)
    office.click("Cancel")
    expect column(office, 3) == ["Admin", "No seat"]

    office.click("Change Cy")
    office.click("Seat with the Government")
    expect column(office, 3) == ["Admin", "Government"]
  })
}

test "a former clerk is offered no seat, and can be appointed again without a question"
    with scenarios, test_tabs {
  play(() => {
    (_, office) = (invited("Bo"), signed_in("admin").open_tab("/people"))
    office.click("Change Bo")
    office.click(each("Make clerk", "Make admin"))
    office.click("Appoint")
    office.click("Change Bo")
    office.click("Make member")
    expect column(office, 3) == ["Admin", "Former clerk"]

    office.click("Change Bo")
    expect office.texts(css("[role=menuitem]"))
      == ["Make clerk", "Make admin", "Rename", "Disable account"]
    office.click("Make clerk")
    expect column(office, 3) == ["Admin", "Clerk"]
    office.click("Change Bo")
    office.click("Make admin")
    expect column(office, 3) == ["Admin", "Admin"]
  })
}

test "a first invitation to be a clerk is only sent once it's confirmed" with scenarios, test_tabs {
  play(() => {
    (admin, since) = (signed_in("admin"), checkpoint())
    office = admin.open_tab("/people")
    invite_as_clerk(office, "Di")
    expect office.is_visible("Make Di a clerk?") and office.is_visible(warning)
    office.press("escape")
    expect admin.send(Server.people.list()).size == 1

    office.click("Send invitation")
    office.click("Appoint")
    expect column(office, 3) == ["Admin", "Clerk"]
    invite_as_clerk(office, "Di")
    expect becomes_true(20s, () => since.outgoing_calls("MAIL di@example.com").size == 2)
  })
}

fn invite_as_clerk(office: BrowserTab, name: Str) {
  office.click("Invite someone")
  office.type("Their name", name)
  office.type("Their email", "{name.lower_ascii()}@example.com")
  office.type("Their role", "clerk")
  office.click("Send invitation")
}
