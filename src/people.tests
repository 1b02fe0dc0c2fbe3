import test_tabs { open_tab }
import server/scenarios { TestClient, anonymous, checkpoint }
import ./account { mailed_code, sign_in_by_form, signed_in }
import ./main { play }
import ./people
import ./reset
import ./roles { Role }

// Returns someone whom the admin has invited, and their account's id.
pub fn invited(name: Str, role: Role = :storekeeper) -> (TestClient, Text) {
  (admin, since) = (signed_in("admin"), checkpoint())
  admin.send(Server.people.invite(name, "{name}@example.com", role))
  anonymous().send(Server.reset.set_password(mailed_code(name, since), "a-password"))
  (signed_in(name), id_of(admin, name))
}

fn id_of(staff: TestClient, name: Str) -> Text {
  everyone = staff.send(Server.people.list())
  copy (everyone.first_where(it => it.email == "{name}@example.com") else panic("not listed")).id
}

test "an admin invites someone as a manager, demotes them, and disables them"
    with scenarios, test_tabs {
  play(() => {
    (office, since) = (signed_in("admin").open_tab("/account"), checkpoint())
    office.click("People")
    office.type("Their name", "ann")
    office.type("Their email", "ann@example.com")
    office.type("Their role", "manager")
    office.click("Invite")
    anonymous().send(Server.reset.set_password(mailed_code("ann", since), "a-password"))

    ann = signed_in("ann")
    expect ann.send(Server.people.list()).size == 2
    office.click("Change ann@example.com")
    office.click("Make storekeeper")
    expect ann.send(Server.people.list()) fails e and e.kind is :forbidden
    office.click("Change ann@example.com")
    office.click("Disable")
    expect ann.send(Server.people.list()) fails e and e.kind is :signed_out
  })
}

test "a manager withdraws an invitation, sends another, and disables and enables the account"
    with scenarios, test_tabs {
  play(() => {
    mia = invited("mia", :manager).0
    (inviting, since) = (Server.people.invite("sam", "sam@example.com", :storekeeper), checkpoint())
    mia.send(inviting)
    (first_code, office) = (mailed_code("sam", since), mia.open_tab("/people"))
    for button in ["Change sam@example.com", "Withdraw the invitation"] { office.click(button) }
    expect not office.screen().contains("sam@example.com")
    expect anonymous().send(Server.reset.set_password(first_code, "a-password")) fails e
      and e.message == "This link has been used or has expired."

    since_withdrawal = checkpoint()
    mia.send(inviting)
    anonymous().send(Server.reset.set_password(mailed_code("sam", since_withdrawal), "a-password"))

    office.reload()
    for button in ["Change sam@example.com", "Disable"] { office.click(button) }
    tab = open_tab("/", browser: "sam's phone")
    sign_in_by_form(tab, "sam", "a-password")
    expect tab.is_visible("That account has been disabled.")

    for button in ["Change sam@example.com", "Enable"] { office.click(button) }
    sign_in_by_form(tab, "sam", "a-password")
    expect tab.is_visible("Monthly counts")
  })
}

test "a manager can't give a role, or change their equals or an admin" with scenarios {
  play(() => {
    ((ann, _), _) = (invited("ann", :manager), invited("bo", :manager))
    inviting = Server.people.invite("cy", "cy@example.com", :manager)
    expect ann.send(inviting) fails e and e.kind is :forbidden
    for person in ann.send(Server.people.list()) {
      expect ann.send(Server.people.set_disabled(person.id, true)) fails e and e.kind is :forbidden
    }
  })
}

test "an admin can disable another, even the first, but not themselves" with scenarios {
  play(() => {
    ((ann, ann_id), first) = (invited("ann", :admin), signed_in("admin"))
    ann.send(Server.people.set_disabled(id_of(ann, "admin"), true))
    expect first.send(Server.people.list()) fails e and e.kind is :signed_out
    expect ann.send(Server.people.set_disabled(ann_id, true)) fails e and e.kind is :forbidden
  })
}
