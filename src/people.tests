import test_tabs { css }
import server/scenarios { TestClient, anonymous, checkpoint, wait }
import ./account { address_of, mailed_code, signed_in }
import ./main { play }
import ./people
import ./reset
import ./roles { Role }

// Returns someone whom the admin has invited, and their account's id.
pub fn invited(name: Str, role: Role = :exhibitor) -> (TestClient, Text) {
  (admin, since) = (signed_in("admin"), checkpoint())
  admin.send(Server.people.invite(name, address_of(name), role))
  anonymous().send(Server.reset.set_password(mailed_code(name, since), "a-password"))
  (signed_in(name), id_of(admin, name))
}

fn id_of(staff: TestClient, name: Str) -> Text {
  everyone = staff.send(Server.people.list())
  copy (everyone.first_where(it => it.email == address_of(name)) else panic("not listed")).id
}

test "an admin invites someone as staff, demotes them, and disables them"
    with scenarios, test_tabs {
  play(() => {
    (office, since) = (signed_in("admin").open_tab("/account"), checkpoint())
    office.click("People")
    office.click("Invite someone")
    office.type("Their name, or an exhibitor's company", "ann")
    office.type("Their email", "ann@example.com")
    office.type("Their role", "Sales")
    office.click("Invite")
    anonymous().send(Server.reset.set_password(mailed_code("ann", since), "a-password"))

    ann = signed_in("ann")
    expect ann.send(Server.people.list()).size == 2
    office.reload()
    expect office.texts(css("tbody tr"))
      == ["Admin admin@example.com Admin Active", "ann ann@example.com Sales Active"]
    office.click("Change ann@example.com")
    office.click("Change role to Exhibitor")
    expect ann.send(Server.people.list()) fails e and e.kind is :forbidden
    office.click("Change ann@example.com")
    office.click("Disable")
    expect ann.send(Server.people.list()) fails e and e.kind is :signed_out
  })
}

test "staff can't give a role, or change their equals or an admin" with scenarios {
  play(() => {
    ((ann, _), _) = (invited("ann", :sales), invited("bo", :sales))
    inviting = Server.people.invite("cy", "cy@example.com", :sales)
    expect ann.send(inviting) fails e and e.kind is :forbidden
    for person in ann.send(Server.people.list()) {
      expect ann.send(Server.people.set_disabled(person.id, true)) fails e and e.kind is :forbidden
    }
  })
}

test "an admin can disable another, even the first, but not themselves" with scenarios {
  play(() => {
    ((ann, ann_id), first) = (invited("ann", :admin), signed_in("admin"))
    ann.send(Server.people.set_disabled(id_of(ann, "admin"), true))
    expect first.send(Server.people.list()) fails e and e.kind is :signed_out
    expect ann.send(Server.people.set_disabled(ann_id, true)) fails e and e.kind is :forbidden
  })
}

test "the fire officer outranks sales staff, but can't manage anyone" with scenarios {
  play(() => {
    ((officer, _), (_, sam_id)) = (invited("fay", :fire_officer), invited("sam", :sales))
    expect officer.send(Server.people.list()) fails e and e.kind is :forbidden
    expect officer.send(Server.people.set_disabled(sam_id, true)) fails e and e.kind is :forbidden
    expect officer.send(Server.people.invite("cy", "cy@example.com", :exhibitor)) fails e
      and e.kind is :forbidden
  })
}

type Ending = withdrawn | disabled | invited_again | expired

test "an invitation's link stops working once the invitation has ended" with scenarios {
  play(() => {
    (admin, since) = (signed_in("admin"), checkpoint())
    admin.send(Server.people.invite("Cove", address_of("Cove"), :exhibitor))
    (code, id) = (mailed_code("Cove", since), id_of(admin, "Cove"))
    match each(Ending.all) {
      :withdrawn => admin.send(Server.people.withdraw(id))
      :disabled => admin.send(Server.people.set_disabled(id, true))
      :invited_again => admin.send(Server.people.invite("Cove", address_of("Cove"), :fire_officer))
      :expired => wait(170h)
    }

    expect anonymous().send(Server.reset.set_password(code, "a-password")) fails e
      and e.kind is :invalid
  })
}
