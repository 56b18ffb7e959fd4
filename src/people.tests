import test_tabs { open_tab }
import server/scenarios { TestClient, anonymous, checkpoint, wait }
import ./account { mailed_code, signed_in }
import ./main { play }
import ./people
import ./reset
import ./roles { Role }

// Returns someone whom the admin has invited, and their account's id.
pub fn invited(name: Str, role: Role = :client) -> (TestClient, Text) {
  (admin, since) = (signed_in("admin"), checkpoint())
  admin.send(Server.people.invite(name, "{name}@example.com", role))
  anonymous().send(Server.reset.set_password(mailed_code(name, since), "a-password"))
  (signed_in(name), id_of(admin, name))
}

fn id_of(staff: TestClient, name: Str) -> Text {
  everyone = staff.send(Server.people.list())
  copy (everyone.first_where(it => it.email == "{name}@example.com") else panic("not listed")).id
}

test "an admin invites someone as an analyst, demotes them, and disables them"
    with scenarios, test_tabs {
  play(() => {
    (office, since) = (signed_in("admin").open_tab("/account"), checkpoint())
    office.click("People")
    office.type("Their name", "ann")
    office.type("Their email", "ann@example.com")
    office.type("Their role", "analyst")
    office.click("Invite")
    anonymous().send(Server.reset.set_password(mailed_code("ann", since), "a-password"))

    ann = signed_in("ann")
    expect ann.send(Server.people.list()).size == 2
    office.click("Manage ann@example.com")
    office.click("Make client")
    expect ann.send(Server.people.list()) fails e and e.kind is :forbidden
    office.click("Manage ann@example.com")
    office.click("Disable")
    expect ann.send(Server.people.list()) fails e and e.kind is :signed_out
  })
}

test "staff can't give a role, or change their equals or an admin" with scenarios {
  play(() => {
    ((ann, _), _) = (invited("ann", :analyst), invited("bo", :analyst))
    inviting = Server.people.invite("cy", "cy@example.com", :analyst)
    expect ann.send(inviting) fails e and e.kind is :forbidden
    for person in ann.send(Server.people.list()) {
      expect ann.send(Server.people.set_disabled(person.id, true)) fails e and e.kind is :forbidden
    }
  })
}

test "an admin can disable another, even the first, but not themselves" with scenarios {
  play(() => {
    ((ann, ann_id), first) = (invited("ann", :admin), signed_in("admin"))
    ann.send(Server.people.set_disabled(id_of(ann, "admin"), true))
    expect first.send(Server.people.list()) fails e and e.kind is :signed_out
    expect ann.send(Server.people.set_disabled(ann_id, true)) fails e and e.kind is :forbidden
  })
}

test "a disabled admin can't come back by an invitation that they sent" with scenarios {
  play(() => {
    ((eve, eve_id), since) = (invited("eve", :admin), checkpoint())
    eve.send(Server.people.invite("spare", "spare@example.com", :admin))
    code = mailed_code("spare", since)
    signed_in("admin").send(Server.people.set_disabled(eve_id, true))
    expect anonymous().send(Server.reset.set_password(code, "a-password")) fails _
  })
}

type Offer = by_invitation | by_second_invitation | by_promotion

test "an offer of a staff role lasts exactly as long as the admin who made it" with scenarios {
  set_time_limit(3m)
  play(() => {
    (admin, (eve, eve_id), since) = (signed_in("admin"), invited("eve", :admin), checkpoint())
    admin.send(Server.people.invite("other", "other@example.com", :analyst))
    (offer, role) = (Offer.all[each(0..Offer.all.size)], each(Role.analyst, Role.admin))
    if offer is not :by_invitation {
      admin.send(Server.people.invite("new", "new@example.com", :client))
    }

    if offer is :by_promotion {
      eve.send(Server.people.set_role(id_of(eve, "new"), role))
    } else {
      eve.send(Server.people.invite("new", "new@example.com", role))
    }

    wait(1m)
    accepting = Server.reset.set_password(mailed_code("new", since), "a-password")
    is_in_time = each(false, true)
    if is_in_time { anonymous().send(accepting) }
    (eves_role, is_disabled) =
      each((Role.admin, true), (Role.analyst, false), (Role.client, false), (Role.admin, false))
    admin.send(Server.people.set_role(eve_id, eves_role))
    admin.send(Server.people.set_disabled(eve_id, is_disabled))
    _ = anonymous().post_call(accepting)

    everyone = admin.send(Server.people.list())
    stands = is_in_time or (eves_role is :admin and not is_disabled)
    expect everyone.any(it => it.name == "new" and it.role == role) == stands
    expect everyone.any(it => it.name == "other" and it.role is :analyst)
  })
}
