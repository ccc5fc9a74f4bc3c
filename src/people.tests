import test_tabs { css, open_tab }
import server/scenarios { anonymous, checkpoint }
import ../share/period { jan }
import ./helpers/company { record, set_up_in_january }
import ./helpers/screens { sign_in_by_form }
import ./helpers/users { id_of, invited, mailed_code, signed_in }
import ./main { play }
import ./people
import ./reset

test "an admin invites an accountant, demotes them, and disables them" with scenarios, test_tabs {
  play(() => {
    (office, since) = (signed_in("admin").open_tab("/account"), checkpoint())
    office.click("Account")
    office.click("People")
    office.type("Their name", "ann")
    office.type("Their email", "ann@example.com")
    office.type("Their role", "accountant")
    office.click("Invite")
    anonymous().send(Server.reset.set_password(mailed_code("ann", since), "a-password"))

    ann = signed_in("ann")
    expect ann.send(Server.people.list()).size == 2
    office.click("Make ann@example.com foreman")
    expect ann.send(Server.people.list()) fails e and e.kind is :forbidden
    office.click("Disable ann@example.com")
    expect ann.send(Server.people.list()) fails e and e.kind is :signed_out
  })
}

test "an accountant can't give a role, or change their equals or an admin" with scenarios {
  play(() => {
    ((ann, _), _) = (invited("ann", :accountant), invited("bo", :accountant))
    inviting = Server.people.invite("cy", "cy@example.com", :accountant)
    expect ann.send(inviting) fails e and e.kind is :forbidden
    for person in ann.send(Server.people.list()) {
      expect ann.send(Server.people.set_disabled(person.id, true)) fails e and e.kind is :forbidden
    }
  })
}

test "an admin can disable another, even the first, but not themselves" with scenarios {
  play(() => {
    ((ann, ann_id), first) = (invited("ann", :admin), signed_in("admin"))
    ann.send(Server.people.set_disabled(id_of(ann, "admin"), true))
    expect first.send(Server.people.list()) fails e and e.kind is :signed_out
    expect ann.send(Server.people.set_disabled(ann_id, true)) fails e and e.kind is :forbidden
  })
}

test "a disabled foreman can only sign in once enabled again" with scenarios, test_tabs {
  play(() => {
    co = set_up_in_january()
    _ = record(co.ann, co.school, co.generator, jan(4))
    (office, tab) = (co.cleo.open_tab("/people"), open_tab("/", browser: "phone"))
    office.click("Disable ann@example.com")
    sign_in_by_form(tab, "ann", "a-password")
    expect tab.texts(css(".form-error")) == ["That account has been disabled."]

    office.click("Enable ann@example.com")
    sign_in_by_form(tab, "ann", "a-password")
    expect tab.texts(css(".stay-card header")) == ["GEN-01 20 kW generator $350.00 so far"]
  })
}
