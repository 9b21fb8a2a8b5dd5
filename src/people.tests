import test_tabs { css }
import server/scenarios { anonymous, checkpoint }
import ./main { play }
import ./reset
import ./helpers/accounts { id_of, invited, mailed_code, signed_in }
import ./helpers/company { Company }

test "an admin invites someone as an admin, demotes them, and disables them"
    with scenarios, test_tabs {
  play(() => {
    (office, since) = (signed_in("admin").open_tab("/account"), checkpoint())
    office.click("People")
    office.click("Invite someone")
    office.type("Their name", "ann")
    office.type("Their email", "ann@example.com")
    office.type("Their role", "Admin")
    office.click("Invite")
    anonymous().send(Server.reset.set_password(mailed_code("ann", since), "a-password"))

    ann = signed_in("ann")
    expect ann.send(Server.people.list()).size == 2
    office.click("Change ann@example.com")
    office.click("Make site manager")
    office.click("Change role")
    expect ann.send(Server.people.list()) fails e and e.kind is :forbidden
    office.click("Change ann@example.com")
    office.click("Disable")
    expect ann.send(Server.people.list()) fails e and e.kind is :signed_out
  })
}

test "only an admin invites people or gives roles" with scenarios {
  play(() => {
    (ann, ann_id) = invited("ann", each(:manager, :inspector))
    inviting = Server.people.invite("cy", "cy@example.com", :manager)
    expect ann.send(inviting) fails e and e.kind is :forbidden
    expect ann.send(Server.people.set_role(ann_id, :admin)) fails e and e.kind is :forbidden
  })
}

test "an admin can disable another, even the first, but not themselves" with scenarios {
  play(() => {
    ((ann, ann_id), first) = (invited("ann", :admin), signed_in("admin"))
    ann.send(Server.people.set_disabled(id_of(ann, "admin"), true))
    expect first.send(Server.people.list()) fails e and e.kind is :signed_out
    expect ann.send(Server.people.set_disabled(ann_id, true)) fails e and e.kind is :forbidden
  })
}

test "the table says who manages which sites" with scenarios, test_tabs {
  play(() => {
    tab = Company().admin.open_tab("/people")
    expect tab.texts(css("tbody tr > :nth-child(2)")) == ["Admin", "Inspector", "Site manager"]
    expect tab.texts(css("tbody tr > :nth-child(3)")) == ["All", "All", "Depot"]
  })
}
