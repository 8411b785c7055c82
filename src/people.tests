import test_tabs { css }
import server/scenarios { anonymous, checkpoint }
import ./account
import ./helpers/accounts { id_of, invited, mailed_code, signed_in }
import ./main { play }
import ./people
import ./reset
import ./roles { Role }

test "an admin invites a planner, promotes them, and disables them" with scenarios, test_tabs {
  play(() => {
    (office, since) = (signed_in("admin").open_tab("/"), checkpoint())
    office.click("People")
    office.type("Their name", "ann")
    office.type("Their email", "ann@example.com")
    office.click("Invite")
    anonymous().send(Server.reset.set_password(mailed_code("ann", since), "a-password"))

    ann = signed_in("ann")
    expect ann.send(Server.account.me())?.allowed == some([:see_works, :plan])
    office.click("Make ann@example.com supervisor")
    expect ann.send(Server.account.me())?.allowed == some([:see_works, :decide])
    office.type("Find someone", "ANN@")
    expect office.texts(css(".person small")) == ["Supervisor · ann@example.com"]
    office.click("Disable ann@example.com")
    expect ann.send(Server.people.list()) fails e and e.kind is :signed_out
  })
}

test "only an admin can invite someone, give a role or disable an account" with scenarios {
  play(() => {
    (ann, ann_id) = invited("ann", each(Role.resident, Role.planner, Role.supervisor))
    inviting = Server.people.invite("cy", "cy@example.com", :resident)
    expect ann.send(inviting) fails e and e.kind is :forbidden
    expect ann.send(Server.people.set_role(ann_id, :admin)) fails e and e.kind is :forbidden
    expect ann.send(Server.people.set_disabled(invited("bo").1, true)) fails e
      and e.kind is :forbidden
  })
}

test "an admin can disable another, even the first, but not themselves" with scenarios {
  play(() => {
    ((ann, ann_id), first) = (invited("ann", :admin), signed_in("admin"))
    ann.send(Server.people.set_disabled(id_of(ann, "admin"), true))
    expect first.send(Server.people.list()) fails e and e.kind is :signed_out
    expect ann.send(Server.people.set_disabled(ann_id, true)) fails e and e.kind is :forbidden
  })
}
