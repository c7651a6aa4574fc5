import test_tabs { css }
import server/scenarios { anonymous, checkpoint }
import ./directing
import ./helpers/accounts { id_of, invited, mailed_code, signed_in }
import ./helpers/schools { School, small_school }
import ./main { play }
import ./people
import ./reset

test "a director invites another, demotes them, and disables them" with scenarios, test_tabs {
  play(() => {
    (office, since) = (signed_in("director").open_tab("/"), checkpoint())
    office.click("People")
    office.type("Their name", "ann")
    office.type("Their email", "ann@example.com")
    office.type("Their role", "director")
    office.click("Invite")
    anonymous().send(Server.reset.set_password(mailed_code("ann", since), "a-password"))

    ann = signed_in("ann")
    expect ann.send(Server.people.list()).size == 2
    office.click("Change ann@example.com")
    office.click("Make leader")
    expect ann.send(Server.people.list()) fails e and e.kind is :forbidden
    office.click("Change ann@example.com")
    office.click("Disable")
    expect ann.send(Server.people.list()) fails e and e.kind is :signed_out
  })
}

test "a leader can't invite, give a role or disable anyone" with scenarios {
  play(() => {
    ((ann, ann_id), (_, bo_id)) = (invited("ann"), invited("bo"))
    inviting = Server.people.invite("cy", "cy@example.com", :leader)
    expect ann.send(inviting) fails e and e.kind is :forbidden
    expect ann.send(Server.people.set_role(ann_id, :director)) fails e and e.kind is :forbidden
    expect ann.send(Server.people.set_disabled(bo_id, true)) fails e and e.kind is :forbidden
  })
}

test "a director can disable another, even the first, but not themselves" with scenarios {
  play(() => {
    ((ann, ann_id), first) = (invited("ann", :director), signed_in("director"))
    ann.send(Server.people.set_disabled(id_of(ann, "director"), true))
    expect first.send(Server.people.list()) fails e and e.kind is :signed_out
    expect ann.send(Server.people.set_disabled(ann_id, true)) fails e and e.kind is :forbidden
  })
}

test "a section stays in the parade when its leader's invitation is withdrawn"
    with scenarios, test_tabs {
  play(() => {
    School { director, eagle, .. } = small_school()
    director.send(Server.people.invite("cy", "cy@example.com", :leader))
    director.send(Server.directing.hand_over(eagle, id_of(director, "cy")))
    office = director.open_tab("/people")
    expect office.texts(css(".leads"))
      == ["Leads Opening", "Leads Baianas, Veterans", "Leads Bateria", "Leads Eagle"]
    office.click("Change cy@example.com")
    office.click("Withdraw invitation")
    office.visit("/sections/{eagle}")
    expect office.has_text(css("hgroup"), "Number 4 of 5, led by nobody yet.")
  })
}
