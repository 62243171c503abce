import test_tabs { css, open_tab }
import server/scenarios { TestClient, anonymous, checkpoint, wait }
import ../share/days { march }
import ./account { mailed_code, sign_in_by_form, signed_in }
import ./farm
import ./main { play }
import ./people
import ./reset
import ./test_farm { on_farm }

// Returns someone whom the manager has invited, and their account's id.
pub fn invited(name: Str, role: Role = :skipper) -> (TestClient, Text) {
  (manager, since) = (signed_in("manager"), checkpoint())
  manager.send(Server.people.invite(name, "{name.lower_ascii()}@example.com", role))
  anonymous().send(Server.reset.set_password(mailed_code(name, since), "a-password"))
  (signed_in(name), id_of(manager, name))
}

fn id_of(staff: TestClient, name: Str) -> Text {
  everyone = staff.send(Server.people.list())
  copy (everyone.first_where(it => it.email == "{name.lower_ascii()}@example.com")
    else panic("not listed")).id
}

test "a manager invites a yard lead, changes their role, and disables them"
    with scenarios, test_tabs {
  play(() => {
    (office, since) = (signed_in("manager").open_tab("/"), checkpoint())
    office.click("Crew")
    office.type("Their name", "ann")
    office.type("Their email", "ann@example.com")
    office.type("Their role", "Yard lead")
    office.click("Invite")
    anonymous().send(Server.reset.set_password(mailed_code("ann", since), "a-password"))

    ann = signed_in("ann")
    expect ann.send(Server.account.me()).role is :yard_lead
    office.click("Change ann")
    office.click("Make skipper")
    expect ann.send(Server.account.me()).role is :skipper
    office.click("Change ann")
    office.click("Disable")
    expect ann.send(Server.account.me()) fails e and e.kind is :signed_out
  })
}

test "only a manager can invite someone or give a role" with scenarios {
  play(() => {
    ((ann, _), (_, bo_id)) = (invited("ann", each(:skipper, :yard_lead)), invited("bo"))
    inviting = Server.people.invite("cy", "cy@example.com", :skipper)
    expect ann.send(inviting) fails e and e.kind is :forbidden
    expect ann.send(Server.people.set_role(bo_id, :yard_lead)) fails e and e.kind is :forbidden
    expect ann.send(Server.people.set_disabled(bo_id, true)) fails e and e.kind is :forbidden
  })
}

test "a manager can disable another, even the first, but not themselves" with scenarios {
  play(() => {
    ((ann, ann_id), first) = (invited("ann", :manager), signed_in("manager"))
    ann.send(Server.people.set_disabled(id_of(ann, "manager"), true))
    expect first.send(Server.people.list()) fails e and e.kind is :signed_out
    expect ann.send(Server.people.set_disabled(ann_id, true)) fails e and e.kind is :forbidden
  })
}

test "the first manager gives themselves a name" with scenarios, test_tabs {
  play(() => {
    manager = signed_in("manager")
    tab = manager.open_tab("/people")
    tab.click("Change Farm manager")
    tab.click("Rename")
    tab.type("New name", "Mara")
    tab.click("Save name")
    expect manager.send(Server.account.me()).name == "Mara"
  })
}

test "a screen that's left open by someone who is disabled is sent nothing more"
    with scenarios, test_tabs {
  play(() => {
    ((ann, ann_id), manager) = (invited("ann", :manager), signed_in("manager"))
    tab = ann.open_tab("/farm")
    _ = manager.send(Server.farm.add_area("Mill Cove"))
    wait(15s)
    manager.send(Server.people.set_disabled(ann_id, true))
    _ = manager.send(Server.farm.add_area("Salt Pond"))
    wait(1m)
    expect tab.received_text().contains("Mill Cove")
    expect not tab.received_text().contains("Salt Pond")
    expect tab.is_visible("Your session has ended.")
  })
}

test "a yard lead who is enabled again signs in with the same password, and signs a slip"
    with scenarios, test_tabs {
  on_farm(farm => {
    (office, tab) = (farm.mara.open_tab("/people"), open_tab("/", browser: "shed"))
    office.click("Change Lena")
    office.click("Disable")
    sign_in_by_form(tab, "lena", "a-password")
    expect tab.is_visible("Sign in") and not tab.is_visible("Your account")

    office.click("Change Lena")
    office.click("Enable")
    sign_in_by_form(tab, "lena", "a-password")
    id = farm.requested(farm.a1, march(1))
    tab.visit("/slips/{id}")
    tab.click("Sign for the dates")
    expect farm.slip(id).confirmed?.name == "Lena"
  })
}

test "an invitation that's withdrawn leaves the crew list, and its link sets no password"
    with scenarios, test_tabs {
  on_farm(farm => {
    since = checkpoint()
    farm.mara.send(Server.people.invite("Hal", "hal@example.com", :skipper))
    (code, office) = (mailed_code("Hal", since), farm.mara.open_tab("/people"))
    office.click("Change Hal")
    office.click("Withdraw invitation")
    expect office.texts(css(".list b")) == ["Farm manager", "Mara", "Lena", "Sam"]
    expect anonymous().send(Server.reset.set_password(code, "a-password")) fails _
    expect anonymous().send(Server.account.sign_in("hal@example.com", "a-password")) fails _
  })
}
