// The example in README.md, step by step. Its manager has the address that `play` gives them.
import test_tabs { BrowserTab, css, open_tab }
import server/scenarios { checkpoint }
import ./account { mailed_code, sign_in_by_form }
import ./main { play }

fn join(tab: BrowserTab, name: Str, code: Str) {
  tab.visit("/reset#{code}")
  tab.type("Password", "try-it-out")
  tab.click("Set password")
  tab.click("Sign in with it")
  sign_in_by_form(tab, name, "try-it-out")
}

test "the README's example goes from an empty farm to a release" with scenarios, test_tabs {
  play(() => {
    (tab, since) = (open_tab("/"), checkpoint())
    sign_in_by_form(tab, "manager", "a-password")

    tab.click("Farm")
    expect tab.value("Days underwater after drying") == "14"
    expect tab.value("Time zone") == "America/New_York"
    tab.type("New growing area", "Mill Cove")
    tab.click("Add area")
    tab.type("New line in Mill Cove", "A1")
    tab.click("Add line to Mill Cove")

    tab.click("Crew")
    for (name, role) in [("Lena", "Yard lead"), ("Sam", "Skipper")] {
      tab.type("Their name", name)
      tab.type("Their email", "{name.lower_ascii()}@example.com")
      tab.type("Their role", role)
      tab.click("Invite")
    }

    join(tab, "sam", mailed_code("Sam", since))
    tab.click("Request a harvest")
    tab.type("Line", "A1")
    tab.type("Count", "500")
    tab.click("Sign and send to the yard")

    join(tab, "lena", mailed_code("Lena", since))
    tab.click(css(".stub"))
    tab.click("Sign for the dates")

    tab.click("Your account")
    tab.click("Sign out")
    sign_in_by_form(tab, "manager", "a-password")
    tab.click(css(".stub"))
    tab.click("Sign and release")

    expect tab.texts(css(".paper h2, .serial b")) == ["Harvest release", "No. 0001"]
    expect tab.texts(css(".large dd")) == ["A1", "Mill Cove", "500", "Mon Mar 1, 2027"]
    expect tab.texts(css(".autograph")) == ["Sam", "Lena", "Farm manager"]
    expect tab.is_enabled("Print release")
  })
}
