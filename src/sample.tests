import test_tabs { css }
import server/scenarios
import ./account { signed_in }
import ./main { play }
import ./people
import ./test_farm { refusal }

with scenarios

test "a new manager loads the sample, and signs in as one of its crew" with test_tabs {
  play(() => {
    manager = signed_in("manager")
    tab = manager.open_tab("/")
    tab.click("Load a sample farm")
    expect tab.texts(css(".stats dd")) == ["0", "0", "3 of 9", "1"]
    expect refusal(manager, Server.sample.load())
      == "The sample can only be loaded before the farm has any areas."

    tab.click("Crew")
    tab.click("Try out Linh Tran")
    tab.click("Choose their password")
    tab.type("Password", "a-password")
    tab.click("Set password")
    tab.click("Sign in with it")
    tab.type("Email", "linh@sample.invalid")
    tab.type("Password", "a-password")
    tab.click("Sign in")
    expect tab.is_visible("Yard lead")
  })
}

test "a manager can't get the code of anyone whom they invite, however the address is written" {
  mailbox = each("lena", "linh", " linh")
  domain = each("sample.invalid", "SAMPLE.invalid", "sample.invalid ", "sample.invalid.")
  play(() => {
    manager = signed_in("manager")
    manager.send(Server.people.invite("Lena", "lena@example.com", :yard_lead))
    _ = refusal(manager, Server.people.invite("Linh Tran", "{mailbox}@{domain}", :yard_lead))
    for person in manager.send(Server.people.list()) {
      expect manager.send(Server.sample.crew_code(person.id)) fails e and e.kind is :forbidden
    }
  })
}

test "a manager can't make up a yard lead to sign as" {
  play(() => {
    manager = signed_in("manager")
    expect refusal(manager, Server.people.invite("Lena", "lena@sample.invalid", :yard_lead))
      == "That address is only for the sample farm. Use one that gets their mail."
  })
}
