import test_tabs { becomes_true, css }
import server/scenarios { wait }
import ../share/days { february, march }
import ./test_farm { on_farm }
import ./dryings

with scenarios, test_tabs

test "a slip goes from hand to hand, and becomes a numbered release" {
  on_farm(farm => {
    _ = farm.dry(farm.a1, february(9), february(11))
    address = "/slips/{farm.requested(farm.a1, march(1))}"
    (sam, lena) = (farm.sam.open_tab(address), farm.lena.open_tab(address))
    expect sam.texts(css(".large dd")) == ["A1", "Mill Cove", "500", "Mon Mar 1, 2027"]
    expect sam.texts(css(".handling dd"))
      == ["Feb 9, 2027", "Feb 11, 2027", "14 days", "Feb 25, 2027"]
    expect sam.texts(css("main button")) == ["Withdraw"]

    lena.click("Sign for the dates")
    farm.mara.open_tab(address).click("Sign and release")
    expect becomes_true(15s, () => sam.is_visible("No. 0001"))
    expect sam.texts(css(".autograph")) == ["Sam", "Lena", "Mara"]
    expect sam.texts(css(".signatures small"))[0] == "Mar 1, 2027, 4:00 AM"
    expect sam.is_enabled("Print release")

    sam.type("Oysters landed", "480")
    sam.click("Log the harvest")
    expect sam.texts(css(".stamp strong, .stamp p")) == ["Harvested", "480 landed."]
  })
}

test "a manager whose screen is behind is told that the slip is void, and sees the stamp" {
  on_farm(farm => {
    tab = farm.mara.open_tab("/slips/{farm.confirmed(farm.a1, march(2))}")
    tab.set_network(:late_request(2s))
    tab.click("Sign and release")
    _ = farm.dry(farm.a1, march(1), none)
    reason =
      "The cages were lifted on Mon Mar 1. The 14-day wait allows no harvest before Mon Mar 15."
    expect becomes_true(15s, () => tab.is_visible("This slip is void. {reason}"))
    expect becomes_true(
      15s,
      () => tab.texts(css(".stamp strong, .stamp p")) == ["Void: line dried", reason],
    )
    expect tab.texts(css(".serial b")) == ["No. ____"]
  })
}

test "a release is signed once, whatever the network does" {
  on_farm(farm => {
    tab = farm.mara.open_tab("/slips/{farm.confirmed(farm.a1, march(2))}")
    tab.set_network(each(:lost_request(1), :lost_reply(1), :repeat(5s)))
    tab.click("Sign and release")
    wait(45s)
    expect tab.is_visible("No. 0001") and not tab.screen().contains("already")
    expect farm.slip(farm.released(farm.a2, march(2))).release_number == 2
  })
}

test "a release that's on hold says so, and afterward shows the newer drying" {
  on_farm(farm => {
    id = farm.released(farm.a1, march(20))
    lift = farm.dry(farm.a1, february(28), none)
    tab = farm.sam.open_tab("/slips/{id}")
    expect tab.texts(css(".stamp strong")) == ["On hold"]
    expect tab.is_visible("Don't harvest on this slip.")

    _ = farm.sam.send(Server.dryings.record_return(lift.id, march(1)))
    expect becomes_true(15s, () => tab.has_text(css(".stamp"), "a yard lead has to sign"))
    expect tab.has_text(css(".correction"), "allows no harvest before Mon Mar 15.")
    expect tab.is_visible("Don't harvest on this slip.")

    farm.reconfirm(id)
    expect becomes_true(15s, () => tab.count(css(".stamp, .correction")) == 0)
    expect tab.has_text(css(".small-print"), "Good only on Sat Mar 20, 2027.")
  })
}

test "a yard lead is shown the new dates, and signs for them" {
  on_farm(farm => {
    id = farm.released(farm.a1, march(20))
    _ = farm.dry(farm.a1, february(26), february(27))
    tab = farm.lena.open_tab("/slips/{id}")
    expect tab.texts(css("main button")) == ["Print a copy", "Sign for the new dates"]
    expect tab.texts(css(".new-dates")) == [
      "The line was lifted on Fri Feb 26. The cages went back in the water on Sat Feb 27. The 14-day wait allows no harvest before Sat Mar 13.",
    ]

    tab.click("Sign for the new dates")
    expect tab.texts(css(".signed-again span")) == ["Lena"]
    expect tab.texts(css("main button")) == ["Print release"]
  })
}

test "only a manager is offered a landing on a void release, and then everyone sees it" {
  on_farm(farm => {
    address = "/slips/{farm.released(farm.a1, march(1))}"
    _ = farm.close(farm.cove, march(1), march(4))
    for person in [farm.sam, farm.lena] {
      expect not person.open_tab(address).is_visible("Record a landing")
    }

    tab = farm.mara.open_tab(address)
    tab.click("Record a landing")
    for (typed, answer) in [
      ("0", "Enter a count from 1 to 1,000,000."),
      ("501", "This release only covers 500."),
    ] {
      tab.type("Oysters landed", typed)
      tab.click("Record the landing")
      expect tab.is_visible(answer) and tab.count(css(".landing")) == 0
    }

    tab.type("Oysters landed", "480")
    tab.click("Record the landing")
    expect not tab.is_visible("Record a landing")
    sam = farm.sam.open_tab(address)
    expect sam.texts(css(".stamp strong, .landing > *"))
      == ["Void: area closed", "Landed on a stopped release", "480", "Mara", "Mar 1, 2027, 4:00 AM"]
    sam.visit("/")
    expect sam.has_text(css(".alert"), "Mara has recorded 480 landed on it.")
  })
}

test "a yard lead declines one slip, and its skipper withdraws another" {
  on_farm(farm => {
    lena = farm.lena.open_tab("/slips/{farm.requested(farm.a1, march(2))}")
    lena.click("Decline this request")
    lena.type("Reason to stamp on it", "Not to size")
    lena.click("Decline")
    expect lena.texts(css(".stamp strong, .stamp p")) == ["Declined", "Not to size"]

    sam = farm.sam.open_tab("/slips/{farm.released(farm.a1, march(2))}")
    sam.click("Withdraw")
    sam.click("Withdraw it")
    expect sam.texts(css(".stamp strong")) == ["Withdrawn"]
  })
}
