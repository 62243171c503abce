import test_tabs { css }
import server/scenarios
import ../share/days { march }
import ./account { signed_in }
import ./main { play }
import ./test_farm { on_farm, refusal }
import ./slips

with scenarios

test "a manager adds areas, but not the same one twice" with test_tabs {
  play(() => {
    tab = signed_in("manager").open_tab("/farm")
    for name in ["Salt Pond", "Mill Cove", "mill cove"] {
      tab.type("New growing area", name)
      tab.click("Add area")
    }

    expect tab.is_visible("There's already an area with that name.")
    expect tab.texts(css(".stack h2")) == ["Mill Cove", "Salt Pond"]
  })
}

test "a manager adds lines, renames one and retires another" with test_tabs {
  play(() => {
    manager = signed_in("manager")
    _ = manager.send(Server.farm.add_area("Cove"))
    tab = manager.open_tab("/farm")
    for name in ["A10", "A2", "A1"] {
      tab.type("New line in Cove", name)
      tab.click("Add line to Cove")
    }

    tab.click("Change A1")
    tab.click("Rename line")
    tab.type("New name", "a2")
    tab.click("Save name")
    expect tab.is_visible("There's already a line with that name.")
    tab.type("New name", "A3")
    tab.click("Save name")
    expect tab.texts(css(".line-chips button")) == ["A2", "A3", "A10"]

    tab.click("Change A2")
    tab.click("Retire line")
    expect tab.texts(css(".retired")) == ["A2"]
  })
}

test "a line can't be retired while a slip is waiting to use it" {
  on_farm(farm => {
    (id, retiring) = (farm.requested(farm.a1, march(1)), Server.farm.set_retired(farm.a1, true))
    expect refusal(farm.mara, retiring)
      == "A1 still has an unused slip. Withdraw or harvest that first."
    farm.sam.send(Server.slips.withdraw(farm.seen(id)))
    expect refusal(farm.mara, retiring) == ""
  })
}

test "no control or ignorable character makes a name differ, wherever it is" {
  var db = State {}
  save_area(edit db, "first", Area { name: "Zoë 1" })
  save_line(edit db, "first", Line { name: "Zoë 1", area_id: "first" })
  for (first, last) in inputs.controls_and_ignorables {
    for code in first..=last {
      c = Char.of(u32(code)) else never
      for name in ["{c} zoë 1", "Zoe{c}\u{308} 1", "Zoë {c}1", "Zoë 1 {c}"] {
        expect save_area(edit db, "second", Area { name }) fails _
        expect save_line(edit db, "second", Line { name, area_id: "first" }) fails _
      }
    }
  }

  for name in ["Zoe 1", "Zoë1"] { save_line(edit db, name, Line { name, area_id: "first" }) }
}
