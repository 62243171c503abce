// Names and reasons that can't be seen, or that differ only in what can't.
import test_tabs { BrowserTab, css }
import server/scenarios
import ../share/days { march }
import ./farm
import ./test_farm { on_farm, refusal }

with scenarios, test_tabs

const needs_name = "Enter a name of up to 60 characters."
const needs_reason = "Give a reason of up to 120 characters."

// Returns how many more times the screen then says `message`.
fn submit(tab: BrowserTab, field: Str, text: Str, button: Str, message: Str) -> Int {
  before = tab.screen().split_text(message).list().size
  tab.type(field, text)
  tab.click(button)
  tab.screen().split_text(message).list().size - before
}

test "each form refuses a name or a reason that's invisible, as it does a blank one" {
  text = each("\u{200b}", "\u{2060} \u{ad}", " ")
  on_farm(farm => {
    (lot, unsigned) = (farm.harvested(farm.a1), farm.requested(farm.b1, march(2)))
    _ = farm.close(farm.cove, march(1), none)
    tab = farm.mara.open_tab("/people")
    tab.type("Their email", "ann@example.com")
    expect submit(tab, "Their name", text, "Invite", needs_name) == 1
    tab.click("Change Lena")
    tab.click("Rename")
    expect submit(tab, "New name", text, "Save name", needs_name) == 1
    tab.click("Cancel")

    tab.visit("/farm")
    expect submit(tab, "New growing area", text, "Add area", needs_name) == 1
    expect submit(tab, "New line in Mill Cove", text, "Add line to Mill Cove", needs_name) == 1
    expect submit(tab, "Farm name", text, "Save settings", needs_name) == 1
    tab.click("Rename Mill Cove")
    expect submit(tab, "New name", text, "Save name", needs_name) == 1
    tab.click("Cancel")
    tab.click("Change A1")
    tab.click("Rename line")
    expect submit(tab, "New name", text, "Save name", needs_name) == 1
    tab.click("Cancel")

    tab.visit("/slips/{lot}")
    tab.type("Oysters delivered", "10")
    expect submit(tab, "Buyer", text, "Record delivery", needs_name) == 1
    expect submit(tab, "Why it's a false alarm", text, "Clear the recall", needs_reason) == 1

    tab.visit("/closures")
    tab.type("Growing area", "Salt Pond")
    expect submit(tab, "Reason", text, "Close area", needs_reason) == 1
    tab.click("Clear its recalls")
    expect submit(tab, "Why it's a false alarm", text, "Clear 1 recall", needs_reason) == 1

    yard = farm.lena.open_tab("/slips/{unsigned}")
    yard.click("Decline this request")
    expect submit(yard, "Reason to stamp on it", text, "Decline", needs_reason) == 1
    expect farm.slip(unsigned).stage is :with_yard and farm.recall(lot).status is :open
  })
}

test "a zero-width space doesn't make a line's name differ from another's" {
  on_farm(farm => {
    expect refusal(farm.mara, Server.farm.add_line(farm.cove, "A1\u{200b}"))
      == "There's already a line with that name."
  })
}

test "an accent or a joined emoji is kept as it was typed" {
  name = each("Zoë", "Zoe\u{308}", "\u{1f469}\u{200d}\u{1f33e}")
  on_farm(farm => {
    tab = farm.mara.open_tab("/farm")
    expect submit(tab, "New line in Salt Pond", name, "Add line to Salt Pond", needs_name) == 0
    expect farm.mara.send(Server.farm.areas())[1].lines.any(line => line.name == name)
  })
}
