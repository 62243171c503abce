// Names and reasons that can't be seen, or that differ only in what can't.
import calls { ExportCall }
import test_tabs { BrowserTab }
import extra/data_table { Query }
import server/scenarios { TestClient }
import ../share/days { march }
import ./deliveries
import ./farm
import ./logbook
import ./people
import ./recalls
import ./test_farm { on_farm, refusal }

with scenarios, test_tabs

const needs_name = "Enter a name of up to 60 characters."
const needs_reason = "Give a reason of up to 120 characters."

// Only this form can have given the message, since the screen didn't have it before.
fn expect_refusal(tab: BrowserTab, field: Str, text: Str, button: Str, message: Str) {
  expect not tab.screen().contains(message)
  tab.type(field, text)
  tab.click(button)
  expect tab.screen().contains(message)
  tab.close()
}

fn opened(person: TestClient, address: Str, clicks: [Str] = []) -> BrowserTab {
  tab = person.open_tab(address)
  for target in clicks { tab.click(target) }
  tab
}

test "each form refuses a name that's invisible, as it does a blank one" {
  text = each("\u{200b}", "\u{2060} \u{ad}", " ")
  on_farm(farm => {
    for (field, button) in [
      ("New growing area", "Add area"),
      ("New line in Mill Cove", "Add line to Mill Cove"),
      ("Farm name", "Save settings"),
    ] {
      expect_refusal(opened(farm.mara, "/farm"), field, text, button, needs_name)
    }

    for tab in [
      opened(farm.mara, "/farm", clicks: ["Rename Mill Cove"]),
      opened(farm.mara, "/farm", clicks: ["Change A1", "Rename line"]),
      opened(farm.mara, "/people", clicks: ["Change Lena", "Rename"]),
    ] {
      expect_refusal(tab, "New name", text, "Save name", needs_name)
    }

    crew = opened(farm.mara, "/people")
    crew.type("Their email", "ann@example.com")
    expect_refusal(crew, "Their name", text, "Invite", needs_name)
    lot = opened(farm.sam, "/slips/{farm.harvested(farm.a1)}")
    lot.type("Oysters delivered", "10")
    expect_refusal(lot, "Buyer", text, "Record delivery", needs_name)
    expect farm.lot(1).deliveries == []
  })
}

test "each form refuses a reason that's invisible, as it does a blank one" {
  text = each("\u{200b}", "\u{2060} \u{ad}", " ")
  on_farm(farm => {
    (lot, unsigned) = (farm.harvested(farm.a1), farm.requested(farm.b1, march(2)))
    _ = farm.close(farm.cove, march(1), none)
    slip = opened(farm.mara, "/slips/{lot}")
    expect_refusal(slip, "Why it's a false alarm", text, "Clear the recall", needs_reason)
    entry = opened(farm.mara, "/closures", clicks: ["Clear its recalls"])
    expect_refusal(entry, "Why it's a false alarm", text, "Clear 1 recall", needs_reason)
    closing = opened(farm.mara, "/closures")
    closing.type("Growing area", "Salt Pond")
    expect_refusal(closing, "Reason", text, "Close area", needs_reason)
    yard = opened(farm.lena, "/slips/{unsigned}", clicks: ["Decline this request"])
    expect_refusal(yard, "Reason to stamp on it", text, "Decline", needs_reason)
    expect farm.slip(unsigned).stage is :with_yard and farm.recall(lot).status is :open
  })
}

test "a zero-width space doesn't make a line's name differ from another's" {
  on_farm(farm => {
    expect refusal(farm.mara, Server.farm.add_line(farm.cove, "A1\u{200b}"))
      == "There's already a line with that name."
  })
}

test "a zero-width space doesn't hide a line from the logbook's search" {
  on_farm(farm => {
    for name in ["C\u{200b}1", "C12"] {
      _ = farm.requested(farm.mara.send(Server.farm.add_line(farm.cove, name)), march(2))
    }

    expect farm.sam.send(Server.logbook.page(Query { search: "c1" })).rows.map(it => it.id) == [1]
  })
}

test "an accent or a joined emoji is kept as it was typed" {
  name = each("Zoë", "Zoe\u{308}", "\u{1f469}\u{200d}\u{1f33e}")
  on_farm(farm => {
    tab = farm.mara.open_tab("/farm")
    tab.type("New line in Salt Pond", name)
    tab.click("Add line to Salt Pond")
    expect farm.mara.send(Server.farm.areas())[1].lines.any(line => line.name == name)
  })
}

test "the server refuses an invisible name or reason that's sent without the page" {
  on_farm(farm => {
    _ = farm.harvested(farm.a1)
    _ = farm.close(farm.cove, march(1), none)
    expect is_refused_unseen(farm.mara, Server.farm.add_area("TEXT"))
    expect is_refused_unseen(farm.mara, Server.people.invite("TEXT", "ann@example.com", :skipper))
    expect is_refused_unseen(farm.mara, Server.deliveries.record(1, "TEXT", 10, march(1)))
    expect is_refused_unseen(farm.mara, Server.recalls.clear(farm.seen_recall(1), "TEXT"))
  })
}

fn is_refused_unseen<T: Owned>(person: TestClient, call: ExportCall<T>) -> Bool {
  unseen = ExportCall { ..call, body: call.body.replace("TEXT", "\u{200b}") }
  refusal(person, unseen) != ""
    and person.post_call(unseen).status() < 500
    and refusal(person, call) == ""
}
