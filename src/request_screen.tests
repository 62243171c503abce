import test_tabs { css }
import time { Date }
import server/scenarios { wait }
import ../share/days { february, march }
import ./slips
import ./test_farm { on_farm }

with scenarios, test_tabs

const send = "Sign and send to the yard"

test "choosing a line fills in its last drying and its earliest eligible day" {
  on_farm(farm => {
    _ = farm.dry(farm.a1, february(18), february(20))
    _ = farm.dry(farm.a2, february(28), none)
    tab = farm.sam.open_tab("/request")
    tab.type("Line", "B1")
    expect tab.texts(css(".handling dd"))
      == ["None on record", "None on record", "14 days", "Any day"]
    expect tab.value("Harvest day") == "2027-03-01" and tab.texts(css("output")) == ["Salt Pond"]
    tab.type("Line", "A2")
    expect tab.texts(css(".handling dd"))
      == ["Feb 28, 2027", "Still up", "14 days", "Not yet known"]
    tab.type("Line", "A1")
    expect tab.texts(css(".handling dd"))
      == ["Feb 18, 2027", "Feb 20, 2027", "14 days", "Mar 6, 2027"]
    expect tab.value("Harvest day") == "2027-03-06"
    expect tab.is_disabled("Fri Mar 5: Waiting period")

    tab.click("Mon Mar 8: Clear to harvest")
    tab.type("Count", "2400")
    tab.type("Boat, buyer or note", "Skiff 2")
    tab.click(send)
    expect tab.address() == "/slips/1" and tab.is_visible("Skiff 2")
    expect tab.texts(css(".large dd")) == ["A1", "Mill Cove", "2,400", "Mon Mar 8, 2027"]
  })
}

test "a count of nothing and a day that's too soon are each explained" {
  on_farm(farm => {
    _ = farm.dry(farm.a1, february(18), february(20))
    tab = farm.sam.open_tab("/request?line={farm.a1}")
    tab.type("Count", "0")
    tab.click(send)
    expect tab.is_visible("Enter a count from 1 to 1,000,000.")
    tab.type("Count", "300")
    tab.type("Harvest day", "2027-03-05")
    tab.click(send)
    expect tab.has_text(css(".field-error"), "allows no harvest before Sat Mar 6.")
    expect tab.value("Count") == "300"
  })
}

test "a request makes one slip, even if its reply is lost" {
  on_farm(farm => {
    tab = farm.sam.open_tab("/request?line={farm.a1}&count=300")
    tab.set_network(each(:lost_request(1), :lost_reply(1), :repeat(5s)))
    tab.click(send)
    wait(45s)
    expect farm.sam.send(Server.slips.unused()).size == 1 and tab.address() == "/slips/1"
  })
}

test "a void slip can be requested again, for the line's next clear day" {
  on_farm(farm => {
    id = farm.requested(farm.a2, march(2))
    _ = farm.close(farm.cove, march(1), march(4))
    tab = farm.sam.open_tab("/slips/{id}")
    tab.click("Request it again")
    tab.click(send)
    expect tab.texts(css(".large dd")) == ["A2", "Mill Cove", "500", "Thu Mar 4, 2027"]
  })
}

test "a day that's typed before the line is chosen is the one that's requested" {
  on_farm(farm => {
    tab = farm.sam.open_tab("/request?count=300")
    tab.type("Harvest day", "2027-03-20")
    tab.type("Line", "A1")
    tab.click(send)
    expect farm.slip(1).day == march(20)
  })
}

type Input = dried_line | clear_line | typed_day | picked_day | count
type Inputs = List<Input> where it.size <= 6

test "in any order, the form keeps what was entered, and only suggests a day until then" (
  inputs: Inputs,
) {
  on_farm(farm => {
    _ = farm.dry(farm.a1, february(18), february(20))
    tab = farm.sam.open_tab("/request?line={farm.b1}")
    var suggested = march(1), chosen: Date? = none, count: Text = ""
    for input in inputs {
      match input {
        :dried_line => {
          tab.type("Line", "A1")
          suggested = march(6)
        }
        :clear_line => {
          tab.type("Line", "A2")
          suggested = march(1)
        }
        :typed_day => {
          tab.type("Harvest day", "2027-03-06")
          chosen = march(6)
        }
        :picked_day => {
          tab.click("Mon Mar 8: Clear to harvest")
          chosen = march(8)
        }
        :count => {
          tab.type("Count", "300")
          count = "300"
        }
      }

      expect tab.value("Harvest day") == "{chosen else suggested}" and tab.value("Count") == count
    }
  })
}

test "a request is for up to 120 days ahead, with a note of up to 120 characters" {
  (day, length, refused) = each(
    ("2027-06-29", 120, ""),
    ("2027-06-30", 120, "Choose a day in the next 120 days."),
    ("2027-06-29", 121, "Keep the note to 120 characters."),
  )
  on_farm(farm => {
    (tab, note) = (farm.sam.open_tab("/request?line={farm.a1}&count=500"), "é".repeat(length))
    tab.type("Harvest day", day)
    tab.type("Boat, buyer or note", note)
    tab.click(send)
    if refused == "" {
      expect tab.address() == "/slips/1" and tab.texts(css(".note dd")) == [note]
    } else {
      expect tab.is_visible(refused) and farm.sam.send(Server.slips.unused()) == []
    }
  })
}
