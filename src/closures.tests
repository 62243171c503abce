import server/scenarios
import ../share/days { february, march }
import ./test_farm { on_farm, refusal }

with scenarios

test "only a manager closes an area, or reopens it" {
  on_farm(farm => {
    closing = Server.closures.record(farm.cove, "Rain", february(27), none)
    reopening = Server.closures.reopen(farm.mara.send(closing).id)
    for person in [farm.sam, farm.lena] {
      expect refusal(person, closing) == "Only a manager can close or reopen an area."
      expect refusal(person, reopening) == "Only a manager can close or reopen an area."
    }

    expect refusal(farm.mara, reopening) == ""
    expect refusal(farm.mara, reopening) == "That closure has already ended."
  })
}

test "a closure needs at least one day, and a likely year" {
  on_farm(farm => {
    expect refusal(farm.mara, Server.closures.record(farm.cove, "Rain", march(2), march(2)))
      == "It has to reopen after its first closed day."
    far_off = Date { year: each(27, 9999), month: 3, day: 1 }
    expect refusal(farm.mara, Server.closures.record(farm.cove, "Rain", far_off, none))
      == "That's more than a year from today. Check the year."
  })
}
