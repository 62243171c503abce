import test_tabs
import server/scenarios { wait }
import ../share/days { DayNumber, february, march }
import ./closure_log
import ./test_farm { on_farm, refusal }

with scenarios

test "only a manager closes an area, or reopens it" {
  on_farm(farm => {
    closing = Server.closures.record(farm.cove, "Rain", february(27), none)
    reopening = Server.closures.reopen(farm.mara.send(closing).id)
    for person in [farm.sam, farm.lena] {
      expect refusal(person, closing) == "Only a manager can close or reopen an area."
      expect refusal(person, reopening) == "Only a manager can close or reopen an area."
    }

    expect refusal(farm.mara, reopening) == ""
    expect refusal(farm.mara, reopening) == "That closure has already ended."
  })
}

test "a closure needs at least one day, and a likely year" {
  on_farm(farm => {
    expect refusal(farm.mara, Server.closures.record(farm.cove, "Rain", march(2), march(2)))
      == "It has to reopen after its first closed day."
    far_off = Date { year: each(27, 9999), month: 3, day: 1 }
    expect refusal(farm.mara, Server.closures.record(farm.cove, "Rain", far_off, none))
      == "That's more than six months from today. Check the year."
  })
}

test "an area that's reopened late in the evening is open from that day, and no earlier" {
  on_farm(farm => {
    id = farm.close(farm.cove, february(27), none).id
    wait(19h)  // It's 11 at night in New York, and March 2 in UTC.
    farm.mara.send(Server.closures.reopen(id))
    expect farm.sam.send(Server.closure_log.all()).closures.map(closure => closure.days)
      == [ClosedDays { first: february(27), reopens: march(1) }]
  })
}

test "yesterday's closure is refused if it's typed with next year's date" {
  on_farm(farm => {
    next_year = Date { year: 2028, month: 2, day: 28 }
    expect refusal(farm.mara, Server.closures.record(farm.cove, "Rain", next_year, none))
      .ends_with("Check the year.")
  })
}

fn december(day: Int, year: Int) -> Date { Date.of(year, 12, day) else never }

test "a past closure's end is refused a year late, and then voids and recalls nothing"
    with test_tabs {
  on_farm(farm => {
    (_, unused) = (farm.harvested(farm.a1), farm.released(farm.a2, march(4)))
    tab = farm.mara.open_tab("/closures")
    tab.type("Growing area", "Mill Cove")
    tab.type("Reason", "Rain")
    tab.type("First closed day", "2026-12-28")
    tab.type("Open again on", each("2027-12-31", "2027-12-28"))
    tab.click("Close area")
    expect farm.sam.send(Server.closure_log.all()).closures == []
    expect farm.slip(unused).stage is :released and farm.lot(1).recalls == []
    expect tab.is_visible("That's a year or more after the first day. Check the year.")
    expect tab.attribute("Open again on", "aria-invalid") == "true"

    meant = farm.close(farm.cove, december(28, 2026), december(31, 2026))
    expect meant.voided == [] and meant.recalled == []
    longest = farm.close(farm.cove, december(28, 2026), december(27, 2027))
    expect longest.voided == [unused] and longest.recalled == [1]
  })
}

// A slip can be for up to 120 days ahead.
test "a closure's days are accepted in their own year, and in no other" (number: DayNumber) {
  today = days.numbered(number)
  for first in days.after(today, -120).through(days.after(today, 120)) {
    check_days(ClosedDays { first, reopens: none }, today)
    for typed in days.in_wrong_year(first) {
      expect check_days(ClosedDays { first: typed, reopens: none }, today) fails _
    }
  }

  yesterday = days.after(today, -1)
  for reopens in today.through(days.after(today, 120)) {
    check_days(ClosedDays { first: yesterday, reopens }, today)
    for typed in days.in_wrong_year(reopens) {
      expect check_days(ClosedDays { first: yesterday, reopens: typed }, today) fails _
    }
  }
}

type FirstOffset = Int where -182 <= it <= 182

// A closure may have ended before it's recorded, so today alone can't tell which year was meant.
test "the end of any closure, past or future, is only accepted in its own year" (
  number: DayNumber,
  offset: FirstOffset,
) {
  today = days.numbered(number)
  first = days.after(today, offset)
  latest = days.after(today, min(offset, 0) + 364)
  for reopens in days.after(first, 1).through(latest) {
    check_days(ClosedDays { first, reopens }, today)
    for typed in days.in_wrong_year(reopens) {
      expect check_days(ClosedDays { first, reopens: typed }, today) fails _
    }
  }

  expect check_days(ClosedDays { first, reopens: days.after(latest, 1) }, today) fails _
}
