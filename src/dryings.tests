import calls { Seen }
import server/scenarios
import ../share/days { DayNumber, february, march }
import ./drying_log
import ./test_farm { Lag, on_farm, race, refusal }

with scenarios

test "a drying's dates have to be ones that could have happened" {
  on_farm(farm => {
    (sam, line) = (farm.sam, farm.a1)
    last_day = Date { year: 9999, month: 12, day: 31 }
    expect refusal(sam, Server.dryings.record(line, each(march(2), last_day), none))
      == "Record a drying once the cages are up, and not ahead."
    expect refusal(sam, Server.dryings.record(line, march(1), march(2)))
      == "Record this once the cages are back, and not ahead."
    expect refusal(sam, Server.dryings.record(line, march(1), february(28)))
      == "The cages can't go back before they were lifted."
    expect refusal(sam, Server.dryings.record(line, Date { year: 27, month: 3, day: 1 }, none))
      == "That's a year ago or more. Check the year."
    expect refusal(sam, Server.dryings.record(line, march(1), march(1))) == ""
    expect refusal(sam, Server.dryings.record(line, march(1), march(1)))
      == "That drying is already in the log."
  })
}

test "if two people record the same lift at once, one is told that it's done" (lags: [Lag; 2]) {
  on_farm(farm => {
    (crew, lift) = ([farm.sam, farm.lena], Server.dryings.record(farm.a1, march(1), none))
    answers = race(lags, i => refusal(crew[i], lift))
    expect answers.sorted() == ["", "A1 is already recorded as up, since Mon Mar 1."]
    expect farm.sam.send(Server.drying_log.of_line(farm.a1)).dryings.size == 1
  })
}

test "a return is recorded once, and can't be moved earlier" {
  on_farm(farm => {
    id = farm.sam.send(Server.dryings.record(farm.a1, february(27), none)).id
    expect refusal(farm.sam, Server.dryings.record_return(id, february(26)))
      == "The cages can't go back before they were lifted."
    expect refusal(farm.lena, Server.dryings.record_return(id, march(1))) == ""
    expect refusal(farm.sam, Server.dryings.record_return(id, february(28)))
      == "Those cages are already recorded as back in the water on Mon Mar 1."
  })
}

test "a yard lead can strike out a drying, and a skipper can't" {
  on_farm(farm => {
    id = farm.sam.send(Server.dryings.record(farm.a1, march(1), none)).id
    striking = farm.striking_out(id)
    expect refusal(farm.sam, striking) == "Only a yard lead or a manager can strike out a drying."
    expect refusal(farm.lena, striking) == ""
    expect refusal(farm.sam, Server.dryings.record_return(id, march(1)))
      == "Lena has struck that drying out."
    expect refusal(farm.sam, Server.dryings.record(farm.a1, march(1), none)) == ""
  })
}

test "today's drying is refused if it's typed with last year's date" {
  on_farm(farm => {
    a_year_ago = Date { year: 2026, month: 3, day: 1 }
    expect refusal(farm.sam, Server.dryings.record(farm.a1, a_year_ago, a_year_ago))
      .ends_with("Check the year.")
  })
}

// The longest waiting period is 90 days, so these are the lifts that can still matter.
test "a recent lift is accepted in its own year, and in no other" (number: DayNumber) {
  today = days.numbered(number)
  for lifted in days.after(today, -90).through(today) {
    check_lift(lifted, today)
    for typed in days.in_wrong_year(lifted) { expect check_lift(typed, today) fails _ }
  }
}
