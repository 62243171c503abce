import ./days { february, march }

fn days_ruled_out(drying: DryingDates, waiting_days: WaitingDays) -> List<Date> {
  february(1).through(march(31)).filter(day => drying.rules_out(day, waiting_days))
}

test "a drying rules out the days from the lift until the period has passed since the return" {
  drying = DryingDates { lifted: february(27), returned: march(1) }
  expect days_ruled_out(drying, 14) == february(27).through(march(14))
  expect handling([drying], 14).eligible_day() == march(15)
  expect not drying.holds(march(2))
}

test "cages that are still up rule out the nearest days, and hold the rest" {
  drying = DryingDates { lifted: march(2), returned: none }
  expect days_ruled_out(drying, 7) == march(2).through(march(8))
  expect drying.holds(march(31)) and not drying.holds(march(1))
  expect handling([drying], 7).eligible_day() is none
}

test "the period counts a leap day" {
  returned = Date { year: 2028, month: 2, day: 25 }
  eligible = handling([DryingDates { lifted: returned, returned }], 7).eligible_day()
  expect eligible == Date { year: 2028, month: 3, day: 3 }
}

test "the last drying is the one that ended last, in whatever order they were recorded" {
  long = DryingDates { lifted: february(10), returned: february(20) }
  inside = DryingDates { lifted: february(15), returned: february(16) }
  still_up = DryingDates { lifted: february(1), returned: none }
  expect handling(each([long, inside], [inside, long]), 7).last_drying == long
  expect handling([still_up, long], 7).is_up()
  expect handling([], 7).last_drying is none
}
