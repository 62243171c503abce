import ./days { march }

fn covered(closed: ClosedDays) -> List<Int> {
  march(1).through(march(6)).filter(day => closed.covers(day)).map(day => Int(day.day))
}

test "a closure covers its first day, and not the day that the area reopens" {
  closed = ClosedDays { first: march(2), reopens: march(5) }
  expect covered(closed) == [2, 3, 4]
  expect closed.describe() == "from Tue Mar 2 through Thu Mar 4"
  expect ClosedDays { first: march(2), reopens: march(3) }.describe() == "on Tue Mar 2"
}

test "a closure with no end covers every later day" {
  expect covered(ClosedDays { first: march(4), reopens: none }) == [4, 5, 6]
}

test "a closure that was called off covers nothing" {
  called_off = ClosedDays { first: march(4), reopens: march(4) }
  expect covered(called_off).is_empty() and called_off.is_over(march(1))
}
