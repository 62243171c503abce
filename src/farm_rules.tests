import ../share/days { march }
import ./records { Area, Line }
import ./state { broken_by, closure_of, drying_of, new_farm, signed }

test "only a manager sets up the farm" {
  user_id = each("sam", "lena", "mara")
  expected = if user_id == "mara" { "" } else { "only a manager sets up the farm" }
  line = Line { name: "A1", area_id: "pond" }
  expect broken_by(user_id, State {}, db => db.names.put("sam", "Mara")) == expected
  expect broken_by(user_id, State {}, db => db.areas.put("pond", Area { name: "Pond" })) == expected
  expect broken_by(user_id, State {}, db => db.lines.put("a1", line)) == expected
  expect broken_by(user_id, State {}, db => { db.settings.waiting_days = 1 }) == expected
}

test "a line is never removed, or moved to another area" {
  rule = "a line is never removed, or moved to another area"
  (renamed, moved) = (Line { name: "Z9", area_id: "cove" }, Line { name: "A1", area_id: "pond" })
  expect broken_by("mara", new_farm(), db => db.lines.put("a1", renamed)) == ""
  expect broken_by("mara", new_farm(), db => db.lines.put("a1", moved)) == rule
  expect broken_by("mara", new_farm(), db => db.lines.remove("a1")) == rule
}

test "cages don't go back before they're lifted" {
  (before, day) = (each(State {}, with_drying(drying_of("a1", march(2), none))), each(1, 2))
  expected = if day == 1 { "cages don't go back before they're lifted" } else { "" }
  drying = drying_of("a1", march(2), march(day))
  expect broken_by("sam", before, db => db.dryings.put("first", drying)) == expected
}

fn with_drying(drying: Drying) -> State {
  var db = State {}
  db.dryings.put("first", drying)
  db
}

test "a drying gets its return date, and is never erased or rewritten" {
  (up, back) = (drying_of("a1", march(1), none), drying_of("a1", march(1), march(3)))
  expect broken_by("sam", with_drying(up), db => db.dryings.put("first", back)) == ""

  rule = "a drying is never erased or rewritten"
  rewritten = each(
    drying_of("a1", march(1), march(2)),
    drying_of("a1", march(2), march(3)),
    drying_of("a2", march(1), march(3)),
  )
  expect broken_by("mara", with_drying(back), db => db.dryings.put("first", rewritten)) == rule
  expect broken_by("mara", with_drying(back), db => db.dryings.remove("first")) == rule
}

test "a skipper can't strike out a drying" {
  (user_id, drying) = (each("sam", "lena", "mara"), drying_of("a1", march(1), march(3)))
  struck = Drying { ..drying, struck_out: signed(user_id) }
  expected = if user_id == "sam" { "a skipper can't strike out a drying" } else { "" }
  expect broken_by(user_id, with_drying(drying), db => db.dryings.put("first", struck)) == expected
}

test "only a manager closes or reopens an area, and no closure is erased" {
  rule = "only a manager closes or reopens an area, and no closure is erased"
  var closed = State {}
  closed.closures.put("rain", closure_of("cove", march(1), none))
  (id, ended) = (each("rain", "another"), closure_of("cove", march(1), march(14)))
  expect broken_by("mara", closed, db => db.closures.put(id, ended)) == ""
  expect broken_by(each("sam", "lena"), closed, db => db.closures.put(id, ended)) == rule
  expect broken_by("mara", closed, db => db.closures.remove("rain")) == rule
}

const closure_rule = "a closure is never rewritten, and keeps the days that have passed"

fn broken_by_rewriting(was: Closure, closure: Closure) -> Text {
  var before = State {}
  before.closures.put("rain", was)
  broken_by("mara", before, db => db.closures.put("rain", closure))
}

test "not even a manager can rewrite a closure" {
  was = closure_of("cove", march(each(10, 20)), none)
  var closure = copy was
  match each(0..5) {
    0 => closure.area_id = "pond"
    1 => closure.days.first = march(9)
    2 => closure.days.first = march(21)
    3 => closure.reason = "Nothing much"
    else => closure.recorded = signed("max")
  }

  expect broken_by_rewriting(was, closure) == closure_rule
}

// This moves the end of a closure that began on March 10. Today is March 14.
fn broken_by_moving(old_end: Int?, new_end: Int?) -> Text {
  broken_by_rewriting(
    closure_of("cove", march(10), old_end.map(march)),
    closure_of("cove", march(10), new_end.map(march)),
  )
}

test broken_by_moving {
  none, 14 => ""
  20, 14   => ""
  14, none => ""
  none, 13 => closure_rule
  20, 10   => closure_rule
  13, 12   => closure_rule
  13, 14   => closure_rule
  13, none => closure_rule
}
