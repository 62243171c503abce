// Helpers for the tests that break each rule on purpose. The mutations never do, so nothing else
// would notice if a rule were weakened or removed.
import time { Date }
import ../share/closed_days { ClosedDays }
import ../share/days { march }
import ../share/inputs { Count, Name }
import ../share/waiting { DryingDates, Handling }
import ./lot_record { Delivery }
import ./records { Signature }
import ./slip_record { Ending, Landing, Outcome, Reconfirmation, Release, Request }

pub const crew: List<Name> = ["sam", "sue", "lena", "leo", "mara", "max"]

table role_of(user_id: Str) -> Role {
  "mara" or "max" => :manager
  "lena" or "leo" => :yard_lead
  else            => :skipper
}

// Each edit is made late on March 14 at the farm, when it's already March 15 in UTC.
fn now() -> Moment {
  time.parse("2027-03-14T23:30:00-04:00") else panic("that isn't a time")
}

// Returns the name of the rule that `user_id` would break by this edit, or "" if it's allowed.
pub fn broken_by(user_id: Str, before: State, make_edit: fn(edit State)) -> Text {
  var after = copy before, tx = saved_state.fake_tx(user_id, now(), role_of(user_id).rank)
  make_edit(edit after)
  saved_state.run_rules(before, after, edit tx)
  if tx.broken_rule is some(rule) { "{rule.text()}" } else { "" }
}

pub fn signed(user_id: Str) -> Signature { Signature { user_id, name: user_id, at: now() } }

pub fn drying_of(line_id: Str, lifted: Date, returned: Date?) -> Drying {
  Drying { line_id, dates: DryingDates { lifted, returned }, recorded: signed("sam") }
}

pub fn closure_of(area_id: Str, first: Date, reopens: Date?) -> Closure {
  Closure { area_id, days: ClosedDays { first, reopens }, reason: "Rain", recorded: signed("mara") }
}

// This is for the line "a1", in the area "cove".
pub fn requested_slip(user_id: Str, day: Date) -> Slip {
  request = Request {
    line_id: "a1",
    line_name: "A1",
    area_id: "cove",
    area_name: "Mill Cove",
    count: 500,
    day,
    note: "",
    signature: signed(user_id),
  }

  Slip { request, handling: Handling { last_drying: none, waiting_days: 14 } }
}

pub fn confirmed_by(user_id: Str, slip: Slip) -> Slip {
  Slip { ..slip, yard_signature: signed(user_id) }
}

pub fn reconfirmed_by(user_id: Str, take slip: Slip, handling: Handling) -> Slip {
  slip.reconfirmations.push(Reconfirmation { handling, signature: signed(user_id) })
  slip
}

pub fn released_by(user_id: Str, slip: Slip, number: Int = 1) -> Slip {
  Slip { ..slip, release: Release { number, signature: signed(user_id) } }
}

pub fn ended_by(user_id: Str, slip: Slip, outcome: Outcome) -> Slip {
  handling: Handling? = if outcome is :harvested(_) { slip.signed_handling() } else { none }
  Slip { ..slip, ending: Ending { outcome, signature: signed(user_id), handling } }
}

pub fn landed_by(user_id: Str, slip: Slip, count: Count = 500) -> Slip {
  Slip { ..slip, landing: Landing { count, signature: signed(user_id) } }
}

// This has the crew, and the line "a1" in the area "cove".
pub fn new_farm() -> State {
  var db = State {}
  for user_id in crew { db.names.put(user_id, user_id) }
  db.areas.put("cove", Area { name: "Mill Cove" })
  db.lines.put("a1", Line { name: "A1", area_id: "cove" })
  db
}

pub fn with_slip(slip: Slip) -> State {
  var db = new_farm()
  put_slip(edit db, 1, slip)
  db
}

// Saves a slip with none of the mutations' checks, and counts any release and recalls any landing.
pub fn put_slip(edit db: State, id: Int, slip: Slip) {
  db.release_count = slip.release?.number else db.release_count
  db.slips.put(id, slip)
  if slip.landing is not none { db.lots.put(id, Lot {}.recalled_for([:stopped_release])) }
}

// 480 were landed on it, on March 10.
pub fn harvested_slip(user_id: Str) -> Slip {
  released = released_by("max", confirmed_by("lena", requested_slip(user_id, march(10))))
  ended_by(user_id, released, :harvested(480))
}

pub fn delivery_by(user_id: Str) -> Delivery {
  Delivery { buyer: "The Pearl", count: 200, day: march(11), recorded: signed(user_id) }
}

// This is for the lot of a harvest that Sam requested.
pub fn broken_by_lot_edit(user_id: Str, was: Lot, lot: Lot) -> Text {
  var before = with_slip(harvested_slip("sam"))
  before.lots.put(1, was)
  broken_by(user_id, before, db => db.lots.put(1, lot))
}
