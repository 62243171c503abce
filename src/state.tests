// Helpers for the tests that break each rule on purpose. The mutations never do, so nothing else
// would notice if a rule were weakened or removed.
import time { Date }
import ../share/closed_days { ClosedDays }
import ../share/waiting { DryingDates }
import ./records { Signature }

table role_of(user_id: Str) -> Role {
  "mara" or "max" => :manager
  "lena" or "leo" => :yard_lead
  else            => :skipper
}

// Returns the name of the rule that `user_id` would break by this edit, or "" if it's allowed.
pub fn broken_by(user_id: Str, before: State, make_edit: fn(edit State)) -> Text {
  var after = copy before, tx = saved_state.fake_tx(user_id, Moment.epoch(), role_of(user_id).rank)
  make_edit(edit after)
  saved_state.run_rules(before, after, edit tx)
  if tx.broken_rule is some(rule) { "{rule.text()}" } else { "" }
}

pub fn signed(user_id: Str) -> Signature {
  Signature { user_id, name: user_id, at: Moment.epoch() }
}

pub fn drying_of(line_id: Str, lifted: Date, returned: Date?) -> Drying {
  Drying { line_id, dates: DryingDates { lifted, returned }, recorded: signed("sam") }
}

pub fn closure_of(area_id: Str, first: Date, reopens: Date?) -> Closure {
  Closure { area_id, days: ClosedDays { first, reopens }, reason: "Rain", recorded: signed("mara") }
}
