// The harm that must never happen, as the proofs state it. None of this runs. It uses no index and
// none of the program's own helpers, so it can't share a mistake with them.
import time
import ./slip_record { Request }
import ./state { State }

pub spec fn is_unsafe(db: State, request: Request) -> Bool {
  is_too_soon(db, request) or is_closed(db, request)
}

pub spec fn is_too_soon(db: State, request: Request) -> Bool {
  any id: Text {
    db.dryings.row(id) is some(drying)
      and drying.line_id == request.line_id
      and drying.struck_out is none
      and drying.dates.lifted <= request.day
      and time.days_between(drying.dates.returned else drying.dates.lifted, request.day)
        < db.settings.waiting_days
  }
}

pub spec fn is_closed(db: State, request: Request) -> Bool {
  any id: Text {
    db.closures.row(id) is some(closure)
      and closure.area_id == request.area_id
      and closure.days.first <= request.day
      and not (closure.days.reopens is some(reopens) and reopens <= request.day)
  }
}

// No slip that could still be used is for an unsafe harvest. `State.rules` proves that every change
// keeps this true.
pub spec fn is_safe(db: State) -> Bool {
  every id: Int {
    if db.slips.row(id) is some(slip) and slip.ending is none { not is_unsafe(db, slip.request) }
  }
}

pub proof fn new_farm_is_safe() { claim is_safe(State {}) }
