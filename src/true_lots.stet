// What has to be true of every lot, as the rules and the proofs state it. Like safety.stet, it uses
// none of the helpers that the mutations do, so it can't share a mistake with them.
import time
import ./lot_record { Cause, Lot }
import ./slip_record { Slip }
import ./state { State }

// This is 0 if nothing came ashore.
fn landed_on(slip: Slip) -> Int {
  if slip.ending?.outcome is some(:harvested(count)) { count } else { slip.landing?.count else 0 }
}

// No buyer is recorded as having oysters that were never landed. `State.rules` proves that every
// change keeps this true.
pub spec fn none_is_overdelivered(db: State) -> Bool {
  every id: Int {
    if db.lots.row(id) is some(lot) {
      db.slips.row(id) is some(slip)
        and lot.deliveries.sum(it => if it.struck_out is none { Int(it.count) } else { 0 })
          <= landed_on(slip)
    }
  }
}

// That's a new farm, or one that was saved before there were deliveries.
pub proof fn farm_with_no_lots_is_not_overdelivered(db: State) {
  require db.lots.size() == 0
  claim none_is_overdelivered(db)
}

pub fn has_cause(db: State, slip: Slip, cause: Cause) -> Bool {
  request = slip.request
  landed_on(slip) > 0 and match cause {
    :stopped_release => slip.landing is not none
    :drying(id) => {
      drying = db.dryings.get(id) else return false
      handling = slip.ending?.handling else slip.reconfirmations.last()?.handling else slip.handling
      has_waited = drying.dates.returned is some(back)
        and time.days_between(back, request.day) >= handling.waiting_days
      drying.line_id == request.line_id
        and drying.struck_out is none
        and drying.dates.lifted <= request.day
        and not has_waited
    }
    :closure(id) => {
      closure = db.closures.get(id) else return false
      closure.area_id == request.area_id
        and closure.days.first <= request.day
        and not (closure.days.reopens is some(reopens) and reopens <= request.day)
    }
  }
}

// Whether this change records the return of cages that were lifted before the harvest day, and so
// shows that the lot hadn't waited long enough.
pub fn is_shown_too_early(before: State, after: State, slip: Slip, cause: Cause) -> Bool {
  :drying(id) = cause else return false
  was = before.dryings.get(id) else return false
  was.dates.returned is none
    and after.dryings.get(id)?.dates.returned is not none
    and was.dates.lifted < slip.request.day
    and has_cause(after, slip, cause)
}

// Whether the lot's open recall gives this cause, or a manager has closed its recall.
pub fn is_open_or_closed(lot: Lot, cause: Cause) -> Bool {
  (lot.open_recall is some(recall) and recall.causes.has(cause))
    or lot.ended_recalls.any(it => it.verdict is :closed(_))
}

// The same, or a manager has cleared this very cause.
pub fn is_dealt_with(lot: Lot, cause: Cause) -> Bool {
  is_open_or_closed(lot, cause) or lot.ended_recalls.any(it => it.recall.causes.has(cause))
}

// No lot has a cause that nobody has been told of. It's proved that each start makes this true of
// whatever was saved, and `State.rules` proves that every change keeps it true.
pub spec fn every_cause_is_dealt_with(db: State) -> Bool {
  every id: Int, cause: Cause {
    if db.slips.row(id) is some(slip) and has_cause(db, slip, cause) {
      db.lots.row(id) is some(lot) and is_dealt_with(lot, cause)
    }
  }
}
