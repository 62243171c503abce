// What has to be true of every lot, as the proofs state it. Like safety.stet, none of this runs,
// and it uses none of the program's own helpers.
import ./slip_record { Slip }
import ./state { State }

// This is 0 if nothing came ashore.
spec fn landed_on(slip: Slip) -> Int {
  if slip.ending?.outcome is some(:harvested(count)) { count } else { slip.landing?.count else 0 }
}

// No buyer is recorded as having oysters that were never landed. `State.rules` proves that every
// change keeps this true.
pub spec fn none_is_overdelivered(db: State) -> Bool {
  every id: Int {
    if db.lots.row(id) is some(lot) {
      db.slips.row(id) is some(slip)
        and lot.deliveries.sum(it => if it.struck_out is none { Int(it.count) } else { 0 })
          <= landed_on(slip)
    }
  }
}

// That's a new farm, or one that was saved before there were deliveries.
pub proof fn farm_with_no_lots_is_not_overdelivered(db: State) {
  require db.lots.size() == 0
  claim none_is_overdelivered(db)
}
