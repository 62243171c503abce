// A count of the changes to a recall, by which the server can tell that a screen is out of date.
import ./lot_record { Cause, Lot, Recall }
import ./records { Signature }
import ./state { State }

// Nothing is ever taken from a recall, its lot's deliveries or the logs. So each change to any of
// those adds to this.
pub fn of(db: State, lot: Lot, recall: Recall) -> Int {
  recall.causes.sum(cause => 1 + changes_since_recorded(db, cause))
    + lot.deliveries.size
    + lot.deliveries.count(delivery => delivery.struck_out is not none)
    + recall.answers.size
}

fn changes_since_recorded(db: State, cause: Cause) -> Int {
  match cause {
    :stopped_release => 0
    :drying(id) => {
      drying = db.dryings.get(id) else panic("no drying is erased")
      one_if_signed(drying.return_recorded) + one_if_signed(drying.struck_out)
    }
    :closure(id) => {
      closure = db.closures.get(id) else panic("no closure is erased")
      one_if_signed(closure.reopened)
    }
  }
}

fn one_if_signed(signature: Signature?) -> Int {
  if signature is none { 0 } else { 1 }
}
