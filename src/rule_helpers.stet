// What the *_rules.stet files share. No mutation calls these, so that a mistake in one can't hide
// in the rules too.
import time { Date }
import tzdata
import server/saved_state { Tx }
import ./lot_record { EndedRecall, Lot }
import ./records { Signature }
import ./slip_record { Ending, Landing, Reconfirmation, Slip }
import ./state { State }

// ## Who made the change, and when

pub fn own_signature(db: State, tx: Tx) -> Signature {
  Signature { user_id: tx.user_id, name: db.names.get(tx.user_id) else "Farm manager", at: tx.now }
}

// The rules work this out for themselves, so they'd catch a mutation that went by the day in UTC.
// It loads the time zone, so only call it for a row that needs it.
pub fn farm_day(db: State, now: Moment) -> Date? {
  tzdata.load(db.settings.time_zone)?.to_local(now).date
}

// ## What it added to a slip

// `writing_is_kept` lets a change add just one, at the end.
pub fn added_reconfirmation(old_row: Slip?, new_row: Slip?) -> Reconfirmation? {
  slip = try new_row
  if slip.reconfirmations.size == (old_row?.reconfirmations.size else 0) { return none }
  slip.reconfirmations.last()
}

// A slip that gains a landing keeps the ending that someone else gave it earlier.
pub fn added_ending(old_row: Slip?, new_row: Slip?) -> Ending? {
  if new_row?.ending == old_row?.ending { none } else { new_row?.ending }
}

pub fn added_landing(old_row: Slip?, new_row: Slip?) -> Landing? {
  if new_row?.landing == old_row?.landing { none } else { new_row?.landing }
}

// ## What it did to a lot

// A lot that has no row is an empty one, so removing a row erases all that it had.
pub fn all_lot_changes(before: State, after: State, rule: fn(Int, Lot, Lot) -> Bool) -> Bool {
  after.lots.all_changes(before.lots, (id, old_row, new_row) => {
    rule(id, old_row else Lot {}, new_row else Lot {})
  })
}

// `recalls_are_kept` lets a change end just one.
pub fn added_recall_ending(was: Lot, lot: Lot) -> EndedRecall? {
  if lot.ended_recalls.size == was.ended_recalls.size { none } else { lot.ended_recalls.last() }
}
