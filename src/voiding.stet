// Voids the slips that a change to the farm's records has ruled out, as part of that change.
import ./obstacles
import ./records { Signature }
import ./safety
import ./slip_record { Slip, VoidCause }
import ./slip_rules
import ./state { State }
import ./true_stamps

// No unused slip was ruled out before the change, so any that is now was ruled out by `cause`.
pub fn void_affected(edit db: State, cause: VoidCause, signature: Signature) -> List<Int> {
  claim identical(db, State { ..old db, slips: db.slips })
  claim every id: Int { is_settled(old db, id, db.slips.row(id), cause, signature) }
  claim db.slips.sum_change(old db.slips, slip_rules.numbers_used) == 0

  var voided = List<Int>()
  before = copy db
  ids = before.unused_slip_ids()
  for done, id in ids {
    invariant db.slips.sum_change(before.slips, slip_rules.numbers_used) == 0
    invariant every other: Int {
      if ids[..done].has(other) {
        is_settled(before, other, db.slips.row(other), cause, signature)
      } else {
        identical(db.slips.row(other), before.slips.row(other))
      }
    }

    slip = before.slips.get(id) else panic("the index has just listed it")
    if obstacles.reason_to_void(before, slip.request) is some(reason) {
      db.slips.put(id, slip.ended(:voided(cause, reason), signature))
      voided.push(id)
    }
  }

  voided
}

// Whether `row` is that slip with a void stamp if it was unused and unsafe, and otherwise
// untouched.
spec fn is_settled(
  before: State,
  id: Int,
  row: Slip?,
  cause: VoidCause,
  signature: Signature,
) -> Bool {
  if before.slips.row(id) is some(was)
      and was.ending is none
      and safety.is_unsafe(before, was.request) {
    row is some(slip)
      and slip.ending?.outcome is some(:voided(_, reason))
      and identical(slip, was.ended(:voided(cause, reason), signature))
      and (true_stamps.names_drying(before, was.request, reason)
        or true_stamps.names_closure(before, was.request, reason))
  } else {
    identical(row, before.slips.row(id))
  }
}
