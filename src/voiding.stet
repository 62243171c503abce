// Voids the slips that a change to the farm's records has ruled out, as part of that change.
import ./obstacles
import ./records { Signature }
import ./slip_record { VoidCause }
import ./state { State }

// The id of a drying or a closure, and the ids of the slips that recording it voided.
pub data Recorded { id: Text, voided: List<Int> }

// No unused slip was ruled out before the change, so any that is now was ruled out by `cause`.
pub fn void_affected(edit db: State, cause: VoidCause, signature: Signature) -> List<Int> {
  var voided = List<Int>()
  for id in db.unused_slip_ids() {
    slip = db.slips.get(id) else panic("the index has just listed it")
    if obstacles.reason_to_void(db, slip.request) is some(reason) {
      db.slips.put(id, slip.ended(:voided(cause, reason), signature))
      voided.push(id)
    }
  }

  voided
}
