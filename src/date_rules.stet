// The rules about a slip's day, which `State.rules` applies to every change. They don't go
// through obstacles.stet, so that a mistake there can't hide here too.
import server/saved_state { Tx }
import ../share/waiting { Handling }
import ./dryings
import ./rule_helpers { added_ending, added_landing, added_reconfirmation, farm_day }
import ./safety
import ./slip_record { Request, Slip }
import ./state { State }
import ./true_dates
import ./true_stamps

// An unused slip only changes when it's requested, signed or harvested.
pub fn slips_advance_on_clear_days(before: State, after: State) -> Bool {
  after.slips.all_changes(before.slips, (_, _, new_row) => {
    slip = new_row else return true
    is_stopped = slip.ending is some(ending) and ending.outcome is not :harvested(_)
    is_stopped or not (is_ruled_out(after, slip.request) or is_held(after, slip.request))
  })
}

// The dates are written on a slip when it's requested, and again when the yard lead signs for them.
pub fn slips_get_latest_dates(before: State, after: State) -> Bool {
  after.slips.all_changes(before.slips, (_, old_row, new_row) => {
    slip = new_row else return true
    is_same = slip.handling == old_row?.handling and slip.yard_signature == old_row?.yard_signature
    is_same or has_latest_dates(after, slip.request, slip.handling)
  })
}

// This is the only way for anyone to sign a slip twice.
pub fn reconfirmations_are_for_new_dates(before: State, after: State) -> Bool {
  after.slips.all_changes(before.slips, (_, old_row, new_row) => {
    added = added_reconfirmation(old_row, new_row) else return true
    was = old_row else return false
    added.handling.last_drying != was.signed_handling().last_drying
      and has_latest_dates(after, was.request, added.handling)
  })
}

// Anyone can write in the drying log, so its word alone never clears a harvest.
pub fn last_drying_is_signed_for(before: State, after: State) -> Bool {
  after.slips.all_changes(before.slips, (_, old_row, new_row) => {
    slip = new_row else return true
    is_used = slip.release != old_row?.release or slip.ending?.outcome is some(:harvested(_))
    not is_used or is_signed_for(after, slip)
  })
}

// It's then a yard lead's turn, and that step has no decline.
pub fn changed_dates_are_not_declined(before: State, after: State) -> Bool {
  after.slips.all_changes(before.slips, (_, _, new_row) => {
    slip = new_row else return true
    if slip.ending?.outcome is not some(:declined(_)) { return true }
    slip.yard_signature is none or is_held(after, slip.request) or is_signed_for(after, slip)
  })
}

// A change of waiting period needs no signature, so this only compares the drying.
fn is_signed_for(db: State, slip: Slip) -> Bool {
  signed = slip.reconfirmations.last()?.handling else slip.handling
  slip.yard_signature is not none and has_latest_dates(db, slip.request, Handling {
    last_drying: signed.last_drying,
    waiting_days: db.settings.waiting_days,
  })
}

// The waiting period may have changed since the yard lead signed, and the record has to say so.
pub fn harvests_get_latest_dates(before: State, after: State) -> Bool {
  after.slips.all_changes(before.slips, (_, old_row, new_row) => {
    slip = new_row else return true
    ending = added_ending(old_row, new_row) else return true
    if ending.outcome is not :harvested(_) { return ending.handling is none }
    ending.handling is some(handling) and has_latest_dates(after, slip.request, handling)
  })
}

fn has_latest_dates(db: State, request: Request, handling: Handling) -> Bool {
  claim result == true_dates.are_latest(db, request.line_id, request.day, handling)

  if handling.waiting_days != db.settings.waiting_days { return false }
  logged = dryings.of_line(db, request.line_id)
  last = handling.last_drying else return logged.all(it => it.lifted > request.day)
  if not logged.has(last) or last.lifted > request.day { return false }
  end = last.returned else return true
  logged.all(it => it.lifted > request.day or (it.returned is some(back) and back <= end))
}

// A slip is requested, approved or declined by the end of its day. Only a release can be signed
// later, for changed dates.
pub fn signatures_come_in_time(before: State, after: State, tx: Tx) -> Bool {
  after.slips.all_changes(before.slips, (_, old_row, new_row) => {
    slip = new_row else return true
    is_signed = old_row is none
      or slip.yard_signature != old_row?.yard_signature
      or slip.release != old_row?.release
      or (slip.release is none and added_reconfirmation(old_row, new_row) is not none)
      or slip.ending?.outcome is some(:declined(_))
    not is_signed or (farm_day(before, tx.now) is some(today) and today <= slip.request.day)
  })
}

// A harvested slip can't be voided, so one that was logged early would escape every later drying
// and closure.
pub fn harvests_wait_for_their_day(before: State, after: State, tx: Tx) -> Bool {
  after.slips.all_changes(before.slips, (_, old_row, new_row) => {
    slip = new_row else return true
    is_landed =
      slip.ending?.outcome is some(:harvested(_)) or added_landing(old_row, new_row) is not none
    not is_landed or (farm_day(before, tx.now) is some(today) and slip.request.day <= today)
  })
}

pub fn voids_have_cause(before: State, after: State) -> Bool {
  after.slips.all_changes(before.slips, (_, old_row, new_row) => {
    slip = new_row else return true
    outcome = added_ending(old_row, new_row)?.outcome
    outcome is not some(:voided(_, _)) or is_ruled_out(after, slip.request)
  })
}

// The stamp's headline is what this change did, and its words describe a drying or a closure that
// rules the day out. None did before, so that's the one that voided the slip.
pub fn stamps_are_true(before: State, after: State) -> Bool {
  (old_wait, wait) = (before.settings.waiting_days, after.settings.waiting_days)
  after.slips.all_changes(before.slips, (_, old_row, new_row) => {
    slip = new_row else return true
    outcome = added_ending(old_row, new_row)?.outcome
    some(:voided(cause, reason)) = outcome else return true
    not is_ruled_out(before, slip.request) and match cause {
      :drying => wait == old_wait and names_drying(after, slip.request, reason)
      :longer_wait => wait > old_wait and names_drying(after, slip.request, reason)
      :closure => names_closure(after, slip.request, reason)
    }
  })
}

fn names_drying(db: State, request: Request, reason: Str) -> Bool {
  claim result == true_stamps.names_drying(db, request, reason)

  waiting_days = db.settings.waiting_days
  dryings.of_line(db, request.line_id).any(dates => {
    dates.rules_out(request.day, waiting_days)
      and reason == (Handling { last_drying: dates, waiting_days }).describe()
  })
}

fn names_closure(db: State, request: Request, reason: Str) -> Bool {
  claim result == true_stamps.names_closure(db, request, reason)

  closures = db.closures.all_with_key(it => it.area, request.area_id).values()
  closures.any(it => it.days.covers(request.day) and reason == it.describe(request.area_name))
}

pub fn none_is_left_ruled_out(before: State, after: State) -> Bool {
  // A start compares the saved rows with an empty farm.
  claim if result and before.slips.size() == 0 { safety.is_safe(after) }

  has_same_dates = after.settings.waiting_days == before.settings.waiting_days
    and after.dryings.all_changes(before.dryings, (_, _, _) => false)
    and after.closures.all_changes(before.closures, (_, _, _) => false)
  if has_same_dates and before.slips.size() > 0 {
    return after.slips.all_changes(before.slips, (id, _, _) => is_sound(after, id))
  }

  after.unused_slip_ids().all(id => is_sound(after, id))
}

fn is_sound(db: State, id: Int) -> Bool {
  slip = db.slips.get(id) else return true
  slip.ending is not none or not is_ruled_out(db, slip.request)
}

fn is_ruled_out(db: State, request: Request) -> Bool {
  claim result == safety.is_unsafe(db, request)

  dryings = db.dryings.all_with_key(it => it.line, request.line_id).values()
  closures = db.closures.all_with_key(it => it.area, request.area_id).values()
  wait = db.settings.waiting_days
  dryings.any(drying => drying.struck_out is none and drying.dates.rules_out(request.day, wait))
    or closures.any(closure => closure.days.covers(request.day))
}

fn is_held(db: State, request: Request) -> Bool {
  dryings = db.dryings.all_with_key(it => it.line, request.line_id).values()
  dryings.any(drying => drying.struck_out is none and drying.dates.holds(request.day))
}
