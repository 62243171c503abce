// The rules about a slip's day, which `State.rules` applies to every change. They read the tables
// for themselves, and not through obstacles.stet, so that a mistake there can't hide here too.
import time
import ./slip_record { Request }
import ./state { State }

// The harm that must never happen: a slip that could still be used is for oysters that haven't had
// their days underwater, or for water that's closed. This uses no index, and no helper of ours.
pub spec fn is_safe(db: State) -> Bool {
  every slip_id: Int, id: Text {
    if db.slips.row(slip_id) is some(slip) and slip.ending is none {
      day = slip.request.day
      is_too_soon = db.dryings.row(id) is some(drying)
        and drying.line_id == slip.request.line_id
        and drying.struck_out is none
        and drying.dates.lifted <= day
        and time.days_between(drying.dates.returned else drying.dates.lifted, day)
          < db.settings.waiting_days
      is_closed = db.closures.row(id) is some(closure)
        and closure.area_id == slip.request.area_id
        and closure.days.first <= day
        and not (closure.days.reopens is some(reopens) and reopens <= day)
      not is_too_soon and not is_closed
    }
  }
}

// An unused slip only changes when it's requested, signed or harvested.
pub fn slips_advance_on_clear_days(before: State, after: State) -> Bool {
  after.slips.all_changes(before.slips, (_, _, new_row) => {
    slip = new_row else return true
    is_stopped = slip.ending is some(ending) and ending.outcome is not :harvested(_)
    is_stopped or not (is_ruled_out(after, slip.request) or is_held(after, slip.request))
  })
}

pub fn voids_have_cause(before: State, after: State) -> Bool {
  after.slips.all_changes(before.slips, (_, _, new_row) => {
    slip = new_row else return true
    slip.ending?.outcome is not some(:voided(_, _)) or is_ruled_out(after, slip.request)
  })
}

pub fn none_is_left_ruled_out(before: State, after: State) -> Bool {
  has_same_dates = after.settings.waiting_days == before.settings.waiting_days
    and after.dryings.all_changes(before.dryings, (_, _, _) => false)
    and after.closures.all_changes(before.closures, (_, _, _) => false)
  if has_same_dates {
    return after.slips.all_changes(before.slips, (id, _, _) => is_sound(after, id))
  }

  after.unused_slip_ids().all(id => is_sound(after, id))
}

fn is_sound(db: State, id: Int) -> Bool {
  slip = db.slips.get(id) else return true
  slip.ending is not none or not is_ruled_out(db, slip.request)
}

fn is_ruled_out(db: State, request: Request) -> Bool {
  dryings = db.dryings.all_with_key(it => it.line, request.line_id).values()
  closures = db.closures.all_with_key(it => it.area, request.area_id).values()
  wait = db.settings.waiting_days
  dryings.any(drying => drying.struck_out is none and drying.dates.rules_out(request.day, wait))
    or closures.any(closure => closure.days.covers(request.day))
}

fn is_held(db: State, request: Request) -> Bool {
  dryings = db.dryings.all_with_key(it => it.line, request.line_id).values()
  dryings.any(drying => drying.struck_out is none and drying.dates.holds(request.day))
}
