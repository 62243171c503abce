// The rules about the farm's own records, which `State.rules` applies to every change.
import time { Date }
import server/saved_state { Tx }
import ../share/roles
import ./records { Closure, Drying, Signature }
import ./rule_helpers { farm_day }
import ./state { State }

pub fn only_managers_set_up(before: State, after: State, tx: Tx) -> Bool {
  if roles.with_rank(tx.role) is :manager { return true }
  after.settings == before.settings
    and after.names.all_changes(before.names, (_, _, _) => false)
    and after.areas.all_changes(before.areas, (_, _, _) => false)
    and after.lines.all_changes(before.lines, (_, _, _) => false)
}

pub fn lines_stay_put(before: State, after: State) -> Bool {
  after.lines.all_changes(before.lines, (_, old_row, new_row) => {
    old_row is none or new_row?.area_id == old_row?.area_id
  })
}

// The wait runs from the return, so one that came before the lift would cut it short.
pub fn returns_follow_lifts(before: State, after: State) -> Bool {
  after.dryings.all_new_values(
    before.dryings,
    drying => drying.dates,
    dates => dates.lifted <= (dates.returned else dates.lifted),
  )
}

pub fn dryings_are_kept(before: State, after: State) -> Bool {
  after.dryings.all_changes(before.dryings, (_, old_row, new_row) => {
    was = old_row else return true
    new_row is some(drying) and only_adds_to(was, drying)
  })
}

fn only_adds_to(was: Drying, drying: Drying) -> Bool {
  drying.line_id == was.line_id
    and drying.recorded == was.recorded
    and drying.dates.lifted == was.dates.lifted
    and (was.dates.returned is none or drying.dates.returned == was.dates.returned)
    and (was.struck_out is none or drying.struck_out == was.struck_out)
}

pub fn skippers_strike_nothing(before: State, after: State, tx: Tx) -> Bool {
  after.dryings.all_new_values(
    before.dryings,
    drying => drying.struck_out is not none,
    is_struck => not is_struck or roles.with_rank(tx.role) is not :skipper,
  )
}

pub fn managers_keep_closures(before: State, after: State, tx: Tx) -> Bool {
  after.closures.all_changes(before.closures, (_, _, new_row) => {
    new_row is not none and roles.with_rank(tx.role) is :manager
  })
}

// Only a closure's end can move, and never so that a day before today reads differently.
pub fn closures_keep_their_past(before: State, after: State, tx: Tx) -> Bool {
  after.closures.all_changes(before.closures, (_, old_row, new_row) => {
    was = old_row else return true
    closure = new_row else return false
    today = farm_day(before, tx.now) else return false
    keeps_past(was, closure, today)
  })
}

fn keeps_past(was: Closure, closure: Closure, today: Date) -> Bool {
  claim if result {
    every day: Date {
      day >= today or closure.days.covers(day) == was.days.covers(day)
    }
  }

  (old_end, new_end) = (was.days.reopens, closure.days.reopens)
  closure.area_id == was.area_id
    and closure.days.first == was.days.first
    and closure.reason == was.reason
    and closure.recorded == was.recorded
    and (new_end == old_end or ((old_end else today) >= today and (new_end else today) >= today))
}
