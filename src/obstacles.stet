// What stands in the way of harvesting a line on a day, in words for the crew.
import time { Date }
import ../share/days
import ../share/waiting { Handling }
import ./closures
import ./dryings
import ./safety
import ./slip_record { Request }
import ./state { State }
import ./true_dates
import ./true_stamps

pub const unsigned_drying =
  "The line's last drying has changed, and a yard lead has to sign for the new dates."

// The line's handling dates for a harvest on `day`. A lift after that day has no bearing on it.
pub fn handling_for(db: State, line_id: Str, day: Date) -> Handling {
  claim true_dates.are_latest(db, line_id, day, result)

  begun = dryings.of_line(db, line_id).filter(drying => drying.lifted <= day)
  waiting.handling(begun, db.settings.waiting_days)
}

// Why this request can't go ahead now, or none if it can.
pub fn find(db: State, request: Request) -> Text? {
  reason_to_hold(db, request) else reason_to_void(db, request)
}

// Why this request can't go ahead until more is known.
pub fn reason_to_hold(db: State, request: Request) -> Text? {
  up = try dryings.of_line(db, request.line_id).first_where(drying => drying.holds(request.day))
  "The cages have been up since {days.short(up.lifted)}, and aren't recorded as back."
}

// Why this request can't go ahead at all.
pub fn reason_to_void(db: State, request: Request) -> Text? {
  too_early(db, request) else closed(db, request)
}

fn too_early(db: State, request: Request) -> Text? {
  claim (result is not none) == safety.is_too_soon(db, request)
  claim if result is some(reason) { true_stamps.names_drying(db, request, reason) }

  logged = db.dryings.all_with_key(it => it.line, request.line_id).values()
  wait = db.settings.waiting_days
  if not logged.any(it => it.struck_out is none and it.dates.rules_out(request.day, wait)) {
    return none
  }

  in_the_way = dryings.of_line(db, request.line_id).filter(it => it.rules_out(request.day, wait))
  waiting.handling(in_the_way, wait).describe()
}

fn closed(db: State, request: Request) -> Text? {
  claim (result is not none) == safety.is_closed(db, request)
  claim if result is some(reason) { true_stamps.names_closure(db, request, reason) }

  closure = try closures.of_area(db, request.area_id).first_where(it => it.days.covers(request.day))
  closure.describe(request.area_name)
}
