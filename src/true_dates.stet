// What it means for the dates on a slip to be right, as the proofs state it. Like safety.stet, none
// of this runs, and it doesn't use the helpers that find a line's last drying.
import time { Date }
import ../share/waiting { DryingDates, Handling }
import ./safety
import ./slip_record { Request }
import ./state { State }

// Whether `handling` has the farm's waiting period, and the line's last drying of those that had
// begun by `day`.
pub spec fn are_latest(db: State, line_id: Str, day: Date, handling: Handling) -> Bool {
  handling.waiting_days == db.settings.waiting_days
    and (if handling.last_drying is some(last) {
      is_logged(db, line_id, last) and last.lifted <= day
    })
    and every dates: DryingDates {
      if is_logged(db, line_id, dates) and dates.lifted <= day {
        handling.last_drying is some(last) and ends_by(dates, last)
      }
    }
}

pub spec fn is_logged(db: State, line_id: Str, dates: DryingDates) -> Bool {
  any id: Text {
    db.dryings.row(id) is some(drying)
      and drying.line_id == line_id
      and drying.struck_out is none
      and drying.dates == dates
  }
}

// Cages that are still up will go back after any that are back already.
spec fn ends_by(drying: DryingDates, last: DryingDates) -> Bool {
  last.returned is none
    or (drying.returned is some(back) and last.returned is some(end) and back <= end)
}

// The earliest eligible day is exactly where the wait ends, counting all of the line's dryings and
// not just the one that's shown. This holds for each day from that lift through `day`.
pub proof fn eligible_day_is_first_allowed(
  db: State,
  day: Date,
  handling: Handling,
  request: Request,
) {
  require are_latest(db, request.line_id, day, handling) and request.day <= day
  claim if handling.last_drying is some(last)
      and handling.eligible_day() is some(eligible)
      and last.lifted <= request.day {
    safety.is_too_soon(db, request) == (request.day < eligible)
  }

  claim if handling.last_drying is none { not safety.is_too_soon(db, request) }
}
