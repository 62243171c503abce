// Which lots a stopped release, a drying or a closure bears on.
import time { Date }
import ../share/closed_days { ClosedDays }
import ../share/waiting { DryingDates }
import ./lot_record { Cause }
import ./slip_record { Slip }
import ./state { State }
import ./true_lots { has_cause }

// What a cause says happened.
pub type Hazard =
  | stopped_release
  | drying(line_id: Text, dates: DryingDates)
  | closure(area_id: Text, days: ClosedDays)

// The log has no hours, so a lift or a closure on the harvest day counts.
pub fn Hazard.affects(self, slip: Slip) -> Bool {
  if slip.landed() is none { return false }
  day = slip.request.day
  match self {
    :stopped_release => slip.landing is not none
    :drying(line_id, dates) => {
      line_id == slip.request.line_id
        and (dates.holds(day) or dates.rules_out(day, slip.latest_wait()))
    }
    :closure(area_id, days) => area_id == slip.request.area_id and days.covers(day)
  }
}

// No drying or closure affects a harvest from before it began.
pub fn Hazard.slips_in_reach(self, db: State) -> List<Int> {
  claim every id: Int {
    if db.slips.row(id) is some(slip) and @affects(slip) { result.has(id) }
  }

  match self {
    :stopped_release => all_lots(db)
    :drying(_, dates) => lots_from(db, dates.lifted)
    :closure(_, days) => lots_from(db, days.first)
  }
}

pub fn all_lots(db: State) -> List<Int> { db.slips.all_by(it => it.lot_day).keys() }

fn lots_from(db: State, day: Date) -> List<Int> {
  claim every id: Int {
    if db.slips.row(id) is some(slip) and slip.landed() is not none and day <= slip.request.day {
      result.has(id)
    }
  }

  db.slips.all_by(it => it.lot_day).from(Int(day.day_number())).keys()
}

// This is none for a drying that's struck out.
pub fn of_cause(db: State, cause: Cause) -> Hazard? {
  claim every slip: Slip {
    has_cause(db, slip, cause) == (result is some(hazard) and hazard.affects(slip))
  }

  match cause {
    :stopped_release => :stopped_release
    :drying(id) => {
      drying = try db.dryings.get(id)
      if drying.struck_out is none { :drying(drying.line_id, drying.dates) } else { none }
    }
    :closure(id) => db.closures.get(id).map(it => Hazard.closure(it.area_id, it.days))
  }
}
