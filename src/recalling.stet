// Recalls the lots that a change to the farm's records gives a cause, as part of that change.
import time { Date }
import ../share/closed_days { ClosedDays }
import ../share/waiting { DryingDates }
import ./lot_record { Cause }
import ./slip_record { Slip }
import ./state { State }
import ./true_lots

// What a cause says happened.
pub type Hazard =
  | stopped_release
  | drying(line_id: Text, dates: DryingDates)
  | closure(area_id: Text, days: ClosedDays)

// The log has no hours, so a lift or a closure on the harvest day counts.
pub fn Hazard.affects(self, slip: Slip) -> Bool {
  if slip.landed() is none { return false }
  day = slip.request.day
  match self {
    :stopped_release => slip.landing is not none
    :drying(line_id, dates) => {
      line_id == slip.request.line_id
        and (dates.holds(day) or dates.rules_out(day, slip.latest_wait()))
    }
    :closure(area_id, days) => area_id == slip.request.area_id and days.covers(day)
  }
}

// No drying or closure affects a harvest from before it began.
pub fn Hazard.slips_in_reach(self, db: State) -> List<Int> {
  match self {
    :stopped_release => db.slips.all().keys()
    :drying(_, dates) => slips_from(db, dates.lifted)
    :closure(_, days) => slips_from(db, days.first)
  }
}

fn slips_from(db: State, day: Date) -> List<Int> { db.slips.all_by(it => it.day).from(day).keys() }

// For a drying or a closure that has just been recorded. Returns the slips whose lots it recalled.
pub fn recall_affected(edit db: State, cause: Cause, hazard: Hazard) -> List<Int> {
  recall(edit db, hazard.slips_in_reach(db), [(cause, hazard)])
}

// For a landing that has just been recorded, which may have any number of causes already.
pub fn recall_landing(edit db: State, slip_id: Int) {
  _ = recall(edit db, [slip_id], on_record(db))
}

// This changes nothing if every cause already has its recall.
pub fn recall_saved_lots(edit db: State) {
  claim true_lots.every_cause_is_dealt_with(db)

  _ = recall(edit db, db.slips.all().keys(), on_record(db))
}

fn on_record(db: State) -> List<(Cause, Hazard)> {
  stopped: List<(Cause, Hazard)> = [(:stopped_release, :stopped_release)]
  counted = db.dryings.all().to_list().filter(((_, drying)) => drying.struck_out is none)
  dryings = counted.map(((id, it)) => (Cause.drying(id), Hazard.drying(it.line_id, it.dates)))
  closures = db.closures.all()
    .to_list()
    .map(((id, it)) => (Cause.closure(id), Hazard.closure(it.area_id, it.days)))
  stopped + dryings + closures
}

fn recall(edit db: State, slip_ids: [Int], hazards: [(Cause, Hazard)]) -> List<Int> {
  var recalled = List<Int>()
  for id in slip_ids {
    slip = db.slips.get(id) else panic("only saved slips are listed")
    found = hazards.filter(((_, hazard)) => hazard.affects(slip)).map(((cause, _)) => cause)
    if found.is_empty() { continue }
    lot = db.lot(id)
    fresh = found.filter(cause => not lot.accounts_for(cause))
    if fresh.is_empty() { continue }
    db.lots.put(id, lot.recalled_for(fresh))
    recalled.push(id)
  }

  recalled
}
