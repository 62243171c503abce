// Recalls the lots that a change to the farm's records gives a cause, as part of that change.
import time { Date }
import ../share/closed_days { ClosedDays }
import ../share/waiting { DryingDates }
import ./lot_record { Cause, Lot, Recall }
import ./records { Drying }
import ./slip_record { Slip }
import ./state { State }
import ./true_lots { has_cause, is_dealt_with }

// What a cause says happened.
pub type Hazard =
  | stopped_release
  | drying(line_id: Text, dates: DryingDates)
  | closure(area_id: Text, days: ClosedDays)

// The log has no hours, so a lift or a closure on the harvest day counts.
pub fn Hazard.affects(self, slip: Slip) -> Bool {
  if slip.landed() is none { return false }
  day = slip.request.day
  match self {
    :stopped_release => slip.landing is not none
    :drying(line_id, dates) => {
      line_id == slip.request.line_id
        and (dates.holds(day) or dates.rules_out(day, slip.latest_wait()))
    }
    :closure(area_id, days) => area_id == slip.request.area_id and days.covers(day)
  }
}

// No drying or closure affects a harvest from before it began.
pub fn Hazard.slips_in_reach(self, db: State) -> List<Int> {
  claim every id: Int {
    if db.slips.row(id) is some(slip) and @affects(slip) { result.has(id) }
  }

  match self {
    :stopped_release => all_lots(db)
    :drying(_, dates) => lots_from(db, dates.lifted)
    :closure(_, days) => lots_from(db, days.first)
  }
}

fn all_lots(db: State) -> List<Int> { db.slips.all_by(it => it.lot_day).keys() }

fn lots_from(db: State, day: Date) -> List<Int> {
  claim every id: Int {
    if db.slips.row(id) is some(slip) and slip.landed() is not none and day <= slip.request.day {
      result.has(id)
    }
  }

  db.slips.all_by(it => it.lot_day).from(Int(day.day_number())).keys()
}

// This is none for a drying that's struck out.
fn hazard_of(db: State, cause: Cause) -> Hazard? {
  claim every slip: Slip {
    has_cause(db, slip, cause) == (result is some(hazard) and hazard.affects(slip))
  }

  match cause {
    :stopped_release => :stopped_release
    :drying(id) => {
      drying = try db.dryings.get(id)
      if drying.struck_out is none { :drying(drying.line_id, drying.dates) } else { none }
    }
    :closure(id) => db.closures.get(id).map(it => Hazard.closure(it.area_id, it.days))
  }
}

// For a drying or a closure that has just been recorded. Returns the slips whose lots it recalled.
pub fn recall_affected(edit db: State, cause: Cause) -> List<Int> {
  hazard = hazard_of(db, cause) else panic("it has just been recorded")
  recall(edit db, hazard.slips_in_reach(db), [cause])
}

// The slips whose lots were cleared of this drying while its cages were up, and that this return
// shows were harvested too early. It says nothing new about a lift on the harvest day, which may
// have come after the boat left.
pub fn cleared_too_soon(db: State, id: Text, drying: Drying, returned: Date) -> List<Int> {
  claim if db.dryings.row(id) == drying
      and drying.dates.returned == returned
      and drying.struck_out is none {
    every slip_id: Int { result.has(slip_id) == is_due_again(db, slip_id, id) }
  }

  lifted = drying.dates.lifted
  hazard = Hazard.drying(drying.line_id, DryingDates { lifted, returned })
  hazard.slips_in_reach(db).filter(slip_id => {
    slip = db.slips.get(slip_id) else panic("only saved slips are listed")
    if lifted == slip.request.day or not hazard.affects(slip) { return false }

    // The lift recalled it, so if that's neither open nor closed, it was cleared.
    lot = db.lot(slip_id)
    not lot.is_open_for(:drying(id)) and not lot.is_closed()
  })
}

// For a drying whose return has just been recorded. Returns the slips whose lots it recalled.
pub fn recall_again(edit db: State, id: Text, drying: Drying, returned: Date) -> List<Int> {
  proved require db.dryings.row(id) == drying
  proved require drying.dates.returned == returned and drying.struck_out is none
  claim identical(db, State { ..old db, lots: db.lots })
  claim every slip_id: Int {
    is_recalled_if(is_due_again(old db, slip_id, id), old db, slip_id, db.lots.row(slip_id), id)
  }

  (before, slip_ids) = (copy db, cleared_too_soon(db, id, drying, returned))
  for done, slip_id in slip_ids {
    invariant every other: Int {
      is_recalled_if(slip_ids[..done].has(other), before, other, db.lots.row(other), id)
    }

    db.lots.put(slip_id, before.lot(slip_id).recalled_for([:drying(id)]))
  }

  slip_ids
}

spec fn is_due_again(db: State, slip_id: Int, id: Text) -> Bool {
  db.slips.row(slip_id) is some(slip)
    and db.dryings.row(id) is some(drying)
    and drying.dates.lifted < slip.request.day
    and has_cause(db, slip, :drying(id))
    and not true_lots.is_open_or_closed(db.lots.row(slip_id) else Lot {}, :drying(id))
}

// Whether `row` is that lot with the drying added to its open recall if it's due, and otherwise
// untouched.
spec fn is_recalled_if(is_due: Bool, before: State, slip_id: Int, row: Lot?, id: Text) -> Bool {
  was = before.lots.row(slip_id) else Lot {}
  earlier = was.open_recall else Recall {}
  if is_due {
    row is some(lot)
      and lot.open_recall is some(recall)
      and identical(lot, Lot { ..was, open_recall: Recall { ..earlier, causes: recall.causes } })
      and recall.causes == earlier.causes + [Cause.drying(id)]
  } else {
    identical(row, before.lots.row(slip_id))
  }
}

// For a landing that has just been recorded, which may have any number of causes already.
pub fn recall_landing(edit db: State, slip_id: Int) {
  claim every cause: Cause {
    if db.slips.row(slip_id) is some(slip) and has_cause(db, slip, cause) {
      db.lots.row(slip_id) is some(lot) and is_dealt_with(lot, cause)
    }
  }

  _ = recall(edit db, [slip_id], on_record(db))
}

// This changes nothing if every cause already has its recall.
pub fn recall_saved_lots(edit db: State) {
  claim true_lots.every_cause_is_dealt_with(db)

  _ = recall(edit db, all_lots(db), on_record(db))
}

// Everything that could be a cause for some lot.
fn on_record(db: State) -> List<Cause> {
  claim every slip: Slip, cause: Cause {
    if has_cause(db, slip, cause) { result.has(cause) }
  }

  dryings = db.dryings.all().keys().map(id => Cause.drying(id))
  closures = db.closures.all().keys().map(id => Cause.closure(id))
  [Cause.stopped_release] + dryings + closures
}

// Recalls each of these lots for whichever of the causes it has.
fn recall(edit db: State, slip_ids: [Int], causes: [Cause]) -> List<Int> {
  claim identical(db, State { ..old db, lots: db.lots })
  claim every id: Int { gains_only_true_causes(old db, id, db.lots.row(id)) }
  claim every id in slip_ids { misses_none(old db, id, db.lots.row(id), causes) }

  var recalled = List<Int>()
  (before, hazards) = (copy db, with_hazards(db, causes))
  for done, id in slip_ids {
    invariant every other: Int { gains_only_true_causes(before, other, db.lots.row(other)) }
    invariant every other in slip_ids[..done] {
      misses_none(before, other, db.lots.row(other), causes)
    }

    if recalled_lot(before, id, causes, hazards) is some(lot) {
      db.lots.put(id, lot)
      recalled.push(id)
    }
  }

  recalled
}

// This is none if the lot has no cause that it doesn't account for already.
fn recalled_lot(db: State, id: Int, causes: [Cause], hazards: [(Cause, Hazard)]) -> Lot? {
  proved require are_hazards_of(db, causes, hazards)
  claim gains_only_true_causes(db, id, if result is none { db.lots.row(id) } else { result })
  claim misses_none(db, id, if result is none { db.lots.row(id) } else { result }, causes)

  slip = db.slips.get(id) else panic("only saved slips are listed")
  found = causes_of(db, slip, causes, hazards)
  if found.is_empty() { return none }
  lot = db.lot(id)
  fresh = found.filter(cause => not lot.accounts_for(cause))
  if fresh.is_empty() { none } else { lot.recalled_for(fresh) }
}

fn causes_of(db: State, slip: Slip, causes: [Cause], hazards: [(Cause, Hazard)]) -> List<Cause> {
  proved require are_hazards_of(db, causes, hazards)
  claim every cause in result { has_cause(db, slip, cause) }
  claim every cause in causes {
    if has_cause(db, slip, cause) { result.has(cause) }
  }

  hazards.filter(((_, hazard)) => hazard.affects(slip)).map(((cause, _)) => cause)
}

spec fn are_hazards_of(db: State, causes: [Cause], hazards: [(Cause, Hazard)]) -> Bool {
  (every pair in hazards { hazard_of(db, pair.0) == pair.1 }) and every cause in causes {
    if hazard_of(db, cause) is some(hazard) { hazards.has((cause, hazard)) }
  }
}

// Each is looked up once, however many lots there are.
fn with_hazards(db: State, causes: [Cause]) -> List<(Cause, Hazard)> {
  claim are_hazards_of(db, causes, result)

  causes.filter_map(cause => hazard_of(db, cause).map(hazard => (cause, hazard)))
}

// Whether `row` is that lot untouched, or with more causes on its open recall and no other change.
spec fn gains_only_true_causes(before: State, id: Int, row: Lot?) -> Bool {
  was = before.lots.row(id) else Lot {}
  earlier = was.open_recall else Recall {}
  identical(row, before.lots.row(id))
    or (before.slips.row(id) is some(slip)
      and slip.landed() is not none
      and not was.is_closed()
      and row is some(lot)
      and lot.open_recall is some(recall)
      and identical(lot, Lot { ..was, open_recall: Recall { ..earlier, causes: recall.causes } })
      and recall.causes.starts_with(earlier.causes)
      and not recall.causes.is_empty()
      and every cause in recall.causes {
        earlier.causes.has(cause)
          or (has_cause(before, slip, cause) and not is_dealt_with(was, cause))
      })
}

spec fn misses_none(before: State, id: Int, row: Lot?, causes: [Cause]) -> Bool {
  every cause in causes {
    if before.slips.row(id) is some(slip) and has_cause(before, slip, cause) {
      row is some(lot) and is_dealt_with(lot, cause)
    }
  }
}
