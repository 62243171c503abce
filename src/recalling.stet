// Recalls the lots that a change to the farm's records gives a cause, as part of that change.
import time { Date }
import ../share/waiting { DryingDates }
import ./hazards { Hazard }
import ./lot_record { Cause, Lot, Recall }
import ./slip_record { Slip }
import ./state { State }
import ./true_lots { has_cause, is_dealt_with }

// ## Which lots are recalled

// A hazard that has come to light.
data Finding {
  hazard: Hazard,
  cause: Cause?,  // none if it's still being typed in a form
  is_return: Bool = false,
}

// Whether a lot that the hazard affects has to be recalled for it.
fn Finding.is_news_for(self, slip: Slip, lot: Lot) -> Bool {
  if lot.is_closed() { return false }
  cause = @cause else return true
  if lot.is_open_for(cause) { return false }
  if not @is_return { return not lot.has_ended_recall_for(cause) }

  // The lift recalled it, so it has been cleared, by someone who couldn't know how long it waited.
  // But a return says nothing new about a lift on the harvest day, after the boat may have left.
  @hazard is :drying(_, dates) and dates.lifted < slip.request.day
}

// The mutations and the forms' warnings both ask this.
fn findings_to_recall_for(db: State, slip_id: Int, findings: [Finding]) -> List<Finding> {
  slip = db.slips.get(slip_id) else panic("only saved slips are listed")
  var found = findings.filter(it => it.hazard.affects(slip))
  if found.is_empty() { return found }
  lot = db.lot(slip_id)
  found.retain(it => it.is_news_for(slip, lot))
  found
}

// Each is looked up once, however many lots there are.
fn findings_of(db: State, causes: [Cause]) -> List<Finding> {
  claim are_findings_of(db, causes, result)

  causes.filter_map(cause => hazards.of_cause(db, cause).map(hazard => Finding { hazard, cause }))
}

// It's the same whether or not the return has been saved yet.
fn finding_of_return(db: State, id: Text, returned: Date) -> Finding {
  drying = db.dryings.get(id) else panic("the caller has looked it up")
  hazard = Hazard.drying(drying.line_id, DryingDates { lifted: drying.dates.lifted, returned })
  Finding { hazard, cause: :drying(id), is_return: true }
}

// Everything that could be a cause for some lot.
fn on_record(db: State) -> List<Cause> {
  claim every slip: Slip, cause: Cause {
    if has_cause(db, slip, cause) { result.has(cause) }
  }

  dryings = db.dryings.all().keys().map(id => Cause.drying(id))
  closures = db.closures.all().keys().map(id => Cause.closure(id))
  [Cause.stopped_release] + dryings + closures
}

// ## What a form would recall, if it were sent now

pub fn would_recall(db: State, hazard: Hazard) -> List<Int> {
  slips_to_recall(db, Finding { hazard, cause: none })
}

pub fn would_recall_for_return(db: State, id: Text, returned: Date) -> List<Int> {
  slips_to_recall(db, finding_of_return(db, id, returned))
}

fn slips_to_recall(db: State, take finding: Finding) -> List<Int> {
  (in_reach, findings) = (finding.hazard.slips_in_reach(db), [finding])
  in_reach.filter(slip_id => not findings_to_recall_for(db, slip_id, findings).is_empty())
}

// ## Recalling them

// For a drying or a closure that has just been recorded. Returns the slips whose lots it recalled.
pub fn recall_for_entry(edit db: State, entry: Cause) -> List<Int> {
  hazard = hazards.of_cause(db, entry) else panic("it has just been recorded")
  recall_for_causes(edit db, hazard.slips_in_reach(db), [entry])
}

// The same, for a drying whose return has just been recorded.
pub fn recall_for_return(edit db: State, id: Text, returned: Date) -> List<Int> {
  proved require db.dryings.row(id) is some(drying)
    and drying.dates.returned == returned
    and drying.struck_out is none
  claim identical(db, State { ..old db, lots: db.lots })
  claim every slip_id: Int { result.has(slip_id) == is_due_again(old db, slip_id, id) }
  claim every slip_id: Int {
    gains_causes(
      old db,
      slip_id,
      db.lots.row(slip_id),
      if is_due_again(old db, slip_id, id) { [Cause.drying(id)] } else { [] },
    )
  }

  finding = finding_of_return(db, id, returned)
  recall(edit db, finding.hazard.slips_in_reach(db), [finding])
}

// For a landing that has just been recorded, which may have any number of causes already.
pub fn recall_landing(edit db: State, slip_id: Int) {
  claim every cause: Cause {
    if db.slips.row(slip_id) is some(slip) and has_cause(db, slip, cause) {
      db.lots.row(slip_id) is some(lot) and is_dealt_with(lot, cause)
    }
  }

  _ = recall_for_causes(edit db, [slip_id], on_record(db))
}

// This changes nothing if every cause already has its recall.
pub fn recall_saved_lots(edit db: State) {
  claim true_lots.every_cause_is_dealt_with(db)

  _ = recall_for_causes(edit db, hazards.all_lots(db), on_record(db))
}

// Recalls each of these lots for whichever of the causes it has.
fn recall_for_causes(edit db: State, slip_ids: [Int], causes: [Cause]) -> List<Int> {
  claim identical(db, State { ..old db, lots: db.lots })
  claim every id: Int { gains_only_true_causes(old db, id, db.lots.row(id)) }
  claim every id in slip_ids { misses_none(old db, id, db.lots.row(id), causes) }

  recall(edit db, slip_ids, findings_of(db, causes))
}

fn recall(edit db: State, slip_ids: [Int], findings: [Finding]) -> List<Int> {
  claim identical(db, State { ..old db, lots: db.lots })
  claim every id: Int {
    is_recalled_if_listed(old db, id, db.lots.row(id), slip_ids, findings)
  }

  claim every id: Int {
    result.has(id) == (slip_ids.has(id) and not new_causes(old db, id, findings).is_empty())
  }

  var recalled = List<Int>()
  before = copy db
  for done, id in slip_ids {
    invariant every other: Int {
      is_recalled_if_listed(before, other, db.lots.row(other), slip_ids[..done], findings)
    }

    invariant every other: Int {
      recalled.has(other)
        == (slip_ids[..done].has(other) and not new_causes(before, other, findings).is_empty())
    }

    causes = new_causes(before, id, findings)
    if causes.is_empty() { continue }
    db.lots.put(id, before.lot(id).recalled_for(causes))
    recalled.push(id)
  }

  recalled
}

fn new_causes(db: State, slip_id: Int, findings: [Finding]) -> List<Cause> {
  claim every it in findings {
    if db.slips.row(slip_id) is some(slip) and it.hazard.affects(slip) and it.cause is some(cause) {
      result.has(cause) or not it.is_news_for(slip, db.lot(slip_id))
    }
  }

  findings_to_recall_for(db, slip_id, findings).filter_map(it => it.cause)
}

// ## What the claims above mean

spec fn are_findings_of(db: State, causes: [Cause], findings: [Finding]) -> Bool {
  (every it in findings {
    not it.is_return and it.cause is some(cause) and hazards.of_cause(db, cause) == it.hazard
  })
    and every cause in causes {
      if hazards.of_cause(db, cause) is some(hazard) { findings.has(Finding { hazard, cause }) }
    }
}

spec fn is_recalled_if_listed(
  before: State,
  id: Int,
  row: Lot?,
  slip_ids: [Int],
  findings: [Finding],
) -> Bool {
  if slip_ids.has(id) {
    gains_causes(before, id, row, new_causes(before, id, findings))
  } else {
    identical(row, before.lots.row(id))
  }
}

// Whether `row` is that lot with just these causes added to its open recall, or untouched if there
// are none.
spec fn gains_causes(before: State, id: Int, row: Lot?, causes: [Cause]) -> Bool {
  was = before.lots.row(id) else Lot {}
  earlier = was.open_recall else Recall {}
  if causes.is_empty() { return identical(row, before.lots.row(id)) }
  row is some(lot)
    and lot.open_recall is some(recall)
    and identical(lot, Lot { ..was, open_recall: Recall { ..earlier, causes: recall.causes } })
    and recall.causes == earlier.causes + causes
}

spec fn is_due_again(db: State, slip_id: Int, id: Text) -> Bool {
  db.slips.row(slip_id) is some(slip)
    and db.dryings.row(id) is some(drying)
    and drying.dates.lifted < slip.request.day
    and has_cause(db, slip, :drying(id))
    and not true_lots.is_open_or_closed(db.lots.row(slip_id) else Lot {}, :drying(id))
}

// Whether `row` is that lot untouched, or with more causes on its open recall and no other change.
spec fn gains_only_true_causes(before: State, id: Int, row: Lot?) -> Bool {
  was = before.lots.row(id) else Lot {}
  earlier = was.open_recall else Recall {}
  identical(row, before.lots.row(id))
    or (before.slips.row(id) is some(slip)
      and slip.landed() is not none
      and not was.is_closed()
      and row is some(lot)
      and lot.open_recall is some(recall)
      and identical(lot, Lot { ..was, open_recall: Recall { ..earlier, causes: recall.causes } })
      and recall.causes.starts_with(earlier.causes)
      and not recall.causes.is_empty()
      and every cause in recall.causes {
        earlier.causes.has(cause)
          or (has_cause(before, slip, cause) and not is_dealt_with(was, cause))
      })
}

spec fn misses_none(before: State, id: Int, row: Lot?, causes: [Cause]) -> Bool {
  every cause in causes {
    if before.slips.row(id) is some(slip) and has_cause(before, slip, cause) {
      row is some(lot) and is_dealt_with(lot, cause)
    }
  }
}
