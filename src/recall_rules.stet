// The rules about recalls, which `State.rules` applies to every change. They don't go through
// recalling.stet, so that a mistake there can't hide here too.
import time { Date }
import server/saved_state { Tx }
import ../share/roles
import ./lot_record { Cause, Lot, Recall }
import ./rule_helpers { added_recall_ending, all_lot_changes, own_signature }
import ./state { State }
import ./true_lots

fn open_or_empty(lot: Lot) -> Recall { lot.open_recall else Recall {} }

// An open recall only gains causes and answers, until it's ended as it stands.
pub fn recalls_are_kept(before: State, after: State) -> Bool {
  all_lot_changes(before, after, (_, was, lot) => {
    if added_recall_ending(was, lot) is some(ended) {
      return lot.ended_recalls == was.ended_recalls + [ended]
        and was.open_recall == ended.recall
        and lot.open_recall is none
    }

    if lot.ended_recalls != was.ended_recalls { return false }
    earlier = was.open_recall else return true
    lot.open_recall is some(recall)
      and recall.causes.starts_with(earlier.causes)
      and recall.answers.starts_with(earlier.answers)
  })
}

pub fn closed_lots_are_final(before: State, after: State) -> Bool {
  all_lot_changes(before, after, (_, was, lot) => {
    was.ended_recalls.all(it => it.verdict is :cleared(_)) or lot == was
  })
}

pub fn recalls_have_cause(before: State, after: State) -> Bool {
  all_lot_changes(before, after, (id, was, lot) => {
    recall = lot.open_recall else return true
    slip = after.slips.get(id) else return false
    earlier = open_or_empty(was).causes
    (was.open_recall is not none or not recall.causes.is_empty()) and recall.causes.all(cause => {
      earlier.has(cause)
        or (true_lots.has_cause(after, slip, cause) and not true_lots.is_dealt_with(was, cause))
        or true_lots.is_shown_too_early(before, after, slip, cause)
    })
  })
}

// A lot can only get a cause from a change to a drying, a closure or its own slip.
pub fn causes_are_recalled(before: State, after: State) -> Bool {
  after.dryings.all_changes(before.dryings, (id, _, row) => {
    row is none or (row is some(it) and is_recalled_from(after, it.dates.lifted, :drying(id)))
  })
    and after.closures.all_changes(before.closures, (id, _, row) => {
      row is none or (row is some(it) and is_recalled_from(after, it.days.first, :closure(id)))
    })
    and after.slips.all_changes(before.slips, (slip_id, _, row) => {
      slip = row else return true
      if slip.landed() is none { return true }
      dryings = after.dryings.all_with_key(it => it.line, slip.request.line_id).keys()
      closures = after.closures.all_with_key(it => it.area, slip.request.area_id).keys()
      is_recalled(after, slip_id, :stopped_release)
        and dryings.all(id => is_recalled(after, slip_id, :drying(id)))
        and closures.all(id => is_recalled(after, slip_id, :closure(id)))
    })
}

fn is_recalled_from(db: State, day: Date, cause: Cause) -> Bool {
  lots_from(db, day).all(id => is_recalled(db, id, cause))
}

fn lots_from(db: State, day: Date) -> List<Int> {
  db.slips.all_by(it => it.lot_day).from(Int(day.day_number())).keys()
}

// This is also true if the lot doesn't have that cause.
fn is_recalled(db: State, id: Int, cause: Cause) -> Bool {
  slip = db.slips.get(id) else return true
  not true_lots.has_cause(db, slip, cause) or true_lots.is_dealt_with(db.lot(id), cause)
}

// Whoever clears a lot while its cages are recorded as up can't know how long it waited. So once
// their return shows that it was too soon, no earlier clearing counts.
pub fn returns_are_not_hidden(before: State, after: State) -> Bool {
  after.dryings.all_changes(before.dryings, (drying_id, _, row) => {
    drying = row else return true
    lots_from(after, drying.dates.lifted).all(id => {
      slip = after.slips.get(id) else return true
      not true_lots.is_shown_too_early(before, after, slip, :drying(drying_id))
        or true_lots.is_open_or_closed(after.lot(id), :drying(drying_id))
    })
  })
}

// A new recall has none, since there was no open one to answer.
pub fn answers_are_sound(before: State, after: State, tx: Tx) -> Bool {
  (role, own) = (roles.with_rank(tx.role), own_signature(before, tx))
  all_lot_changes(before, after, (_, was, lot) => {
    (earlier, answers) = (open_or_empty(was).answers, open_or_empty(lot).answers)
    if answers.size <= earlier.size { return true }
    was.open_recall is not none
      and role is :yard_lead | :manager
      and answers[earlier.size..].all(answer => {
        delivery = lot.deliveries.get(answer.delivery_id) else return false
        answer.signature == own
          and delivery.struck_out is none
          and answer.recovered <= delivery.count
      })
  })
}

pub fn recall_endings_are_permitted(before: State, after: State, tx: Tx) -> Bool {
  all_lot_changes(before, after, (id, was, lot) => {
    ended = added_recall_ending(was, lot) else return true
    roles.with_rank(tx.role) is :manager
      and after.slips.get(id)?.request.signature.user_id != tx.user_id
      and ended.signature == own_signature(before, tx)
  })
}

pub fn closing_needs_every_answer(before: State, after: State) -> Bool {
  all_lot_changes(before, after, (slip_id, was, lot) => {
    ended = added_recall_ending(was, lot) else return true
    :closed(recovered) = ended.verdict else return true
    landed = after.slips.get(slip_id)?.landed() else return false
    is_settled = List.filled_by(lot.deliveries.size, id => {
      lot.deliveries[id].struck_out is not none
        or ended.recall.answers.any(it => it.delivery_id == id)
    })

    not is_settled.has(false) and recovered <= landed - lot.delivered()
  })
}

// A change that voids slips or records a landing may give a recall its causes, and nothing more.
// Any other slip that has a lot has ended, so it stays as it is anyway.
pub fn recalls_change_no_slip(before: State, after: State) -> Bool {
  after.slips.all_changes(before.slips, (_, _, _) => false)
    or all_lot_changes(before, after, (_, was, lot) => {
      lot.ended_recalls == was.ended_recalls
        and open_or_empty(lot).answers == open_or_empty(was).answers
    })
}
