// Working through a recall, and ending it.
import calls { Seen }
import server/backend { Tx, User }
import ../share/inputs { Reason, Recovered }
import ../share/shown_recall { RecallVersion }
import ./access
import ./account
import ./entry_recalls { EntryRecalls, EntryVersion, OpenRecall }
import ./farm_settings { FarmClock }
import ./lot_record { Answer, Cause, EndedRecall, Lot, Recall }
import ./records { Signature }
import ./shown_lot { ShownLot }
import ./state { State }

// This names the recall, so that an answer from an old screen can't go to a later one.
export mutation answer(
  user: User,
  edit db: State,
  edit tx: Tx,
  slip_id: Int,
  recall_id: Int,
  delivery_id: Int,
  recovered: Recovered,
) {
  _ = access.landed_slip(db, user, slip_id, :answer)
  var lot = db.lot(slip_id)
  var recall = access.open_recall(lot, recall_id)
  check_recovered(recovered, access.delivery(lot, delivery_id).count, "delivered")
  signature = account.signature(db, user, tx.now)
  recall.answers.push(Answer { delivery_id, recovered, signature })
  lot.open_recall = recall
  db.lots.put(slip_id, lot)
}

// `recovered` is how many of the undelivered were.
export mutation close(
  user: User,
  edit db: State,
  edit tx: Tx,
  seen: Seen<RecallVersion>,
  recovered: Recovered,
) {
  (_, landed) = access.landed_slip(db, user, seen.value.slip_id, :end_recall)
  (lot, recall) = recall_as_seen(db, tx.now, seen)
  for id, delivery in lot.deliveries {
    if delivery.struck_out is none and recall.recovered_from(id) is none {
      fail calls.invalid("The delivery to {delivery.buyer} has no answer yet.")
    }
  }

  check_recovered(recovered, landed - lot.delivered(), "undelivered")
  signature = account.signature(db, user, tx.now)
  db.lots.put(seen.value.slip_id, lot.ended(recall, :closed(recovered), signature))
}

// For a false alarm.
export mutation clear(
  user: User,
  edit db: State,
  edit tx: Tx,
  seen: Seen<RecallVersion>,
  reason: Reason,
) {
  _ = access.landed_slip(db, user, seen.value.slip_id, :end_recall)
  (lot, recall) = recall_as_seen(db, tx.now, seen)
  signature = account.signature(db, user, tx.now)
  db.lots.put(seen.value.slip_id, lot.ended(recall, :cleared(reason), signature))
}

// For a drying or a closure that was a mistake. Returns the recalls that it cleared.
export mutation clear_entry(
  user: User,
  edit db: State,
  edit tx: Tx,
  seen: Seen<EntryVersion>,
  reason: Reason,
) -> List<OpenRecall> {
  claim if fails { identical(db, old db) }
  claim identical(db, State { ..old db, lots: db.lots }) and identical(tx, old tx)

  // Oysters that are recalled for anything else stay recalled.
  claim every id: Int {
    if (old db).lots.row(id)?.open_recall is some(recall)
        and recall.causes.any(cause => cause != seen.value.entry) {
      identical(db.lots.row(id), (old db).lots.row(id))
    }
  }

  spec own = account.signature(old db, user, old tx.now)
  claim if succeeds { access.may(user, :end_recall) }
  claim if succeeds {
    every id: Int {
      is_cleared_if_due(old db, id, db.lots.row(id), seen.value.entry, reason, own)
    }
  }

  access.permit(user, :end_recall)
  current = EntryRecalls(db, user, seen.value.entry)
  version = current.offer else fail calls.invalid(
    "This entry isn't the only cause of any open recall that you can clear."
  )

  seen.check_unchanged(version)
  cleared = current.open.filter(it => it.standing is :clearable)
  signature = account.signature(db, user, tx.now)
  spec before = db
  for done, it in cleared {
    invariant every id: Int {
      if cleared[..done].any(other => other.slip_id == id) {
        is_cleared_if_due(before, id, db.lots.row(id), seen.value.entry, reason, signature)
      } else {
        identical(db.lots.row(id), before.lots.row(id))
      }
    }

    lot = db.lot(it.slip_id)
    recall = lot.open_recall else panic("it has just been listed as open")
    db.lots.put(it.slip_id, lot.ended(recall, :cleared(reason), signature))
  }

  cleared
}

// Whether `row` is that lot with its recall cleared, if the entry was its only cause and someone
// else requested it, and otherwise untouched.
spec fn is_cleared_if_due(
  before: State,
  id: Int,
  row: Lot?,
  entry: Cause,
  reason: Reason,
  signature: Signature,
) -> Bool {
  if before.lots.row(id) is some(was)
      and was.open_recall is some(recall)
      and recall.causes == [entry]
      and not was.is_closed()
      and before.slips.row(id)?.request.signature.user_id != signature.user_id {
    before.slips.row(id)?.landed() is not none
      and row is some(lot)
      and identical(lot, Lot { ..was, ended_recalls: lot.ended_recalls, open_recall: none })
      and lot.ended_recalls
        == was.ended_recalls + [EndedRecall { recall, verdict: :cleared(reason), signature }]
  } else {
    identical(row, before.lots.row(id))
  }
}

// Returns the lot and its open recall, if that still reads as the manager saw it.
fn recall_as_seen(db: State, now: Moment, seen: Seen<RecallVersion>) -> (Lot, Recall) {
  (slip_id, id) = (seen.value.slip_id, seen.value.id)
  lot = db.lot(slip_id)
  recall = access.open_recall(lot, id)
  shown = ShownLot(db, FarmClock(db, now), slip_id).recall(id) else panic("it's the open one")
  seen.check_unchanged(shown.version())
  (lot, recall)
}

fn check_recovered(recovered: Recovered, count: Int, which: Str) {
  if recovered > count {
    fail calls.invalid("That's more than the {count.with_commas()} {which}.", field: "recovered")
  }
}
