// The open recalls that one entry in the logs is a cause of. An entry is a drying or a closure.
import server/backend { User }
import ./access
import ./lot_record { Cause, Lot }
import ./recall_revision
import ./slip_record { Slip }
import ./state { State }

// Whether the reader can clear a recall from its entry, or else why not.
pub type Standing = clearable | has_other_cause | needs_manager | needs_other_manager

fn standing(user: User, slip: Slip, lot: Lot, entry: Cause) -> Standing {
  if lot.open_recall?.causes != [entry] { return :has_other_cause }
  if access.lot_refusal(user, slip, lot, :end_recall) is none { return :clearable }
  if access.may(user, :end_recall) { :needs_other_manager } else { :needs_manager }
}

pub data OpenRecall { key slip_id: Int, release: Int, standing: Standing }

// A manager clears the recalls that they saw. This stands for them, however many there are.
// Losing one adds to `ended`. Gaining one, or a change to one, adds to `revision`.
pub data EntryVersion { entry: Cause, ended: Int, revision: Int }

pub data EntryRecalls {
  open: List<OpenRecall>,  // by release number
  offer: EntryVersion?,    // if the reader can clear any of them
}

pub fn EntryRecalls.new(db: State, user: User, entry: Cause) -> EntryRecalls {
  claim every it in result.open {
    db.slips.row(it.slip_id) is some(slip)
      and slip.landed() is not none
      and it.standing == standing(user, slip, db.lot(it.slip_id), entry)
  }

  claim every i in 0..result.open.size, j in 0..i {
    result.open[i].slip_id != result.open[j].slip_id
  }

  claim every slip_id: Int {
    if entry is not :stopped_release and db.lots.row(slip_id)?.open_recall?.causes == [entry] {
      result.open.any(it => it.slip_id == slip_id)
    }
  }

  id = entry.entry_id() else return EntryRecalls { open: [], offer: none }
  slip_ids = db.lots.all_with_key(it => it.open_for, id).keys()
  open = slip_ids.map(slip_id => {
    (slip, _) = db.source_of_lot(slip_id)
    OpenRecall {
      slip_id,
      release: slip.release_number(),
      standing: standing(user, slip, db.lot(slip_id), entry),
    }
  })

  var offer: EntryVersion? = none
  if open.any(it => it.standing is :clearable) {
    offer = EntryVersion {
      entry,
      ended: ended_count(db, id, entry),
      revision: slip_ids.sum(slip_id => revision_of(db, slip_id)),
    }
  }

  EntryRecalls { open: open.sorted_by(it => it.release), offer }
}

// A lot can have two, since a return can recall it again.
fn ended_count(db: State, id: Text, entry: Cause) -> Int {
  lots = db.lots.all_with_key(it => it.ended_for, id).values()
  lots.sum(lot => Int(lot.ended_recalls.count(it => it.recall.causes.has(entry))))
}

fn revision_of(db: State, slip_id: Int) -> Int {
  lot = db.lot(slip_id)
  recall = lot.open_recall else panic("the index has just listed it")
  recall_revision.of(db, lot, recall)
}
