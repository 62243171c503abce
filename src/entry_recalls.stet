// The open recalls that one entry in the logs is a cause of. An entry is a drying or a closure.
import ./access
import ./lot_record { Cause }
import ./state { State }

pub data OpenRecall { key slip_id: Int, release: Int, has_other_cause: Bool }

pub data EntryRecalls {
  open: List<OpenRecall>,  // by release number
}

pub fn EntryRecalls.new(db: State, entry: Cause) -> EntryRecalls {
  open = recalled_lots(db, entry).map(slip_id => {
    recall = db.lot(slip_id).open_recall else panic("the index has just listed it")
    OpenRecall {
      slip_id,
      release: access.slip(db, slip_id).release_number(),
      has_other_cause: recall.causes != [entry],
    }
  })

  EntryRecalls { open: open.sorted_by(it => it.release) }
}

// These are slip ids.
fn recalled_lots(db: State, entry: Cause) -> List<Int> {
  id = entry.entry_id() else return []
  db.lots.all_with_key(it => it.open_for, id).keys()
}
