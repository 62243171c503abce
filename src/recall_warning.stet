// The lots that a form would recall, for it to list before it's sent.
import calls
import time { Date }
import server/backend { User }
import ./access
import ./hazards { Hazard }
import ./recalling
import ./state { State }

pub data AffectedLot { key slip_id: Int, release: Int, line: Text, day: Date, is_recalled: Bool }

// The lots that a drying or a closure would recall, if it were recorded now.
export query affected_by(_user: User, db: State, hazard: Hazard) -> List<AffectedLot> {
  recalling.would_recall(db, hazard).map(slip_id => affected_lot(db, slip_id))
}

// The same, for a drying's return. Someone may have just recorded one, or struck the drying out.
export query affected_by_return(
  _user: User,
  db: State,
  id: Text,
  returned: Date,
) -> List<AffectedLot> {
  drying = db.dryings.get(id) else fail calls.not_found("There's no such drying.")
  if drying.dates.returned is not none or drying.struck_out is not none { return [] }
  recalling.would_recall_for_return(db, id, returned).map(slip_id => affected_lot(db, slip_id))
}

fn affected_lot(db: State, slip_id: Int) -> AffectedLot {
  slip = access.slip(db, slip_id)
  AffectedLot {
    slip_id,
    release: slip.release_number(),
    line: slip.request.line_name,
    day: slip.request.day,
    is_recalled: db.lot(slip_id).open_recall is not none,
  }
}
