// Who has a lot's oysters.
import calls
import time { Date }
import server/backend { Now, Tx, User }
import ../share/days
import ../share/inputs { Count, Name }
import ./access { LotAction }
import ./account
import ./farm_settings { FarmClock }
import ./lot_record { Delivery }
import ./shown_lot { ShownLot }
import ./state { State }

pub data LotPage { today: Date, lot: ShownLot, actions: List<LotAction> }

// This is none if nothing was landed on the slip.
export query of_slip(user: User, db: State, now: Now, slip_id: Int) -> LotPage? {
  slip = access.slip(db, slip_id)
  if slip.landed() is none { return none }
  (lot, clock) = (db.lot(slip_id), FarmClock(db, now))
  LotPage {
    today: clock.today,
    lot: ShownLot(db, clock, slip_id),
    actions: LotAction.all.filter(action => access.lot_refusal(user, slip, lot, action) is none),
  }
}

export mutation record(
  user: User,
  edit db: State,
  edit tx: Tx,
  slip_id: Int,
  buyer: Name,
  count: Count,
  day: Date,
) {
  (slip, landed) = access.landed_slip(db, user, slip_id, :deliver)
  check_day(day, slip.request.day, farm_settings.today(db, tx.now))
  var lot = db.lot(slip_id)
  left = landed - lot.delivered()
  if count > left {
    fail calls.invalid("That's more than the {left.with_commas()} undelivered.", field: "count")
  }

  lot.deliveries.push(Delivery { buyer, count, day, recorded: account.signature(db, user, tx.now) })
  db.lots.put(slip_id, lot)
}

// For a delivery that was a mistake. It stays on show, and its oysters are undelivered again.
export mutation strike_out(user: User, edit db: State, edit tx: Tx, slip_id: Int, id: Int) {
  _ = access.landed_slip(db, user, slip_id, :strike_out)
  var lot = db.lot(slip_id)
  delivery = access.delivery(lot, id)
  lot.deliveries[id] = Delivery { ..delivery, struck_out: account.signature(db, user, tx.now) }
  db.lots.put(slip_id, lot)
}

fn check_day(day: Date, harvested: Date, today: Date) {
  if day < harvested {
    fail calls.invalid("They weren't harvested until {days.long(harvested)}.", field: "day")
  }

  if day > today {
    fail calls.invalid("Record a delivery once it's made, and not ahead.", field: "day")
  }
}
