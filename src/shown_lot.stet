// A lot as people see it.
import time { Date }
import ./farm_settings { FarmClock }
import ./lot_record { Lot }
import ./shown_recall { ShownRecall }
import ./shown_slip { Mark }
import ./slip_record { Slip }
import ./state { State }

pub data ShownDelivery {
  key id: Int,
  buyer: Text,
  count: Int,
  day: Date,
  recorded: Mark,
  struck_out: Mark?,
}

pub data ShownLot {
  landed: Int,
  undelivered: Int,
  deliveries: List<ShownDelivery>,
  recalls: List<ShownRecall>,
}

pub fn ShownLot.new(db: State, clock: FarmClock, slip: Slip, lot: Lot, landed: Int) -> ShownLot {
  deliveries = List.filled_by(lot.deliveries.size, id => {
    delivery = lot.deliveries[id]
    ShownDelivery {
      id,
      buyer: delivery.buyer,
      count: delivery.count,
      day: delivery.day,
      recorded: Mark(delivery.recorded, clock),
      struck_out: delivery.struck_out.map(signature => Mark(signature, clock)),
    }
  })

  var recalls = List<ShownRecall>()
  if lot.open_recall is some(recall) { recalls.push(ShownRecall(db, clock, slip, recall)) }
  ShownLot { landed, undelivered: landed - lot.delivered(), deliveries, recalls }
}
