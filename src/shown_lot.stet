// A lot and its recalls as people see them.
import ../share/shown_recall {
  RecalledDelivery, RecallStage, RecallStatus, ShownAnswer, ShownDelivery, ShownRecall, Tally,
}
import ./farm_settings { FarmClock }
import ./lot_record { Lot, NumberedRecall, Recall }
import ./recall_revision
import ./shown_cause
import ./state { State }

pub data ShownLot {
  landed: Int,
  undelivered: Int,
  deliveries: List<ShownDelivery>,
  recalls: List<ShownRecall>,  // oldest first
}

pub fn ShownLot.new(db: State, clock: FarmClock, slip_id: Int) -> ShownLot {
  ((slip, landed), lot) = (db.source_of_lot(slip_id), db.lot(slip_id))
  (deliveries, undelivered) = (shown_deliveries(lot, clock), landed - lot.delivered())
  recalls = lot.recalls().map(numbered => {
    NumberedRecall { id, recall, .. } = numbered
    ShownRecall {
      slip_id,
      id,
      causes: recall.causes.map(cause => shown_cause.of(db, clock, slip, cause)),
      deliveries: with_answers(deliveries, recall, clock),
      undelivered,
      status: status_of(numbered, lot, landed, clock),
      revision: recall_revision.of(db, lot, recall),
    }
  })

  ShownLot { landed, undelivered, deliveries, recalls }
}

pub fn ShownLot.recall(self, id: Int) -> ShownRecall? { @recalls.first_where(it => it.id == id) }

fn shown_deliveries(lot: Lot, clock: FarmClock) -> List<ShownDelivery> {
  List.filled_by(lot.deliveries.size, id => {
    delivery = lot.deliveries[id]
    ShownDelivery {
      id,
      buyer: delivery.buyer,
      count: delivery.count,
      day: delivery.day,
      recorded: clock.mark(delivery.recorded),
      struck_out: delivery.struck_out.map(signature => clock.mark(signature)),
    }
  })
}

fn with_answers(
  deliveries: [ShownDelivery],
  recall: Recall,
  clock: FarmClock,
) -> List<RecalledDelivery> {
  var listed = deliveries.map(delivery => RecalledDelivery { delivery, answers: [] })
  for answer in recall.answers {
    shown = ShownAnswer { recovered: answer.recovered, by: clock.mark(answer.signature) }
    listed[answer.delivery_id].answers.push(shown)
  }

  listed
}

pub fn stage_of(numbered: NumberedRecall) -> RecallStage {
  ended = numbered.ended else return :open
  if ended.verdict is :closed(_) { :closed } else { :cleared }
}

fn status_of(numbered: NumberedRecall, lot: Lot, landed: Int, clock: FarmClock) -> RecallStatus {
  claim result.name == stage_of(numbered).name

  ended = numbered.ended else return :open
  by = clock.mark(ended.signature)
  match ended.verdict {
    :cleared(reason) => :cleared(reason, by)
    :closed(undelivered_recovered) => {
      var recovered: Int = undelivered_recovered
      for id, delivery in lot.deliveries {
        if delivery.struck_out is not none { continue }
        recovered += ended.recall.recovered_from(id) else panic("it was closed with every answer")
      }

      :closed(Tally { undelivered_recovered, recovered, missing: landed - recovered }, by)
    }
  }
}
