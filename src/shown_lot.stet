// A lot and its recalls as people see them.
import time { Date }
import ./farm_settings { FarmClock }
import ./lot_record { Lot, NumberedRecall, Recall }
import ./recall_revision
import ./shown_cause { ShownCause }
import ./shown_slip { Mark }
import ./state { State }

pub data ShownDelivery {
  key id: Int,
  buyer: Text,
  count: Int,
  day: Date,
  recorded: Mark,
  struck_out: Mark?,
}

pub data ShownAnswer { recovered: Int, by: Mark }

// The last answer is the one that counts.
pub data RecalledDelivery { delivery: ShownDelivery, answers: List<ShownAnswer> }

// `recovered` and `missing` are of the whole lot.
pub data Tally { undelivered_recovered: Int, recovered: Int, missing: Int }
pub type RecallStatus = open | closed(tally: Tally, by: Mark) | cleared(reason: Text, by: Mark)

// A status without its details. The list of every recall has only this, since working out each
// one's tally and time would slow it down.
pub type RecallStage = open | closed | cleared

pub data ShownRecall {
  slip_id: Int,
  key id: Int,
  causes: List<ShownCause>,
  deliveries: List<RecalledDelivery>,
  undelivered: Int,
  status: RecallStatus,
  revision: Int,
}

// A manager ends the recall that they saw. The whole of a long one wouldn't fit in a request.
pub data RecallVersion { slip_id: Int, id: Int, revision: Int }

pub fn ShownRecall.version(self) -> RecallVersion {
  RecallVersion { slip_id: @slip_id, id: @id, revision: @revision }
}

pub data ShownLot {
  landed: Int,
  undelivered: Int,
  deliveries: List<ShownDelivery>,
  recalls: List<ShownRecall>,  // oldest first
}

pub fn ShownLot.new(db: State, clock: FarmClock, slip_id: Int) -> ShownLot {
  ((slip, landed), lot) = (db.source_of_lot(slip_id), db.lot(slip_id))
  (deliveries, undelivered) = (shown_deliveries(lot, clock), landed - lot.delivered())
  recalls = lot.recalls().map(numbered => {
    NumberedRecall { id, recall, .. } = numbered
    ShownRecall {
      slip_id,
      id,
      causes: recall.causes.map(cause => ShownCause(db, clock, slip, cause)),
      deliveries: with_answers(deliveries, recall, clock),
      undelivered,
      status: status_of(numbered, lot, landed, clock),
      revision: recall_revision.of(db, lot, recall),
    }
  })

  ShownLot { landed, undelivered, deliveries, recalls }
}

pub fn ShownLot.recall(self, id: Int) -> ShownRecall? { @recalls.first_where(it => it.id == id) }

fn shown_deliveries(lot: Lot, clock: FarmClock) -> List<ShownDelivery> {
  List.filled_by(lot.deliveries.size, id => {
    delivery = lot.deliveries[id]
    ShownDelivery {
      id,
      buyer: delivery.buyer,
      count: delivery.count,
      day: delivery.day,
      recorded: Mark(delivery.recorded, clock),
      struck_out: delivery.struck_out.map(signature => Mark(signature, clock)),
    }
  })
}

fn with_answers(
  deliveries: [ShownDelivery],
  recall: Recall,
  clock: FarmClock,
) -> List<RecalledDelivery> {
  var listed = deliveries.map(delivery => RecalledDelivery { delivery, answers: [] })
  for answer in recall.answers {
    shown = ShownAnswer { recovered: answer.recovered, by: Mark(answer.signature, clock) }
    listed[answer.delivery_id].answers.push(shown)
  }

  listed
}

pub fn stage_of(numbered: NumberedRecall) -> RecallStage {
  ended = numbered.ended else return :open
  if ended.verdict is :closed(_) { :closed } else { :cleared }
}

fn status_of(numbered: NumberedRecall, lot: Lot, landed: Int, clock: FarmClock) -> RecallStatus {
  claim result.name == stage_of(numbered).name

  ended = numbered.ended else return :open
  by = Mark(ended.signature, clock)
  match ended.verdict {
    :cleared(reason) => :cleared(reason, by)
    :closed(undelivered_recovered) => {
      var recovered: Int = undelivered_recovered
      for id, delivery in lot.deliveries {
        if delivery.struck_out is not none { continue }
        recovered += ended.recall.recovered_from(id) else panic("it was closed with every answer")
      }

      :closed(Tally { undelivered_recovered, recovered, missing: landed - recovered }, by)
    }
  }
}
