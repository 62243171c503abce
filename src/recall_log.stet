// The recalls of every lot, to look through or to hand to an inspector.
import calls
import fields
import time { Date }
import server/backend { Now, User }
import ../share/shown_recall { RecallStage, ShownDelivery, ShownRecall }
import ./access
import ./csv_sheet { day_cell, number_cell }
import ./farm_settings { FarmClock }
import ./hazards { Hazard }
import ./lot_record { Cause, Lot }
import ./recall_warning { AffectedLot }
import ./shown_lot { ShownLot }
import ./slip_record { Slip }
import ./state { State }

pub data ListedRecall {
  slip_id: Int,
  id: Int,
  release: Int,
  day: Date,
  line: Text,
  area: Text,
  landed: Int,
  causes: Text,
  stage: RecallStage,
}

pub ListedRecall is fields.Fields

export query all(_user: User, db: State) -> List<ListedRecall> {
  in_order(db, db.lots.all_by(it => it.has_open_recall).to_list())
}

export query open(_user: User, db: State) -> List<ListedRecall> {
  lots = db.lots.all_with_key(it => it.has_open_recall, true).to_list()
  in_order(db, lots).filter(recall => recall.stage is :open)
}

// The open ones come first, and then the latest harvest day.
fn in_order(db: State, lots: [(Int, Lot)]) -> List<ListedRecall> {
  var found = List<ListedRecall>()
  for (slip_id, lot) in lots {
    (slip, landed) = db.source_of_lot(slip_id)
    for numbered in lot.recalls() {
      found.push(ListedRecall {
        slip_id,
        id: numbered.id,
        release: slip.release_number(),
        day: slip.request.day,
        line: slip.request.line_name,
        area: slip.request.area_name,
        landed,
        causes: numbered.recall.causes.map(cause => kind_of(cause)).join(", "),
        stage: shown_lot.stage_of(numbered),
      })
    }
  }

  found.sort_by(it => (it.stage is :open, it.day, it.release, it.id))
  found.reverse()
  found
}

table kind_of(cause: Cause) -> Str {
  :stopped_release => "Stopped release"
  :drying(_)       => "Drying"
  :closure(_)      => "Closure"
}

const sheet_headings: List<Text> = [
  "Release", "Line", "Area", "Harvest day", "Buyer", "Delivery day", "Count", "Recovered",
]

// One recall as CSV.
export query sheet(_user: User, db: State, now: Now, slip_id: Int, id: Int) -> Text {
  slip = access.slip(db, slip_id)
  shown: ShownRecall? = if slip.landed() is none {
    none
  } else {
    ShownLot(db, FarmClock(db, now), slip_id).recall(id)
  }

  recall = shown else fail calls.not_found("There's no such recall.")
  var writer = csv_sheet.with_headings(sheet_headings)
  for it in recall.deliveries {
    ShownDelivery { buyer, day, count, struck_out, .. } = it.delivery
    if struck_out is not none { continue }
    writer.write_row(sheet_row(slip, buyer, day, count, it.answers.last()?.recovered))
  }

  recovered: Int? = if recall.status is :closed(tally, _) {
    tally.undelivered_recovered
  } else {
    none
  }

  writer.write_row(sheet_row(slip, "Undelivered", none, recall.undelivered, recovered))
  csv_sheet.for_excel(writer)
}

fn sheet_row(slip: Slip, buyer: Str, day: Date?, count: Int, recovered: Int?) -> List<Text> {
  [
    "{slip.release_number()}",
    slip.request.line_name,
    slip.request.area_name,
    "{slip.request.day}",
    buyer,
    day_cell(day),
    "{count}",
    number_cell(recovered),
  ]
}

// ## The warnings' old addresses
// A tab that was opened before they moved still calls these. They can go in a later release.

export query affected_by(user: User, db: State, hazard: Hazard) -> List<AffectedLot> {
  recall_warning.affected_by(user, db, hazard)
}

export query affected_by_return(
  user: User,
  db: State,
  id: Text,
  returned: Date,
) -> List<AffectedLot> {
  recall_warning.affected_by_return(user, db, id, returned)
}
