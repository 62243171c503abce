// The recalls of every lot, to look through or to hand to an inspector.
import calls
import fields
import time { Date }
import server/backend { Now, User }
import ../share/shown_recall { RecallStage, ShownDelivery, ShownRecall }
import ./access
import ./csv_sheet { day_cell, number_cell }
import ./farm_settings { FarmClock }
import ./hazards { Hazard }
import ./lot_record { Cause, Lot }
import ./recalling
import ./shown_lot { ShownLot }
import ./slip_record { Slip }
import ./state { State }

pub data ListedRecall {
  slip_id: Int,
  id: Int,
  release: Int,
  day: Date,
  line: Text,
  area: Text,
  landed: Int,
  causes: Text,
  stage: RecallStage,
}

pub ListedRecall is fields.Fields

export query all(_user: User, db: State) -> List<ListedRecall> {
  in_order(db, db.lots.all_by(it => it.has_open_recall).to_list())
}

export query open(_user: User, db: State) -> List<ListedRecall> {
  lots = db.lots.all_with_key(it => it.has_open_recall, true).to_list()
  in_order(db, lots).filter(recall => recall.stage is :open)
}

// The open ones come first, and then the latest harvest day.
fn in_order(db: State, lots: [(Int, Lot)]) -> List<ListedRecall> {
  var found = List<ListedRecall>()
  for (slip_id, lot) in lots {
    (slip, landed) = db.source_of_lot(slip_id)
    for numbered in lot.recalls() {
      found.push(ListedRecall {
        slip_id,
        id: numbered.id,
        release: slip.release_number(),
        day: slip.request.day,
        line: slip.request.line_name,
        area: slip.request.area_name,
        landed,
        causes: numbered.recall.causes.map(cause => kind_of(cause)).join(", "),
        stage: shown_lot.stage_of(numbered),
      })
    }
  }

  found.sorted_by(it => (it.stage is :open, it.day, it.release, it.id)).reversed()
}

table kind_of(cause: Cause) -> Str {
  :stopped_release => "Stopped release"
  :drying(_)       => "Drying"
  :closure(_)      => "Closure"
}

pub data AffectedLot { key slip_id: Int, release: Int, line: Text, day: Date, is_recalled: Bool }

// The lots that a drying or a closure would recall, if it were recorded now.
export query affected_by(_user: User, db: State, hazard: Hazard) -> List<AffectedLot> {
  recalling.would_recall(db, hazard).map(slip_id => affected_lot(db, slip_id))
}

// The same, for a drying's return. Someone may have just recorded one, or struck the drying out.
export query affected_by_return(
  _user: User,
  db: State,
  id: Text,
  returned: Date,
) -> List<AffectedLot> {
  drying = db.dryings.get(id) else fail calls.not_found("There's no such drying.")
  if drying.dates.returned is not none or drying.struck_out is not none { return [] }
  recalling.would_recall_for_return(db, id, returned).map(slip_id => affected_lot(db, slip_id))
}

fn affected_lot(db: State, slip_id: Int) -> AffectedLot {
  slip = access.slip(db, slip_id)
  AffectedLot {
    slip_id,
    release: slip.release_number(),
    line: slip.request.line_name,
    day: slip.request.day,
    is_recalled: db.lot(slip_id).open_recall is not none,
  }
}

const sheet_headings: List<Text> = [
  "Release", "Line", "Area", "Harvest day", "Buyer", "Delivery day", "Count", "Recovered",
]

// One recall as CSV.
export query sheet(_user: User, db: State, now: Now, slip_id: Int, id: Int) -> Text {
  slip = access.slip(db, slip_id)
  shown: ShownRecall? = if slip.landed() is none {
    none
  } else {
    ShownLot(db, FarmClock(db, now), slip_id).recall(id)
  }

  recall = shown else fail calls.not_found("There's no such recall.")
  var writer = csv_sheet.with_headings(sheet_headings)
  for it in recall.deliveries {
    ShownDelivery { buyer, day, count, struck_out, .. } = it.delivery
    if struck_out is not none { continue }
    writer.write_row(sheet_row(slip, buyer, day, count, it.answers.last()?.recovered))
  }

  recovered: Int? = if recall.status is :closed(tally, _) {
    tally.undelivered_recovered
  } else {
    none
  }

  writer.write_row(sheet_row(slip, "Undelivered", none, recall.undelivered, recovered))
  csv_sheet.for_excel(writer)
}

fn sheet_row(slip: Slip, buyer: Str, day: Date?, count: Int, recovered: Int?) -> List<Text> {
  [
    "{slip.release_number()}",
    slip.request.line_name,
    slip.request.area_name,
    "{slip.request.day}",
    buyer,
    day_cell(day),
    "{count}",
    number_cell(recovered),
  ]
}
