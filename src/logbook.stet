// Every slip that was ever written, to search or to hand to an inspector.
import fields
import time { Date }
import extra/data_table { Query }
import extra/text_order
import server/backend { Now, User }
import ../share/stages { Stage }
import ../share/waiting { Handling }
import ./access
import ./csv_sheet { day_cell, number_cell }
import ./farm_settings { FarmClock }
import ./logbook_search
import ./shown_slip { ShownSlip }
import ./slip_record { Slip }
import ./state { State }

pub data LogbookRow {
  id: Int,
  release: Int?,
  day: Date,
  line_id: Text,
  line: Text,
  area: Text,
  count: Int,
  landed: Int?,
  requester: Text,
  stage: Stage,
}

pub LogbookRow is fields.Fields

export query page(
  _user: User,
  db: State,
  now: Now,
  query: Query,
) -> data_table.ServerPage<LogbookRow> {
  query.page_of(matching(db, farm_settings.today(db, now), query))
}

const sheet_headings: List<Text> = [
  "Slip", "Release", "Harvest day", "Line", "Area", "Requested", "Landed", "Last drying",
  "Back in the water", "Waiting days", "Crew", "Yard lead", "Manager", "Status", "Stamp", "Note",
  "Signed dates, if different", "Signed again by",
]

// The same slips as CSV, with every page of them.
export query sheet(_user: User, db: State, now: Now, query: Query) -> Text {
  clock = FarmClock(db, now)
  var writer = csv_sheet.with_headings(sheet_headings)
  for row in matching(db, clock.today, query) {
    slip = ShownSlip(db, clock, row.id, access.slip(db, row.id))
    writer.write_row(sheet_row(slip, row.landed))
  }

  csv_sheet.for_excel(writer)
}

fn sheet_row(slip: ShownSlip, landed: Int?) -> List<Text> {
  latest = slip.newest_handling()
  drying = latest.last_drying
  [
    "{slip.id}",
    number_cell(slip.release_number),
    "{slip.day}",
    slip.line,
    slip.area,
    "{slip.count}",
    number_cell(landed),
    day_cell(drying?.lifted),
    day_cell(drying?.returned),
    "{latest.waiting_days}",
    slip.requested.name,
    slip.confirmed?.name else "",
    slip.released?.name else "",
    slip.stage.label,
    slip.stamp?.detail else "",
    slip.note,
    if latest == slip.handling { "" } else { dates_cell(slip.handling) },
    slip.reconfirmed?.by.name else "",
  ]
}

fn dates_cell(handling: Handling) -> Text {
  wait: Text = "{handling.waiting_days}-day wait"
  drying = handling.last_drying else return "No drying and a {wait}"
  "Dried {drying.lifted} to {day_cell(drying.returned)} and a {wait}"
}

fn matching(db: State, today: Date, query: Query) -> List<LogbookRow> {
  wanted = query.filter_values("stage")
  var found = db.slips.all().map(it => row_for(it.key(), it.value(), today))

  // The search comes first, since it takes any slip's line name to be a line's.
  logbook_search.narrow(edit found, db, query)
  found.retain(row => wanted.is_empty() or wanted.has(row.stage.name))

  order = query.order("-id")
  match order.field {
    "release" => found.sort_by(row => row.release else 0)
    "day" => found.sort_by(row => row.day)
    "count" => found.sort_by(row => row.count)
    "line" => text_order.sort_by(edit found, row => row.line)
    else => {}  // They're already in the order of their ids.
  }

  if order.is_descending { found.reverse() }
  found
}

fn row_for(id: Int, slip: Slip, today: Date) -> LogbookRow {
  request = slip.request
  LogbookRow {
    id,
    release: slip.release?.number,
    day: request.day,
    line_id: request.line_id,
    line: request.line_name,
    area: request.area_name,
    count: request.count,
    landed: slip.landed(),
    requester: request.signature.name,
    stage: shown_slip.stage_of(slip, today),
  }
}
