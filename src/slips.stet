// A slip's way from the request to the harvest.
import calls
import time { Date }
import server/backend { Now, Tx, User }
import ../share/inputs { Count, Note }
import ./access
import ./account
import ./farm_settings { FarmClock }
import ./obstacles
import ./shown_slip { ShownSlip }
import ./slip_record { Request, Slip }
import ./state { State }

const max_days_ahead = 120

pub data SlipPage { farm: Text, slip: ShownSlip }

export query one(_user: User, db: State, now: Now, id: Int) -> SlipPage {
  (slip, clock) = (access.slip(db, id), FarmClock(db, now))
  SlipPage { farm: db.settings.name, slip: ShownSlip(db, clock, id, slip) }
}

export mutation request(
  user: User,
  edit db: State,
  edit tx: Tx,
  line_id: Text,
  count: Count,
  day: Date,
  note: Note,
) -> Int {
  line = access.line(db, line_id)
  if line.is_retired {
    fail calls.invalid("{line.name} has been retired.", field: "line_id")
  }

  check_day(day, farm_settings.today(db, tx.now))
  wanted = Request {
    line_id,
    line_name: line.name,
    area_id: line.area_id,
    area_name: access.area(db, line.area_id).name,
    count,
    day,
    note,
    signature: account.signature(db, user, tx.now),
  }

  if obstacles.find(db, wanted) is some(reason) { fail calls.invalid(reason, field: "day") }
  id = db.slips.size() + 1
  db.slips.insert(id, Slip { request: wanted, handling: obstacles.handling_for(db, line_id, day) })
  id
}

fn check_day(day: Date, today: Date) {
  if day < today {
    fail calls.invalid("That day has already passed.", field: "day")
  }

  if time.days_between(today, day) > max_days_ahead {
    fail calls.invalid("Choose a day in the next {max_days_ahead} days.", field: "day")
  }
}
