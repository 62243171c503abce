// Where each line stands, today and in the weeks ahead.
import time { Date }
import server/backend { Now, User }
import ../share/closed_days { ClosedDays }
import ../share/days
import ../share/inputs { WaitingDays }
import ../share/waiting { DryingDates, Handling }
import ./access
import ./closures
import ./dryings
import ./farm
import ./farm_settings
import ./slips
import ./state { State }
import ./true_dates

const days_shown = 21

pub type DayState = clear | waiting | up | closed

// `oysters` is the total of that day's unused slips.
pub data LineDay { key day: Date, state: DayState, oysters: Int }

pub data LineStatus {
  key id: Text,
  name: Text,
  area: Text,
  is_retired: Bool,
  handling: Handling,
  first_clear_day: Date?,  // none if no day can be requested
  days: List<LineDay>,     // empty if it's retired
}

pub data AreaStatus { key id: Text, name: Text, lines: List<LineStatus> }
pub data Whiteboard { farm: Text, today: Date, areas: List<AreaStatus> }

export query all(_user: User, db: State, now: Now) -> Whiteboard {
  today = farm_settings.today(db, now)
  booked = booked_from(db, today)
  var areas = List<AreaStatus>()
  for area in farm.layout(db) {
    in_use = area.lines.filter(line => not line.is_retired)
    lines = in_use.map(line => line_status(db, line.id, today, booked))
    if not lines.is_empty() {
      areas.push(AreaStatus { id: area.id, name: area.name, lines })
    }
  }

  Whiteboard { farm: db.settings.name, today, areas }
}

// The oysters on unused slips, by line id and day.
pub type Booked = Map<(Text, Date), Int>

pub fn booked_from(db: State, today: Date) -> Booked {
  var booked: Booked = Map()
  for slip in db.slips.all_by(it => it.day).from(today).values() {
    request = slip.request
    if slip.is_unused() {
      booked.get_or_insert((request.line_id, request.day), 0) += request.count
    }
  }

  booked
}

pub fn line_status(db: State, id: Text, today: Date, booked: Booked) -> LineStatus {
  // A blank slip is filled in from these dates.
  claim if succeeds {
    true_dates.are_latest(db, id, Date { year: 9999, month: 12, day: 31 }, result.handling)
  }

  line = access.line(db, id)
  calendar = Calendar {
    dryings: dryings.of_line(db, id),
    closures: closures.of_area(db, line.area_id).map(closure => closure.days),
    waiting_days: db.settings.waiting_days,
  }

  last_day = days.after(today, slips.max_days_ahead)
  ahead: List<Date> = if line.is_retired { [] } else { today.through(last_day) }
  LineStatus {
    id,
    name: line.name,
    area: access.area(db, line.area_id).name,
    is_retired: line.is_retired,
    handling: waiting.handling(calendar.dryings, calendar.waiting_days),
    first_clear_day: ahead.first_where(day => calendar.state_on(day) is :clear),
    days: ahead[..min(days_shown, ahead.size)].map(day => LineDay {
      day,
      state: calendar.state_on(day),
      oysters: booked.get((id, day)) else 0,
    }),
  }
}

data Calendar { dryings: List<DryingDates>, closures: List<ClosedDays>, waiting_days: WaitingDays }

fn Calendar.state_on(self, day: Date) -> DayState {
  if @dryings.any(drying => drying.holds(day)) { return :up }
  if @closures.any(closed => closed.covers(day)) { return :closed }
  if @dryings.any(drying => drying.rules_out(day, @waiting_days)) { :waiting } else { :clear }
}
