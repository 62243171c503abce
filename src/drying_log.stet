// One line's dryings, as people see them.
import time { Date }
import server/backend { Now, User }
import ../share/marks { Mark }
import ../share/waiting { DryingDates }
import ./access
import ./entry_recalls { EntryRecalls }
import ./farm_settings { FarmClock }
import ./state { State }
import ./whiteboard { LineStatus }

pub data LoggedDrying {
  key id: Text,
  dates: DryingDates,
  recorded: Mark,
  return_recorded: Mark?,
  struck_out: Mark?,
  recalls: EntryRecalls,
}

pub data DryingLog {
  today: Date,
  line: LineStatus,
  dryings: List<LoggedDrying>,
  may_strike_out: Bool,
}

// The latest lift comes first.
export query of_line(user: User, db: State, now: Now, line_id: Text) -> DryingLog {
  clock = FarmClock(db, now)
  saved = db.dryings.all_with_key(it => it.line, line_id).to_list()
  dryings = saved.map(((id, drying)) => LoggedDrying {
    id,
    dates: drying.dates,
    recorded: clock.mark(drying.recorded),
    return_recorded: drying.return_recorded.map(signature => clock.mark(signature)),
    struck_out: drying.struck_out.map(signature => clock.mark(signature)),
    recalls: EntryRecalls(db, user, :drying(id)),
  })

  DryingLog {
    today: clock.today,
    line: whiteboard.line_status(db, line_id, clock.today, whiteboard.booked_from(db, clock.today)),
    dryings: dryings.sorted_by(drying => drying.dates.lifted).reversed(),
    may_strike_out: access.may(user, :strike_drying),
  }
}
