// The drying log: when each line's cages were lifted, and when they went back.
import calls
import time { Date }
import server/backend { Tx, User }
import ../share/days
import ../share/waiting { DryingDates }
import ./access
import ./account
import ./farm_settings
import ./recalling
import ./recorded { Recorded }
import ./records { Drying }
import ./state { State }
import ./true_dates
import ./voiding

// A drying that's typed with last year's date would void nothing, so even today's has to be
// refused.
const max_days_back = 364

// The line's dryings that count, which are those that haven't been struck out.
pub fn of_line(db: State, line_id: Str) -> List<DryingDates> {
  claim every dates: DryingDates {
    result.has(dates) == true_dates.is_logged(db, line_id, dates)
  }

  logged = db.dryings.all_with_key(it => it.line, line_id).values()
  counted = logged.filter(drying => drying.struck_out is none)
  prove every drying in logged {
    any id: Text { db.dryings.row(id) == drying and drying.line_id == line_id }
  }

  prove every drying in counted { true_dates.is_logged(db, line_id, drying.dates) }
  counted.map(drying => drying.dates)
}

// `returned` is none if the cages are still up.
export mutation record(
  user: User,
  edit db: State,
  edit tx: Tx,
  line_id: Text,
  lifted: Date,
  returned: Date?,
) -> Recorded {
  line = access.line(db, line_id)
  today = farm_settings.today(db, tx.now)
  check_lift(lifted, today)
  if returned is some(day) { check_return(lifted, day, today) }

  dates = DryingDates { lifted, returned }
  for other in of_line(db, line_id) {
    if returned is none and other.returned is none {
      fail calls.invalid("{line.name} is already recorded as up, since {days.short(other.lifted)}.")
    }

    if other == dates { fail calls.invalid("That drying is already in the log.") }
  }

  (id, signature) = (tx.new_id(), account.signature(db, user, tx.now))
  db.dryings.insert(id, Drying { line_id, dates, recorded: signature })
  voided = voiding.void_affected(edit db, :drying, signature)
  recalled = recalling.recall_for_entry(edit db, :drying(id))
  Recorded { id, voided, recalled }
}

// While the cages were up, they were a cause for every lot since the lift. So this only recalls
// lots that were cleared of them.
export mutation record_return(
  user: User,
  edit db: State,
  edit tx: Tx,
  id: Text,
  returned: Date,
) -> Recorded {
  var drying = access.drying(db, id)
  if drying.dates.returned is some(day) {
    fail calls.invalid(
      "Those cages are already recorded as back in the water on {days.short(day)}."
    )
  }

  check_return(drying.dates.lifted, returned, farm_settings.today(db, tx.now))
  signature = account.signature(db, user, tx.now)
  drying.dates.returned = returned
  drying.return_recorded = signature
  db.dryings.put(id, drying)
  voided = voiding.void_affected(edit db, :drying, signature)
  recalled = recalling.recall_for_return(edit db, id, returned)
  Recorded { id, voided, recalled }
}

// For an entry that was a mistake. It stays in the log, and no longer holds up its line.
export mutation strike_out(
  user: User,
  edit db: State,
  edit tx: Tx,
  id: Text,
  seen: calls.Seen<DryingDates>,
) {
  access.permit(user, :strike_drying)
  var drying = access.drying(db, id)
  seen.check_unchanged(drying.dates)
  drying.struck_out = account.signature(db, user, tx.now)
  db.dryings.put(id, drying)
}

fn check_lift(lifted: Date, today: Date) {
  if lifted > today {
    fail calls.invalid("Record a drying once the cages are up, and not ahead.", field: "lifted")
  }

  if time.days_between(lifted, today) > max_days_back {
    fail calls.invalid("That's a year ago or more. Check the year.", field: "lifted")
  }
}

fn check_return(lifted: Date, returned: Date, today: Date) {
  if returned < lifted {
    fail calls.invalid("The cages can't go back before they were lifted.", field: "returned")
  }

  if returned > today {
    fail calls.invalid("Record this once the cages are back, and not ahead.", field: "returned")
  }
}
