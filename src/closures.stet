// Closing a growing area, and opening it again.
import calls
import time { Date }
import server/backend { Tx, User }
import ../share/closed_days { ClosedDays }
import ../share/inputs { Reason }
import ./access
import ./account
import ./farm_settings
import ./records { Closure }
import ./state { State }
import ./voiding { Recorded }

const max_days_away = 366

pub fn of_area(db: State, area_id: Str) -> List<Closure> {
  db.closures.all_with_key(it => it.area, area_id).values()
}

export mutation record(
  user: User,
  edit db: State,
  edit tx: Tx,
  area_id: Text,
  reason: Reason,
  first: Date,
  reopens: Date?,
) -> Recorded {
  access.permit(user, :close_area)
  _ = access.area(db, area_id)
  days = ClosedDays { first, reopens }
  check_days(days, farm_settings.today(db, tx.now))

  (id, recorded) = (tx.new_id(), account.signature(db, user, tx.now))
  db.closures.insert(id, Closure { area_id, days, reason, recorded })
  Recorded { id, voided: voiding.void_affected(edit db, :closure, recorded) }
}

// Ends a closure as of today, or calls it off if it hasn't begun.
export mutation reopen(user: User, edit db: State, edit tx: Tx, id: Text) {
  access.permit(user, :close_area)
  var closure = access.closure(db, id)
  today = farm_settings.today(db, tx.now)
  if closure.days.is_over(today) { fail calls.invalid("That closure has already ended.") }

  closure.days.reopens = if today < closure.days.first { closure.days.first } else { today }
  closure.reopened = account.signature(db, user, tx.now)
  db.closures.put(id, closure)
}

fn check_days(days: ClosedDays, today: Date) {
  check_is_near(days.first, today, "first")
  reopens = days.reopens else return
  check_is_near(reopens, today, "reopens")
  if reopens <= days.first {
    fail calls.invalid("It has to reopen after its first closed day.", field: "reopens")
  }
}

fn check_is_near(day: Date, today: Date, field: Str) {
  if time.days_between(today, day).abs() > max_days_away {
    fail calls.invalid("That's more than a year from today. Check the year.", field: field)
  }
}
