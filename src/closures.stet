// Closing a growing area, and opening it again.
import calls
import time { Date }
import server/backend { Tx, User }
import ../share/closed_days { ClosedDays }
import ../share/inputs { Reason }
import ./access
import ./account
import ./farm_settings
import ./recalling
import ./recorded { Recorded }
import ./records { Closure }
import ./state { State }
import ./voiding

// A closure can be recorded late or ahead, so a first day in the wrong year can be less than a year
// from today. It can't be within half of one.
const max_days_to_first = 182
const max_days_to_reopen = 364

// A past closure's end can be a year late and still be near today, but not near its first day.
const max_days_closed = 364

pub fn of_area(db: State, area_id: Str) -> List<Closure> {
  db.closures.all_with_key(it => it.area, area_id).values()
}

export mutation record(
  user: User,
  edit db: State,
  edit tx: Tx,
  area_id: Text,
  reason: Reason,
  first: Date,
  reopens: Date?,
) -> Recorded {
  access.permit(user, :close_area)
  _ = access.area(db, area_id)
  days = ClosedDays { first, reopens }
  check_days(days, farm_settings.today(db, tx.now))

  (id, signature) = (tx.new_id(), account.signature(db, user, tx.now))
  db.closures.insert(id, Closure { area_id, days, reason, recorded: signature })
  voided = voiding.void_affected(edit db, :closure, signature)
  recalled = recalling.recall_for_entry(edit db, :closure(id))
  Recorded { id, voided, recalled }
}

// Ends a closure as of today, or calls it off if it hasn't begun.
export mutation reopen(user: User, edit db: State, edit tx: Tx, id: Text) {
  access.permit(user, :close_area)
  var closure = access.closure(db, id)
  today = farm_settings.today(db, tx.now)
  if closure.days.is_over(today) { fail calls.invalid("That closure has already ended.") }

  closure.days.reopens = if today < closure.days.first { closure.days.first } else { today }
  closure.reopened = account.signature(db, user, tx.now)
  db.closures.put(id, closure)
}

fn check_days(days: ClosedDays, today: Date) {
  if time.days_between(today, days.first).abs() > max_days_to_first {
    fail calls.invalid("That's more than six months from today. Check the year.", field: "first")
  }

  reopens = days.reopens else return
  if time.days_between(today, reopens).abs() > max_days_to_reopen {
    fail calls.invalid("That's a year or more from today. Check the year.", field: "reopens")
  }

  if time.days_between(days.first, reopens) > max_days_closed {
    fail calls.invalid(
      "That's a year or more after the first day. Check the year.",
      field: "reopens",
    )
  }

  if reopens <= days.first {
    fail calls.invalid("It has to reopen after its first closed day.", field: "reopens")
  }
}
