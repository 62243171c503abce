// What it means for the reason on a void stamp to be right, as the proofs state it. None of this
// runs. It says which drying or closure the words are about, and the tests check the wording.
import ../share/waiting { DryingDates, Handling }
import ./slip_record { Request }
import ./state { State }
import ./true_dates

pub spec fn names_drying(db: State, request: Request, reason: Str) -> Bool {
  waiting_days = db.settings.waiting_days
  any dates: DryingDates {
    true_dates.is_logged(db, request.line_id, dates)
      and dates.rules_out(request.day, waiting_days)
      and reason == (Handling { last_drying: dates, waiting_days }).describe()
  }
}

pub spec fn names_closure(db: State, request: Request, reason: Str) -> Bool {
  any id: Text {
    db.closures.row(id) is some(closure)
      and closure.area_id == request.area_id
      and closure.days.covers(request.day)
      and reason == closure.describe(request.area_name)
  }
}
