// Why a lot was recalled, as people see it.
import ../share/days
import ../share/shown_recall { CauseMark, ShownCause }
import ../share/waiting { DryingDates }
import ./farm_settings { FarmClock }
import ./lot_record { Cause }
import ./records { Signature }
import ./slip_record { Slip }
import ./state { State }

pub fn of(db: State, clock: FarmClock, slip: Slip, cause: Cause) -> ShownCause {
  match cause {
    :stopped_release => {
      how = if slip.ending?.outcome is some(:withdrawn) { "withdrawn" } else { "void" }
      ShownCause {
        text: "It was landed on a release that's {how}.",
        marks: mark_of("Recorded by", slip.landing?.signature, clock),
      }
    }
    :drying(id) => {
      drying = db.dryings.get(id) else panic("no drying is erased")
      ShownCause {
        text: describe_drying(slip, drying.dates),
        marks: mark_of("Recorded by", drying.recorded, clock)
          + mark_of("Return recorded by", drying.return_recorded, clock)
          + mark_of("Struck out by", drying.struck_out, clock),
      }
    }
    :closure(id) => {
      closure = db.closures.get(id) else panic("no closure is erased")
      ShownCause {
        text: closure.describe(slip.request.area_name),
        marks: mark_of("Recorded by", closure.recorded, clock)
          + mark_of("Ended by", closure.reopened, clock),
      }
    }
  }
}

fn mark_of(what: Str, signature: Signature?, clock: FarmClock) -> List<CauseMark> {
  signed = signature else return []
  [CauseMark { what, by: clock.mark(signed) }]
}

fn describe_drying(slip: Slip, dates: DryingDates) -> Text {
  lift: Text = "{slip.request.line_name} was lifted on {days.short(dates.lifted)}"
  back = dates.returned else return "{lift}, and isn't recorded as back."
  wait = slip.latest_wait()
  eligible = days.short(days.after(back, wait))
  "{lift}, and went back on {days.short(back)}. The {wait}-day wait allows no harvest before {eligible}."
}
