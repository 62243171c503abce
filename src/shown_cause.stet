// Why a lot was recalled, as people see it.
import ../share/days
import ../share/waiting { DryingDates }
import ./farm_settings { FarmClock }
import ./lot_record { Cause }
import ./records { Signature }
import ./shown_slip { Mark }
import ./slip_record { Slip }
import ./state { State }

// `what` is followed by the person's name, as in "Struck out by".
pub data Entry { what: Text, by: Mark }

// The first entry is whoever recorded it, and any others are what has been done to it since.
pub data ShownCause { text: Text, entries: List<Entry> }

pub fn ShownCause.new(db: State, clock: FarmClock, slip: Slip, cause: Cause) -> ShownCause {
  match cause {
    :stopped_release => {
      how = if slip.ending?.outcome is some(:withdrawn) { "withdrawn" } else { "void" }
      ShownCause {
        text: "It was landed on a release that's {how}.",
        entries: entry("Recorded by", slip.landing?.signature, clock),
      }
    }
    :drying(id) => {
      drying = db.dryings.get(id) else panic("no drying is erased")
      ShownCause {
        text: describe_drying(slip, drying.dates),
        entries: entry("Recorded by", drying.recorded, clock)
          + entry("Return recorded by", drying.return_recorded, clock)
          + entry("Struck out by", drying.struck_out, clock),
      }
    }
    :closure(id) => {
      closure = db.closures.get(id) else panic("no closure is erased")
      ShownCause {
        text: closure.describe(slip.request.area_name),
        entries: entry("Recorded by", closure.recorded, clock)
          + entry("Ended by", closure.reopened, clock),
      }
    }
  }
}

fn entry(what: Str, signature: Signature?, clock: FarmClock) -> List<Entry> {
  signed = signature else return []
  [Entry { what, by: Mark(signed, clock) }]
}

fn describe_drying(slip: Slip, dates: DryingDates) -> Text {
  lift: Text = "{slip.request.line_name} was lifted on {days.short(dates.lifted)}"
  back = dates.returned else return "{lift}, and isn't recorded as back."
  wait = slip.latest_wait()
  eligible = days.short(days.after(back, wait))
  "{lift}, and went back on {days.short(back)}. The {wait}-day wait allows no harvest before {eligible}."
}
