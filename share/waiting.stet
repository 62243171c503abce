// The waiting period: which harvest days a drying stands in the way of.
import time { Date }
import ./days
import ./inputs { WaitingDays }

// `returned` is none while the cages are still in the air.
pub data DryingDates { lifted: Date, returned: Date? }

// Whether a harvest on `day` would be inside the waiting period. While the cages are still up, that
// is only certain for the days that would be too early however soon they went back.
pub fn DryingDates.rules_out(self, day: Date, waiting_days: WaitingDays) -> Bool {
  @lifted <= day and time.days_between(@returned else @lifted, day) < waiting_days
}

// Whether a harvest on `day` has to wait until the cages' return is recorded.
pub fn DryingDates.holds(self, day: Date) -> Bool { @returned is none and @lifted <= day }

// The handling dates on a slip, which the yard lead confirms.
pub data Handling { last_drying: DryingDates?, waiting_days: WaitingDays }

// The drying that matters is the one that ended last, which may not be the last that was recorded.
pub fn handling(dryings: [DryingDates], waiting_days: WaitingDays) -> Handling {
  last_drying =
    dryings.max_by(drying => (drying.returned is none, drying.returned else drying.lifted))
  Handling { last_drying, waiting_days }
}

// The drying that a longer wait would reach first. It isn't always the one on the slip, which may
// be an old lift whose return was never recorded.
pub fn closest_drying(dryings: [DryingDates], day: Date) -> DryingDates? {
  claim every wait: WaitingDays {
    (result is some(closest) and closest.rules_out(day, wait))
      == dryings.any(drying => drying.rules_out(day, wait))
  }

  dryings
    .filter(drying => drying.lifted <= day)
    .max_by(drying => drying.returned else drying.lifted)
}

pub fn Handling.is_up(self) -> Bool { @last_drying is some(drying) and drying.returned is none }

// This is none if the line has never been dried, or is still up.
pub fn Handling.eligible_day(self) -> Date? {
  claim (result is none) == (@last_drying?.returned is none)
  claim if result is some(day) and @last_drying?.returned is some(back) {
    time.days_between(back, day) == @waiting_days
  }

  drying = try @last_drying
  days.after(try drying.returned, @waiting_days)
}

pub fn Handling.describe(self) -> Text {
  drying = @last_drying else return "There's no drying on record."
  eligible = days.short(days.after(drying.returned else drying.lifted, @waiting_days))
  wait = "The {@waiting_days}-day wait allows no harvest before {eligible}."
  match drying.returned {
    some(day) => "The cages went back in the water on {days.short(day)}. {wait}"
    none => "The cages were lifted on {days.short(drying.lifted)}. {wait}"
  }
}

// Oysters that were in the air on some day are never cleared until the whole period has passed.
pub proof fn never_cleared_early(
  drying: DryingDates,
  in_air: Date,
  harvest: Date,
  wait: WaitingDays,
) {
  require drying.lifted <= in_air <= harvest and in_air <= (drying.returned else in_air)
  claim if not drying.rules_out(harvest, wait) and not drying.holds(harvest) {
    time.days_between(in_air, harvest) >= wait
  }
}

// Cages that are still up never cost anyone a slip that their return would have left good.
pub proof fn never_voided_needlessly(
  lifted: Date,
  returned: Date,
  harvest: Date,
  wait: WaitingDays,
) {
  require lifted <= returned
  claim if (DryingDates { lifted, returned: none }).rules_out(harvest, wait) {
    (DryingDates { lifted, returned }).rules_out(harvest, wait)
  }
}
