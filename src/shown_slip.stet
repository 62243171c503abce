// A slip as people see it.
import time { Date }
import ../share/days
import ../share/marks { Mark }
import ../share/stages { Stage }
import ../share/waiting { Handling }
import ./farm_settings { FarmClock }
import ./obstacles
import ./slip_record { Outcome, Slip, VoidCause }
import ./state { State }
import ./true_dates

// What's stamped across a slip that can't be used.
pub data Stamp { headline: Text, detail: Text, by: Mark? = none }

// A yard lead's signature for changed dates.
pub data Reconfirmed { handling: Handling, by: Mark }

// A landing on a stopped release.
pub data Landed { count: Int, by: Mark }

pub data ShownSlip {
  key id: Int,
  line_id: Text,
  line: Text,
  area_id: Text,
  area: Text,
  count: Int,
  day: Date,
  note: Text,
  handling: Handling,
  newer_handling: Handling?,  // if they changed after they were last signed, and before any harvest
  requested: Mark,
  confirmed: Mark?,
  reconfirmed: Reconfirmed?,  // the latest
  released: Mark?,
  release_number: Int?,
  stage: Stage,
  is_held: Bool,
  awaits_yard_lead: Bool,  // if it's held until one signs for changed dates
  stamp: Stamp?,
  landing: Landed?,
}

pub fn ShownSlip.newest_handling(self) -> Handling {
  @newer_handling else @reconfirmed?.handling else @handling
}

pub fn ShownSlip.new(db: State, clock: FarmClock, id: Int, slip: Slip) -> ShownSlip {
  claim if slip.ending?.outcome is some(:voided(cause, reason)) {
    result.stamp is some(stamp)
      and stamp.headline == void_headline(cause)
      and stamp.detail == reason
  }

  // An unused slip always shows the latest dates, if only as a correction to those that were
  // signed.
  claim if slip.ending is none {
    true_dates.are_latest(db, slip.request.line_id, slip.request.day, result.newest_handling())
  }

  // A harvested one goes on showing the dates that its line had then.
  claim if slip.ending?.handling is some(at_harvest) { result.newest_handling() == at_harvest }

  spec is_unsigned = slip.yard_signature is none and slip.reconfirmations.is_empty()
  claim if is_unsigned and slip.ending?.handling is none { result.newer_handling is none }

  claim if slip.yard_signature is not none or slip.ending is not none {
    result.handling == slip.handling
  }

  claim result.reconfirmed?.handling == slip.reconfirmations.last()?.handling

  // A signed slip that could still be used never looks good on a drying that nobody signed for.
  claim if slip.ending is none and slip.yard_signature is not none and result.stamp is none {
    result.newest_handling().last_drying == slip.signed_handling().last_drying
  }

  request = slip.request
  stage = stage_of(slip, clock.today)
  is_open = slip.is_unused() and stage is not :expired
  reconfirmed = slip.reconfirmations.last()
  latest = if slip.is_unused() {
    obstacles.handling_for(db, request.line_id, request.day)
  } else {
    slip.ending?.handling else slip.signed_handling()
  }

  handling = if slip.is_unused() and slip.yard_signature is none { latest } else { slip.handling }
  awaits_yard_lead = is_open and slip.awaits_yard_lead(latest)
  hold: Text? = if awaits_yard_lead {
    obstacles.unsigned_drying
  } else if is_open {
    obstacles.reason_to_hold(db, request)
  } else {
    none
  }

  ShownSlip {
    id,
    line_id: request.line_id,
    line: request.line_name,
    area_id: request.area_id,
    area: request.area_name,
    count: request.count,
    day: request.day,
    note: request.note,
    handling,
    newer_handling: if latest == (reconfirmed?.handling else handling) { none } else { latest },
    requested: clock.mark(request.signature),
    confirmed: slip.yard_signature.map(signature => clock.mark(signature)),
    reconfirmed: reconfirmed.map(it => Reconfirmed {
      handling: it.handling,
      by: clock.mark(it.signature),
    }),
    released: slip.release.map(release => clock.mark(release.signature)),
    release_number: slip.release?.number,
    stage,
    is_held: hold is not none,
    awaits_yard_lead,
    stamp: stamp_on(slip, hold, clock),
    landing: slip.landing.map(it => Landed { count: it.count, by: clock.mark(it.signature) }),
  }
}

pub fn stage_of(slip: Slip, today: Date) -> Stage {
  if slip.ending is some(ending) { return stage_after(ending.outcome) }
  is_past = slip.request.day < today
  if slip.release is not none {
    return if is_past { :unlogged } else { :released }
  }

  if is_past { return :expired }
  if slip.yard_signature is none { :with_yard } else { :with_manager }
}

table stage_after(outcome: Outcome) -> Stage {
  :harvested(_) => :harvested
  :voided(_, _) => :voided
  :declined(_)  => :declined
  :withdrawn    => :withdrawn
}

fn stamp_on(slip: Slip, hold: Text?, clock: FarmClock) -> Stamp? {
  if slip.ending is some(ending) {
    return Stamp { ..stamp_for(ending.outcome), by: clock.mark(ending.signature) }
  }

  if hold is some(reason) { return Stamp { headline: "On hold", detail: reason } }
  if slip.request.day >= clock.today { return none }
  Stamp { headline: "Day has passed", detail: "This was only for {days.short(slip.request.day)}." }
}

fn stamp_for(outcome: Outcome) -> Stamp {
  match outcome {
    :harvested(landed) => Stamp { headline: "Harvested", detail: "{landed.with_commas()} landed." }
    :voided(cause, reason) => Stamp { headline: void_headline(cause), detail: reason }
    :declined(reason) => Stamp { headline: "Declined", detail: reason }
    :withdrawn => Stamp { headline: "Withdrawn", detail: "This harvest was called off." }
  }
}

table void_headline(cause: VoidCause) -> Str {
  :drying      => "Void: line dried"
  :closure     => "Void: area closed"
  :longer_wait => "Void: longer wait"
}
