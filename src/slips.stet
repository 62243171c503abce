// A slip's way from the request to the harvest.
import calls { Seen }
import time { Date }
import server/backend { Now, Tx, User }
import ../share/inputs { Count, Note, Reason }
import ../share/waiting { DryingDates, Handling }
import ./access { SlipAction }
import ./account
import ./dryings
import ./farm_settings { FarmClock }
import ./obstacles
import ./recalling
import ./shown_slip { ShownSlip }
import ./slip_record { Ending, Landing, Reconfirmation, Release, Request, Slip }
import ./state { State }

pub const max_days_ahead = 120

pub data SlipPage { farm: Text, slip: ShownSlip, actions: List<SlipAction> }

export query one(user: User, db: State, now: Now, id: Int) -> SlipPage {
  (slip, clock) = (access.slip(db, id), FarmClock(db, now))
  SlipPage {
    farm: db.settings.name,
    slip: ShownSlip(db, clock, id, slip),
    actions: actions_for(db, user, slip, clock.today),
  }
}

// Every slip that a drying or a closure could still void.
export query unused(_user: User, db: State, now: Now) -> List<ShownSlip> { unused_slips(db, now) }

pub data DriedSlip { slip: ShownSlip, closest_drying: DryingDates }

// Every slip that a longer waiting period could still void.
export query unused_after_drying(_user: User, db: State, now: Now) -> List<DriedSlip> {
  unused_slips(db, now).filter_map(slip => {
    closest_drying = try waiting.closest_drying(dryings.of_line(db, slip.line_id), slip.day)
    some(DriedSlip { slip, closest_drying })
  })
}

fn unused_slips(db: State, now: Moment) -> List<ShownSlip> {
  clock = FarmClock(db, now)
  db.unused_slip_ids().map(id => ShownSlip(db, clock, id, access.slip(db, id)))
}

pub fn actions_for(db: State, user: User, slip: Slip, today: Date) -> List<SlipAction> {
  SlipAction.all.filter(action => refusal_of(db, user, slip, action, today) is none)
}

fn refusal_of(db: State, user: User, slip: Slip, action: SlipAction, today: Date) -> Text? {
  if access.slip_refusal(user, slip, action, today) is some(reason) { return reason }
  match action {
    :confirm => obstacles.find(db, slip.request)
    :reconfirm if slip.has_unsigned_drying(latest_for(db, slip)) => obstacles.find(db, slip.request)
    :reconfirm => "A yard lead has already signed for this drying."
    :release | :log_harvest => obstacles.find(db, slip.request) else signature_refusal(db, slip)
    :decline => signature_refusal(db, slip)
    :withdraw | :record_landing => none
  }
}

// While a slip waits for a yard lead to sign again, it's nobody else's turn.
fn signature_refusal(db: State, slip: Slip) -> Text? {
  if slip.awaits_yard_lead(latest_for(db, slip)) { obstacles.unsigned_drying } else { none }
}

fn latest_for(db: State, slip: Slip) -> Handling {
  obstacles.handling_for(db, slip.request.line_id, slip.request.day)
}

// Returns the saved slip, if the user may do this to it and it still reads as they saw it.
fn slip_to(action: SlipAction, db: State, user: User, now: Moment, seen: Seen<ShownSlip>) -> Slip {
  (id, clock) = (seen.value.id, FarmClock(db, now))
  slip = access.slip(db, id)
  if refusal_of(db, user, slip, action, clock.today) is some(reason) {
    fail calls.forbidden(reason)
  }

  seen.check_unchanged(ShownSlip(db, clock, id, slip))
  slip
}

export mutation request(
  user: User,
  edit db: State,
  edit tx: Tx,
  line_id: Text,
  count: Count,
  day: Date,
  note: Note,
) -> Int {
  line = access.line(db, line_id)
  if line.is_retired {
    fail calls.invalid("{line.name} has been retired.", field: "line_id")
  }

  check_day(day, farm_settings.today(db, tx.now))
  wanted = Request {
    line_id,
    line_name: line.name,
    area_id: line.area_id,
    area_name: access.area(db, line.area_id).name,
    count,
    day,
    note,
    signature: account.signature(db, user, tx.now),
  }

  if obstacles.find(db, wanted) is some(reason) { fail calls.invalid(reason, field: "day") }
  id = db.slips.size() + 1
  db.slips.insert(id, Slip { request: wanted, handling: obstacles.handling_for(db, line_id, day) })
  id
}

fn check_day(day: Date, today: Date) {
  if day < today {
    fail calls.invalid("That day has already passed.", field: "day")
  }

  if time.days_between(today, day) > max_days_ahead {
    fail calls.invalid("Choose a day in the next {max_days_ahead} days.", field: "day")
  }
}

// The yard lead signs for the handling dates, which the slip keeps from then on.
export mutation confirm(user: User, edit db: State, edit tx: Tx, seen: Seen<ShownSlip>) {
  // They're the dates that were on the yard lead's screen.
  claim if succeeds { db.slips.row(seen.value.id)?.handling == seen.value.handling }

  var slip = slip_to(:confirm, db, user, tx.now, seen)
  slip.handling = latest_for(db, slip)
  slip.yard_signature = account.signature(db, user, tx.now)
  db.slips.put(seen.value.id, slip)
}

// A yard lead signs for a last drying that has changed since the slip was last signed.
export mutation reconfirm(user: User, edit db: State, edit tx: Tx, seen: Seen<ShownSlip>) {
  // They're the dates that were on the yard lead's screen.
  claim if succeeds {
    db.slips.row(seen.value.id)?.reconfirmations.last()?.handling == seen.value.newer_handling
  }

  var slip = slip_to(:reconfirm, db, user, tx.now, seen)
  handling = latest_for(db, slip)
  signature = account.signature(db, user, tx.now)
  slip.reconfirmations.push(Reconfirmation { handling, signature })
  db.slips.put(seen.value.id, slip)
}

// The manager signs that the area is open, which makes the slip a numbered release.
export mutation release(user: User, edit db: State, edit tx: Tx, seen: Seen<ShownSlip>) {
  var slip = slip_to(:release, db, user, tx.now, seen)
  db.release_count += 1
  slip.release = Release {
    number: db.release_count,
    signature: account.signature(db, user, tx.now),
  }

  db.slips.put(seen.value.id, slip)
}

export mutation decline(
  user: User,
  edit db: State,
  edit tx: Tx,
  seen: Seen<ShownSlip>,
  reason: Reason,
) {
  slip = slip_to(:decline, db, user, tx.now, seen)
  db.slips.put(seen.value.id, slip.ended(:declined(reason), account.signature(db, user, tx.now)))
}

export mutation withdraw(user: User, edit db: State, edit tx: Tx, seen: Seen<ShownSlip>) {
  slip = slip_to(:withdraw, db, user, tx.now, seen)
  db.slips.put(seen.value.id, slip.ended(:withdrawn, account.signature(db, user, tx.now)))
}

export mutation log_harvest(
  user: User,
  edit db: State,
  edit tx: Tx,
  seen: Seen<ShownSlip>,
  landed: Count,
) {
  slip = slip_to(:log_harvest, db, user, tx.now, seen)
  if slip.landing is not none { panic("only a slip that has ended has a landing") }
  check_landed(landed, slip.request.count)
  ending = Ending {
    outcome: :harvested(landed),
    signature: account.signature(db, user, tx.now),
    handling: latest_for(db, slip),
  }

  db.slips.put(seen.value.id, Slip { ..slip, ending })
}

// A manager records what came ashore on a release that was stopped before its harvest was logged.
export mutation record_landing(
  user: User,
  edit db: State,
  edit tx: Tx,
  seen: Seen<ShownSlip>,
  landed: Count,
) {
  claim if succeeds { db.slips.row(seen.value.id)?.landed() == landed }

  var slip = slip_to(:record_landing, db, user, tx.now, seen)
  check_landed(landed, slip.request.count)
  slip.landing = Landing { count: landed, signature: account.signature(db, user, tx.now) }
  db.slips.put(seen.value.id, slip)
  recalling.recall_landing(edit db, seen.value.id)
}

fn check_landed(landed: Count, released: Count) {
  if landed > released {
    fail calls.invalid("This release only covers {released.with_commas()}.", field: "landed")
  }
}
