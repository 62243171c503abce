// The slips that still matter: those for today or later, releases whose harvest isn't logged, and
// releases that were lately revoked.
import time { Date }
import server/backend { Now, User }
import ../share/days
import ./access { SlipAction }
import ./farm_settings { FarmClock }
import ./shown_slip { ShownSlip }
import ./slip_record { Slip }
import ./slips
import ./state { State }

const days_warned = 7

// `to_do` is what the slip is waiting for from the reader.
pub data DeskSlip { key id: Int, slip: ShownSlip, is_mine: Bool, to_do: SlipAction? }
pub data Desk { farm: Text, today: Date, slips: List<DeskSlip> }

// The earliest harvest day comes first.
export query current(user: User, db: State, now: Now) -> Desk {
  clock = FarmClock(db, now)
  unused = db.slips.get_all(db.unused_slip_ids())
  unlogged = unused.filter(((_, slip)) => shown_slip.stage_of(slip, clock.today) is :unlogged)
  ahead = db.slips.all_by(it => it.day).from(clock.today).to_list()
  listed = (unlogged + lately_revoked(db, clock) + ahead).map(((id, slip)) => DeskSlip {
    id,
    slip: ShownSlip(db, clock, id, slip),
    is_mine: access.is_own(user, slip),
    to_do: to_do(db, user, slip, clock.today),
  })

  Desk {
    farm: db.settings.name,
    today: clock.today,
    slips: listed.sorted_by(it => (it.slip.day, it.id)),
  }
}

// These are for days that have passed. The boat may have gone out on one, so its skipper is warned
// for a week after its day, or after it was revoked if that came later.
fn lately_revoked(db: State, clock: FarmClock) -> List<(Int, Slip)> {
  since = days.after(clock.today, -days_warned)
  recent = db.slips.all_by(it => it.day).from(since).before(clock.today).to_list()
  revoked_since = db.slips.all_by(it => it.revoked_at).from(clock.start_of(since)).to_list()
  recent.filter(((_, slip)) => slip.revoked_at() is not none)
    + revoked_since.filter(((_, slip)) => slip.request.day < since)
}

// Others may log a skipper's harvest, but they're only asked to once it's overdue.
fn to_do(db: State, user: User, slip: Slip, today: Date) -> SlipAction? {
  should_log = access.is_own(user, slip) or slip.request.day < today
  slips.actions_for(db, user, slip, today).first_where(action => {
    action is :confirm | :reconfirm | :release or (action is :log_harvest and should_log)
  })
}
