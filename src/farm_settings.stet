// The farm's name, its waiting period and its time zone.
import calls { Edit }
import time { Date }
import tzdata
import zone
import server/backend { Tx, User }
import ../share/inputs { SavedName, WaitingDays }
import ../share/marks { Mark }
import ./access
import ./account
import ./names
import ./records { Signature }
import ./state { State }
import ./voiding

pub data Settings { name: SavedName, waiting_days: WaitingDays, time_zone: Text }

fn shown(saved: records.Settings) -> Settings {
  Settings { name: saved.name, waiting_days: saved.waiting_days, time_zone: saved.time_zone }
}

// Every rule about days goes by the farm's own date, wherever the reader or the server is.
pub type FarmClock { pub readonly today: Date, local: zone.Zone }

pub fn FarmClock.new(db: State, now: Moment) -> FarmClock {
  local = tzdata.load(db.settings.time_zone) else panic("only a known zone is saved")
  FarmClock { today: local.to_local(now).date, local }
}

pub fn FarmClock.mark(self, signature: Signature) -> Mark {
  Mark { name: signature.name, when: @local.format("%b %-d, %Y, %-I:%M %p", signature.at) }
}

pub fn FarmClock.start_of(self, day: Date) -> Moment { @local.start_of_day(day) }

pub fn today(db: State, now: Moment) -> Date { FarmClock(db, now).today }

export query current(user: User, db: State) -> Settings {
  access.permit(user, :set_up_farm)
  shown(db.settings)
}

export query time_zones(user: User) -> List<Text> {
  access.permit(user, :set_up_farm)
  tzdata.names().filter(name => name.has('/') and not name.starts_with("Etc/"))
}

export mutation update(
  user: User,
  edit db: State,
  edit tx: Tx,
  change: Edit<Settings>,
) -> Settings {
  access.permit(user, :set_up_farm)
  Settings { name, waiting_days, time_zone } = change.over(shown(db.settings))

  // The form sends the name even if it wasn't edited. An invisible one that an earlier build saved
  // mustn't stop a change to the other settings.
  if name != db.settings.name { _ = names.checked(name) }
  if tzdata.load(time_zone) is none { fail calls.invalid("Choose a time zone from the list.") }
  db.settings = records.Settings { name, waiting_days, time_zone }
  _ = voiding.void_affected(edit db, :longer_wait, account.signature(db, user, tx.now))
  shown(db.settings)
}
