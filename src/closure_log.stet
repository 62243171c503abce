// The closures, as people see them.
import time { Date }
import server/backend { Now, User }
import ../share/closed_days { ClosedDays }
import ../share/marks { Mark }
import ./access
import ./entry_recalls { EntryRecalls }
import ./farm
import ./farm_settings { FarmClock }
import ./records { Closure }
import ./state { State }

pub data AreaChoice { key id: Text, name: Text }
pub data Harvest { key slip_id: Int, release_number: Int, is_stopped: Bool }

pub data LoggedClosure {
  key id: Text,
  area: Text,
  days: ClosedDays,
  reason: Text,
  recorded: Mark,
  reopened: Mark?,
  harvests: List<Harvest>,
  recalls: EntryRecalls,
}

pub data ClosureLog {
  today: Date,
  areas: List<AreaChoice>,
  closures: List<LoggedClosure>,
  may_close: Bool,
}

// The one that begins latest comes first.
export query all(user: User, db: State, now: Now) -> ClosureLog {
  clock = FarmClock(db, now)
  closures = db.closures.all().to_list().map(((id, closure)) => LoggedClosure {
    id,
    area: access.area(db, closure.area_id).name,
    days: closure.days,
    reason: closure.reason,
    recorded: clock.mark(closure.recorded),
    reopened: closure.reopened.map(signature => clock.mark(signature)),
    harvests: harvests_during(db, closure),
    recalls: EntryRecalls(db, user, :closure(id)),
  })

  ClosureLog {
    today: clock.today,
    areas: farm.layout(db).map(area => AreaChoice { id: area.id, name: area.name }),
    closures: closures.sorted_by(closure => closure.days.first).reversed(),
    may_close: access.may(user, :close_area),
  }
}

// Whatever was landed from the closure's area on the days that it covers now. These aren't its
// recalls, which it keeps when it's cut short, and loses when they end.
fn harvests_during(db: State, closure: Closure) -> List<Harvest> {
  var found = List<Harvest>()
  for row in db.slips.all_by(it => it.day).from(closure.days.first) {
    slip = row.value()
    if not closure.days.covers(slip.request.day) { break }
    release = slip.release else continue
    if slip.request.area_id == closure.area_id and slip.landed() is not none {
      is_stopped = slip.landing is not none
      found.push(Harvest { slip_id: row.key(), release_number: release.number, is_stopped })
    }
  }

  found
}
