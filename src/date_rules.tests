import ../share/days { february, march }
import ../share/inputs { WaitingDays }
import ../share/waiting { DryingDates }
import ./records { Drying }
import ./slip_record { Slip }
import ./state {
  broken_by, closure_of, confirmed_by, drying_of, ended_by, put_slip, released_by, requested_slip,
  signed, with_slip,
}

type Trouble = waiting | still_up | closed

// Each of these stands in the way of a harvest on March 14.
fn with_trouble(take db: State, trouble: Trouble) -> State {
  match trouble {
    :waiting => db.dryings.put("first", drying_of("a1", february(28), march(1)))
    :still_up => db.dryings.put("first", drying_of("a1", february(1), none))
    :closed => db.closures.put("rain", closure_of("cove", march(14), march(15)))
  }

  db
}

test "a slip only goes ahead on a clear day" {
  (rule, trouble) =
    ("a slip only goes ahead on a clear day", each(Trouble.waiting, :still_up, :closed))
  requested = requested_slip("sam", march(14))
  confirmed = confirmed_by("lena", requested)
  released = released_by("mara", confirmed)
  harvested = ended_by("sam", released, :harvested(500))
  for (user_id, before, slip) in [
    ("sam", State {}, requested),
    ("lena", with_slip(requested), confirmed),
    ("mara", with_slip(confirmed), released),
    ("sam", with_slip(released), harvested),
  ] {
    expect broken_by(user_id, with_trouble(copy before, trouble), db => put_slip(edit db, 1, slip))
      == rule
    expect broken_by(user_id, before, db => put_slip(edit db, 1, slip)) == ""
  }
}

test "every unused slip that's ruled out is voided" {
  rule = "every unused slip that's ruled out is voided"
  var before = with_slip(requested_slip("sam", march(14)))
  before.dryings.put("old", drying_of("a1", february(27), february(28)))
  (drying, closure) = (drying_of("a1", march(1), none), closure_of("cove", march(14), none))
  expect broken_by("sam", before, db => db.dryings.put("new", drying)) == rule
  expect broken_by("mara", before, db => db.closures.put("rain", closure)) == rule
  expect broken_by("mara", before, db => { db.settings.waiting_days = 15 }) == rule
}

test "only a slip that's ruled out is voided" {
  (slip, trouble) = (requested_slip("sam", march(14)), each(Trouble.waiting, :still_up, :closed))
  voided = ended_by("sam", slip, :voided(:drying, "Dried."))
  expected = if trouble is :still_up { "only a slip that's ruled out is voided" } else { "" }
  before = with_trouble(with_slip(slip), trouble)
  expect broken_by("sam", before, db => put_slip(edit db, 1, voided)) == expected
}

test "nobody signs a slip once its day has passed" {
  day = each(13, 14, 15)
  expected = if day == 13 { "nobody signs a slip once its day has passed" } else { "" }
  requested = requested_slip("sam", march(day))
  confirmed = confirmed_by("lena", requested)
  for (user_id, before, slip) in [
    ("sam", State {}, requested),
    ("lena", with_slip(requested), confirmed),
    ("mara", with_slip(confirmed), released_by("mara", confirmed)),
    ("mara", with_slip(confirmed), ended_by("mara", confirmed, :declined("Too small"))),
  ] {
    expect broken_by(user_id, before, db => put_slip(edit db, 1, slip)) == expected
  }

  withdrawn = ended_by("sam", requested, :withdrawn)
  expect broken_by("sam", with_slip(requested), db => put_slip(edit db, 1, withdrawn)) == ""
}

test "a harvest isn't logged before its day" {
  day = each(13, 14, 15)
  expected = if day == 15 { "a harvest isn't logged before its day" } else { "" }
  released = released_by("mara", confirmed_by("lena", requested_slip("sam", march(day))))
  harvested = ended_by("sam", released, :harvested(500))
  expect broken_by("sam", with_slip(released), db => put_slip(edit db, 1, harvested)) == expected
}

// A1's last drying for a harvest on March 14 is the one that ended on February 20.
fn with_dryings(take db: State) -> State {
  struck_out = Drying { ..drying_of("a1", february(22), february(23)), struck_out: signed("lena") }
  db.dryings.put("last", drying_of("a1", february(10), february(20)))
  db.dryings.put("inside it", drying_of("a1", february(15), february(16)))
  db.dryings.put("a mistake", struck_out)
  db.dryings.put("another line", drying_of("a2", february(24), february(25)))
  db.dryings.put("after the harvest", drying_of("a1", march(15), none))
  db
}

fn dried(lifted: Date, returned: Date?, waiting_days: WaitingDays = 14) -> Handling {
  Handling { last_drying: DryingDates { lifted, returned }, waiting_days }
}

test "a slip is requested and confirmed with its line's latest dates" {
  (blank, latest) = (requested_slip("sam", march(14)), dried(february(10), february(20)))
  handling = each(
    latest,
    blank.handling,
    dried(february(10), february(20), waiting_days: 7),
    dried(february(11), february(20)),
    dried(february(15), february(16)),
    dried(february(22), february(23)),
    dried(february(24), february(25)),
    dried(march(15), none),
  )
  rule = "a slip is requested and confirmed with its line's latest dates"
  expected = if handling == latest { "" } else { rule }
  slip = Slip { ..blank, handling }
  expect broken_by("sam", with_dryings(State {}), db => put_slip(edit db, 1, slip)) == expected
  before = with_dryings(with_slip(blank))
  expect broken_by("lena", before, db => put_slip(edit db, 1, confirmed_by("lena", slip)))
    == expected
}
