import time { Date }
import ../share/days { february, march }
import ../share/inputs { WaitingDays }
import ../share/waiting { DryingDates }
import ./records { Drying }
import ./slip_record { Ending, Outcome, Slip, VoidCause }
import ./state {
  broken_by, closure_of, confirmed_by, drying_of, ended_by, landed_by, new_farm, put_slip,
  reconfirmed_by, released_by, requested_slip, signed, with_slip,
}

type Trouble = waiting | still_up | closed

// Each of these stands in the way of a harvest on March 14.
fn with_trouble(take db: State, trouble: Trouble) -> State {
  match trouble {
    :waiting => db.dryings.put("first", drying_of("a1", february(28), march(1)))
    :still_up => db.dryings.put("first", drying_of("a1", february(1), none))
    :closed => db.closures.put("rain", closure_of("cove", march(14), march(15)))
  }

  db
}

test "a slip only goes ahead on a clear day" {
  (rule, trouble) =
    ("a slip only goes ahead on a clear day", each(Trouble.waiting, :still_up, :closed))
  requested = requested_slip("sam", march(14))
  confirmed = confirmed_by("lena", requested)
  released = released_by("mara", confirmed)
  harvested = ended_by("sam", released, :harvested(500))
  for (user_id, before, slip) in [
    ("sam", new_farm(), requested),
    ("lena", with_slip(requested), confirmed),
    ("mara", with_slip(confirmed), released),
    ("sam", with_slip(released), harvested),
  ] {
    expect broken_by(user_id, with_trouble(copy before, trouble), db => put_slip(edit db, 1, slip))
      == rule
    expect broken_by(user_id, before, db => put_slip(edit db, 1, slip)) == ""
  }
}

test "every unused slip that's ruled out is voided" {
  rule = "every unused slip that's ruled out is voided"
  var before = with_slip(requested_slip("sam", march(14)))
  before.dryings.put("old", drying_of("a1", february(27), february(28)))
  (drying, closure) = (drying_of("a1", march(1), none), closure_of("cove", march(14), none))
  expect broken_by("sam", before, db => db.dryings.put("new", drying)) == rule
  expect broken_by("mara", before, db => db.closures.put("rain", closure)) == rule
  expect broken_by("mara", before, db => { db.settings.waiting_days = 15 }) == rule
}

// The proofs take it that the saved rows were safe to begin with, and this is what checks them.
test "a start refuses saved rows that have an unused slip for a day that's ruled out" {
  (empty, day) = (State {}, each(14, 15))
  var saved = with_trouble(copy empty, each(Trouble.waiting, :closed))
  put_slip(edit saved, 1, requested_slip("sam", march(day)))
  expect none_is_left_ruled_out(empty, saved) == (day == 15)
}

// Mara records `trouble`, and stamps a slip for March 14 in the same change.
fn broken_by_voiding(trouble: Trouble, cause: VoidCause, reason: Text) -> Text {
  slip = requested_slip("sam", march(14))
  broken_by("mara", with_slip(slip), db => {
    db = with_trouble(copy db, trouble)
    put_slip(edit db, 1, ended_by("mara", slip, :voided(cause, reason)))
  })
}

const dried_words: Text = "The cages went back in the water on Mon Mar 1. The 14-day wait allows no harvest before Mon Mar 15."
const closed_words: Text = "Mill Cove is closed on Sun Mar 14: Rain"
const stamp_rule = "a void is stamped with what caused it"

test broken_by_voiding {
  :waiting, :drying, dried_words                                 => ""
  :closed, :closure, closed_words                                => ""
  :still_up, :drying, dried_words                                => "only a slip that's ruled out is voided"
  :waiting, :closure, dried_words                                => stamp_rule
  :waiting, :longer_wait, dried_words                            => stamp_rule
  :waiting, :drying, closed_words                                => stamp_rule
  :waiting, :drying, dried_words.replace("Mar 15", "Mar 16")     => stamp_rule
  :closed, :drying, closed_words                                 => stamp_rule
  :closed, :closure, "Mill Cove is closed on Sun Mar 14: Sewage" => stamp_rule
}

test "a void isn't blamed on a change that didn't cause it" {
  (trouble, cause, reason) = each(
    (Trouble.waiting, VoidCause.drying, dried_words),
    (Trouble.closed, VoidCause.closure, closed_words),
  )
  slip = requested_slip("sam", march(14))
  voided = ended_by("sam", slip, :voided(cause, reason))
  before = with_trouble(with_slip(slip), trouble)
  expect broken_by("sam", before, db => put_slip(edit db, 1, voided)) == stamp_rule
}

test "a slip that a longer wait voids isn't blamed on a new drying" {
  (slip, cause) = (requested_slip("sam", march(14)), each(VoidCause.all))
  var before = with_trouble(with_slip(slip), :waiting)
  before.settings.waiting_days = 13
  expect broken_by("mara", before, db => {
    db.settings.waiting_days = 14
    put_slip(edit db, 1, ended_by("mara", slip, :voided(cause, dried_words)))
  }) == if cause is :longer_wait { "" } else { stamp_rule }
}

test "nobody signs a slip once its day has passed" {
  day = each(13, 14, 15)
  expected = if day == 13 { "nobody signs a slip once its day has passed" } else { "" }
  requested = requested_slip("sam", march(day))
  confirmed = confirmed_by("lena", requested)
  for (user_id, before, slip) in [
    ("sam", new_farm(), requested),
    ("lena", with_slip(requested), confirmed),
    ("mara", with_slip(confirmed), released_by("mara", confirmed)),
    ("mara", with_slip(confirmed), ended_by("mara", confirmed, :declined("Too small"))),
  ] {
    expect broken_by(user_id, before, db => put_slip(edit db, 1, slip)) == expected
  }

  withdrawn = ended_by("sam", requested, :withdrawn)
  expect broken_by("sam", with_slip(requested), db => put_slip(edit db, 1, withdrawn)) == ""
}

test "no harvest or landing is recorded before its day" {
  day = each(13, 14, 15)
  expected = if day == 15 { "no harvest or landing is recorded before its day" } else { "" }
  released = released_by("mara", confirmed_by("lena", requested_slip("sam", march(day))))
  harvested = ended_by("sam", released, :harvested(500))
  expect broken_by("sam", with_slip(released), db => put_slip(edit db, 1, harvested)) == expected
  stopped = ended_by("sam", released, :withdrawn)
  landed = landed_by("mara", stopped)
  expect broken_by("mara", with_slip(stopped), db => put_slip(edit db, 1, landed)) == expected
}

// A1's last drying for a harvest on March 14 is the one that ended on February 20.
fn with_dryings(take db: State) -> State {
  struck_out = Drying { ..drying_of("a1", february(22), february(23)), struck_out: signed("lena") }
  db.dryings.put("last", drying_of("a1", february(10), february(20)))
  db.dryings.put("inside it", drying_of("a1", february(15), february(16)))
  db.dryings.put("a mistake", struck_out)
  db.dryings.put("another line", drying_of("a2", february(24), february(25)))
  db.dryings.put("after the harvest", drying_of("a1", march(15), none))
  db
}

fn dried(lifted: Date, returned: Date?, waiting_days: WaitingDays = 14) -> Handling {
  Handling { last_drying: DryingDates { lifted, returned }, waiting_days }
}

test "a slip is requested and confirmed with its line's latest dates" {
  (blank, latest) = (requested_slip("sam", march(14)), dried(february(10), february(20)))
  handling = each(
    latest,
    blank.handling,
    dried(february(10), february(20), waiting_days: 7),
    dried(february(11), february(20)),
    dried(february(15), february(16)),
    dried(february(22), february(23)),
    dried(february(24), february(25)),
    dried(march(15), none),
  )
  rule = "a slip is requested and confirmed with its line's latest dates"
  expected = if handling == latest { "" } else { rule }
  slip = Slip { ..blank, handling }
  expect broken_by("sam", with_dryings(new_farm()), db => put_slip(edit db, 1, slip)) == expected
  before = with_dryings(with_slip(blank))
  expect broken_by("lena", before, db => put_slip(edit db, 1, confirmed_by("lena", slip)))
    == expected
}

test "a harvest is logged with its line's latest dates, and no other ending has any" {
  latest = dried(february(10), february(20))
  confirmed = confirmed_by("lena", requested_slip("sam", march(14)))
  released = reconfirmed_by("lena", released_by("mara", confirmed), latest)
  handling =
    each(none, some(latest), some(released.handling), some(dried(february(15), february(16))))
  outcome = each(Outcome.harvested(500), :withdrawn)
  is_right = if outcome is :withdrawn { handling is none } else { handling == latest }
  ended = Slip { ..released, ending: Ending { outcome, signature: signed("sam"), handling } }
  expect broken_by("sam", with_dryings(with_slip(released)), db => put_slip(edit db, 1, ended))
    == if is_right { "" } else { "a harvest is logged with its line's latest dates" }
}

test "a slip is only signed again for a new last drying" {
  rule = "a slip is only signed again for a new last drying"
  (was, latest) =
    (confirmed_by("lena", requested_slip("sam", march(14))), dried(february(10), february(20)))
  expect broken_by_signing_again(was, latest) == ""
  expect broken_by_signing_again(was, dried(february(15), february(16))) == rule
  expect broken_by_signing_again(reconfirmed_by("leo", copy was, latest), latest) == rule

  other_wait = dried(february(10), february(20), waiting_days: 7)
  expect broken_by_signing_again(was, other_wait) == rule
  expect broken_by_signing_again(Slip { ..was, handling: other_wait }, latest) == rule
}

fn broken_by_signing_again(was: Slip, handling: Handling) -> Text {
  slip = reconfirmed_by("lena", copy was, handling)
  broken_by("lena", with_dryings(with_slip(was)), db => put_slip(edit db, 1, slip))
}

test "only a release is signed again after its day" {
  (was, latest) =
    (confirmed_by("lena", requested_slip("sam", march(13))), dried(february(10), february(20)))
  expect broken_by_signing_again(was, latest) == "nobody signs a slip once its day has passed"
  expect broken_by_signing_again(released_by("mara", was), latest) == ""
}

test "no slip is released or harvested until a yard lead has signed for its last drying" {
  rule = "no slip is released or harvested until a yard lead has signed for its last drying"
  (latest, older) = (dried(february(10), february(20)), dried(february(15), february(16)))
  other_wait = dried(february(10), february(20), waiting_days: 7)
  first = each(latest, other_wait, older, Handling { last_drying: none, waiting_days: 14 })
  again: Handling? = each(none, some(latest), some(older))
  var slip = confirmed_by("lena", Slip { ..requested_slip("sam", march(14)), handling: first })
  if again is some(handling) { slip = reconfirmed_by("leo", slip, handling) }
  expected = if [latest, other_wait].has(again else first) { "" } else { rule }

  released = released_by("mara", slip)
  ending = Ending { outcome: :harvested(500), signature: signed("sam"), handling: latest }
  for (user_id, was, next) in [
    ("mara", slip, released),
    ("sam", released, Slip { ..released, ending }),
  ] {
    expect broken_by(user_id, with_dryings(with_slip(was)), db => put_slip(edit db, 1, next))
      == expected
  }
}

test "nobody declines a slip that waits to be signed again" {
  was = confirmed_by("lena", requested_slip("sam", march(14)))
  declined = ended_by("mara", was, :declined("Too small"))
  expect broken_by("mara", with_dryings(with_slip(was)), db => put_slip(edit db, 1, declined))
    == "nobody declines a slip that waits to be signed again"
  still_up = with_trouble(with_slip(was), :still_up)
  expect broken_by("mara", still_up, db => put_slip(edit db, 1, declined)) == ""
}
