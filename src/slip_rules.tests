import ../share/days { february, march }
import ../share/waiting { DryingDates, Handling }
import ./records { Area, Line, Signature }
import ./slip_record { Landing, Outcome, Release }
import ./state {
  broken_by, confirmed_by, crew, drying_of, ended_by, landed_by, new_farm, put_slip, reconfirmed_by,
  released_by, requested_slip, signed, with_slip,
}
import ../share/inputs { Name }

fn requested() -> Slip { requested_slip("sam", march(14)) }
fn confirmed() -> Slip { confirmed_by("lena", requested()) }
fn released() -> Slip { released_by("mara", confirmed()) }

fn broken_by_edit(user_id: Str, was: Slip, slip: Slip) -> Text {
  broken_by(user_id, with_slip(was), db => put_slip(edit db, 1, slip))
}

test "everyone signs in their own name and role" {
  rule = "everyone signs in their own name and role"
  expect broken_by("mara", new_farm(), db => put_slip(edit db, 1, requested())) == rule
  expect broken_by_edit("leo", requested(), confirmed()) == rule
  expect broken_by_edit("max", confirmed(), released()) == rule
  expect broken_by_edit("mara", requested(), confirmed_by("mara", requested())) == rule
  expect broken_by_edit("leo", confirmed(), released_by("leo", confirmed())) == rule
  expect broken_by_edit("mara", requested(), ended_by("sam", requested(), :withdrawn)) == rule
}

fn forged(user_id: Str, flaw: Flaw) -> Signature {
  signature = signed(user_id)
  match flaw {
    :other_name => Signature { ..signature, name: "max" }
    :backdated => Signature { ..signature, at: signature.at - 1h }
  }
}

type Flaw = other_name | backdated

test "a signature has its signer's name, and the time that it was made" {
  (rule, flaw) =
    ("a signature has its signer's name, and the time that it was made", each(Flaw.all))
  var request = requested()
  request.request.signature = forged("sam", flaw)
  expect broken_by("sam", new_farm(), db => put_slip(edit db, 1, request)) == rule

  yard_signature = forged("lena", flaw)
  release = Release { number: 1, signature: forged("mara", flaw) }
  expect broken_by_edit("lena", requested(), Slip { ..requested(), yard_signature }) == rule
  expect broken_by_edit("mara", confirmed(), Slip { ..confirmed(), release }) == rule
  expect broken_by_edit("sam", released(), released().ended(:withdrawn, forged("sam", flaw)))
    == rule
}

test "a request names a line that's in use, and that line's area" {
  var before = new_farm(), slip = requested()
  before.areas.put("pond", Area { name: "Mill Cove" })
  match each(0..5) {
    0 => slip.request.line_id = "a9"
    1 => slip.request.line_name = "A2"
    2 => slip.request.area_id = "pond"
    3 => slip.request.area_name = "Salt Pond"
    else => before.lines.put("a1", Line { name: "A1", area_id: "cove", is_retired: true })
  }

  expect broken_by("sam", before, db => put_slip(edit db, 1, slip))
    == "a request names a line that's in use, and that line's area"
}

test "the yard lead signs before the manager" {
  expect broken_by_edit("mara", requested(), released_by("mara", requested()))
    == "the yard lead signs before the manager"
}

test "nobody approves their own request, or signs as both yard lead and manager" {
  rule = "nobody approves their own request, or signs as both yard lead and manager"
  lenas = requested_slip("lena", march(14))
  expect broken_by_edit("lena", lenas, confirmed_by("lena", lenas)) == rule
  maras =
    each(confirmed_by("lena", requested_slip("mara", march(14))), confirmed_by("mara", requested()))
  expect broken_by_edit("mara", maras, released_by("mara", maras)) == rule
}

test "nothing on a slip is erased or rewritten" {
  rule = "nothing on a slip is erased or rewritten"
  var slip = released()
  match each(0..4) {
    0 => slip.request.count = 5000
    1 => slip.handling.waiting_days = 1
    2 => slip.yard_signature = none
    else => slip.release = none
  }

  expect broken_by_edit("mara", released(), slip) == rule
  expect broken_by("sam", with_slip(requested()), db => db.slips.remove(1)) == rule
}

test "releases are numbered in order" {
  rule = "releases are numbered in order"
  var before = with_slip(released())
  for id in [2, 3] { put_slip(edit before, id, confirmed()) }
  next = released_by("mara", confirmed(), 2)
  expect broken_by("mara", before, db => put_slip(edit db, 2, next)) == ""
  expect broken_by(
    "mara",
    before,
    db => put_slip(edit db, 2, released_by("mara", confirmed(), each(1, 3))),
  ) == rule
  expect broken_by("mara", before, db => {
    for id in [2, 3] { put_slip(edit db, id, next) }
  }) == rule

  expect broken_by("mara", before, db => { db.release_count += 1 }) == rule
}

test "a finished slip stays as it is" {
  finished =
    ended_by("sam", released(), each(:harvested(500), :voided(:drying, "Dried."), :withdrawn))
  changed = each(released(), ended_by("sam", released(), :harvested(499)))
  expect broken_by_edit("sam", finished, changed)
    == "a finished slip stays as it is, but for a landing"
}

test "a harvest needs a release for that many" {
  rule = "a harvest needs a release for that many"
  expect broken_by_edit("sam", confirmed(), ended_by("sam", confirmed(), :harvested(500))) == rule
  expect broken_by_edit("sam", released(), ended_by("sam", released(), :harvested(501))) == rule
}

// Whoever of the crew can end this slip that way without breaking a rule.
fn who_may_end(slip: Slip, outcome: Outcome) -> List<Text> {
  rule = "only the right person declines, withdraws or logs a harvest"
  var allowed = List<Text>()
  for user_id in crew {
    broken = broken_by_edit(user_id, slip, ended_by(user_id, slip, outcome))
    if broken == "" { allowed.push(user_id) } else { expect broken == rule }
  }

  allowed
}

test "a slip is declined by whoever could sign it next" {
  declined = Outcome.declined("Too small")
  (lenas, maras) = (requested_slip("lena", march(14)), requested_slip("mara", march(14)))
  expect who_may_end(requested(), declined) == ["lena", "leo"]
  expect who_may_end(lenas, declined) == ["leo"]
  expect who_may_end(confirmed(), declined) == ["mara", "max"]
  expect who_may_end(confirmed_by("lena", maras), declined) == ["max"]
  expect who_may_end(confirmed_by("mara", requested()), declined) == ["max"]
  expect who_may_end(released(), declined).is_empty()
}

test "a slip is withdrawn by whoever requested it, or a manager" {
  expect who_may_end(each(requested(), confirmed(), released()), :withdrawn)
    == ["sam", "mara", "max"]
}

test "a harvest is logged by whoever requested it, a yard lead or a manager" {
  expect who_may_end(released(), :harvested(500)) == ["sam", "lena", "leo", "mara", "max"]
}

// ## Signing again

fn dried(day: Int) -> Handling {
  last_drying = DryingDates { lifted: february(day), returned: february(day) }
  Handling { last_drying, waiting_days: 14 }
}

// The line was last dried on February 20.
fn broken_after_drying(user_id: Str, was: Slip, slip: Slip) -> Text {
  var before = with_slip(was)
  before.dryings.put("last", drying_of("a1", february(20), february(20)))
  broken_by(user_id, before, db => put_slip(edit db, 1, slip))
}

fn who_may_sign_again(was: Slip) -> List<Name> {
  crew.filter(id => broken_after_drying(id, was, reconfirmed_by(id, copy was, dried(20))) == "")
}

test "any yard lead signs again, unless they requested or released the slip" {
  expect who_may_sign_again(each(confirmed(), released())) == ["lena", "leo"]
  expect who_may_sign_again(reconfirmed_by("leo", released(), dried(10))) == ["lena", "leo"]
  expect who_may_sign_again(confirmed_by("leo", requested_slip("lena", march(14)))) == ["leo"]
  expect who_may_sign_again(released_by("leo", confirmed())) == ["lena"]
  expect who_may_sign_again(requested()).is_empty()
}

test "a signature for new dates is its signer's own" {
  var slip = reconfirmed_by("leo", released(), dried(20))
  expect broken_after_drying("lena", released(), slip)
    == "everyone signs in their own name and role"
  slip.reconfirmations[0].signature = forged("leo", each(Flaw.all))
  expect broken_after_drying("leo", released(), slip)
    == "a signature has its signer's name, and the time that it was made"
}

test "a manager who ever signed for a slip's dates can't release or decline it" {
  was = reconfirmed_by("leo", reconfirmed_by("mara", confirmed(), dried(10)), dried(20))
  expect broken_after_drying("max", was, released_by("max", was)) == ""
  expect broken_after_drying("mara", was, released_by("mara", was))
    == "nobody approves their own request, or signs as both yard lead and manager"
  expect broken_after_drying("mara", was, ended_by("mara", was, :declined("Too small")))
    == "only the right person declines, withdraws or logs a harvest"
}

test "an earlier signature for new dates is never erased or rewritten" {
  was = reconfirmed_by("leo", released(), dried(10))
  replaced = reconfirmed_by("lena", released(), dried(20))
  slip = each(released(), replaced, reconfirmed_by("lena", copy replaced, dried(20)))
  expect broken_after_drying("lena", was, slip) == "nothing on a slip is erased or rewritten"
}

// ## Landing on a stopped release

fn stopped() -> Slip { ended_by("sam", released(), :voided(:drying, "Dried.")) }

test "only a manager records a landing, and in their own name" {
  was = each(stopped(), ended_by("sam", released(), :withdrawn))
  expect crew.filter(id => broken_by_edit(id, was, landed_by(id, was)) == "") == ["mara", "max"]
  expect broken_by_edit("max", was, landed_by("mara", was))
    == "everyone signs in their own name and role"
  landing = Landing { count: 500, signature: forged("mara", each(Flaw.all)) }
  expect broken_by_edit("mara", was, Slip { ..was, landing })
    == "a signature has its signer's name, and the time that it was made"
}

test "a landing needs a stopped release for that many" {
  rule = "a landing needs a stopped release for that many"
  expect broken_by_edit("mara", stopped(), landed_by("mara", stopped(), 501)) == rule
  was = each(
    released(),
    ended_by("sam", released(), :harvested(500)),
    ended_by("sam", confirmed(), :withdrawn),
  )
  expect broken_by_edit("mara", was, landed_by("mara", was)) == rule
}

test "a landing changes nothing else, and is never changed or removed" {
  restamped = landed_by("mara", ended_by("mara", released(), :withdrawn))
  expect broken_by_edit("mara", stopped(), restamped)
    == "a finished slip stays as it is, but for a landing"
  changed = each(stopped(), landed_by("mara", stopped(), 499))
  expect broken_by_edit("mara", landed_by("mara", stopped()), changed)
    == "nothing on a slip is erased or rewritten"
}
