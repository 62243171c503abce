import ../share/days { february, march }
import ./state {
  broken_by, closure_of, confirmed_by, drying_of, ended_by, put_slip, released_by, requested_slip,
  with_slip,
}

type Trouble = waiting | still_up | closed

// Each of these stands in the way of a harvest on March 14.
fn with_trouble(take db: State, trouble: Trouble) -> State {
  match trouble {
    :waiting => db.dryings.put("first", drying_of("a1", february(28), march(1)))
    :still_up => db.dryings.put("first", drying_of("a1", february(1), none))
    :closed => db.closures.put("rain", closure_of("cove", march(14), march(15)))
  }

  db
}

test "a slip only goes ahead on a clear day" {
  (rule, trouble) =
    ("a slip only goes ahead on a clear day", each(Trouble.waiting, :still_up, :closed))
  requested = requested_slip("sam", march(14))
  confirmed = confirmed_by("lena", requested)
  released = released_by("mara", confirmed)
  harvested = ended_by("sam", released, :harvested(500))
  for (user_id, before, slip) in [
    ("sam", State {}, requested),
    ("lena", with_slip(requested), confirmed),
    ("mara", with_slip(confirmed), released),
    ("sam", with_slip(released), harvested),
  ] {
    expect broken_by(user_id, with_trouble(copy before, trouble), db => put_slip(edit db, 1, slip))
      == rule
    expect broken_by(user_id, before, db => put_slip(edit db, 1, slip)) == ""
  }
}
