import ../share/days { march }
import ../share/inputs { Count }
import ./state {
  broken_by, broken_by_lot_edit, crew, delivery_by, harvested_slip, put_slip, requested_slip,
  signed, with_slip,
}

fn lot_of(deliveries: List<Delivery>) -> Lot { Lot { deliveries } }

fn struck_by(user_id: Str) -> Delivery {
  Delivery { ..delivery_by("sam"), struck_out: signed(user_id) }
}

test "a delivery is never erased or rewritten" {
  (rule, first) = ("a delivery is never erased or rewritten", delivery_by("sam"))
  rewritten = each(
    lot_of([]),
    lot_of([Delivery { ..first, buyer: "Harbor Inn" }]),
    lot_of([Delivery { ..first, count: 199 }]),
    lot_of([Delivery { ..first, day: march(14) }]),
    lot_of([delivery_by("mara")]),
  )
  expect broken_by_lot_edit("mara", lot_of([first]), rewritten) == rule
  restruck = lot_of([each(first, struck_by("mara"))])
  expect broken_by_lot_edit("mara", lot_of([struck_by("lena")]), restruck) == rule

  var before = with_slip(harvested_slip("sam"))
  before.lots.put(1, lot_of([first]))
  expect broken_by("mara", before, db => db.lots.remove(1)) == rule
}

test "only the right person records or strikes out a delivery, in their own name" {
  (empty, one) = (Lot {}, lot_of([delivery_by("sam")]))
  expect crew.filter(id => broken_by_lot_edit(id, empty, lot_of([delivery_by(id)])) == "")
    == ["sam", "lena", "leo", "mara", "max"]
  expect crew.filter(id => broken_by_lot_edit(id, one, lot_of([struck_by(id)])) == "")
    == ["lena", "leo", "mara", "max"]

  rule = "only the right person records or strikes out a delivery, in their own name"
  expect broken_by_lot_edit("mara", empty, one) == rule
  expect broken_by_lot_edit("mara", one, lot_of([struck_by("max")])) == rule
}

test "a delivery is for a day from the harvest to today" {
  day = each(9, 10, 14, 15)
  expected = if day is 10 | 14 { "" } else { "a delivery is for a day from the harvest to today" }
  delivery = Delivery { ..delivery_by("sam"), day: march(day) }
  expect broken_by_lot_edit("sam", Lot {}, lot_of([delivery])) == expected
}

test "a lot's deliveries never add up to more than was landed" {
  rule = "a lot's deliveries never add up to more than was landed"
  (was, count) = (lot_of([delivery_by("sam"), struck_by("lena")]), each(280, 281))
  lot = lot_of(was.deliveries + [Delivery { ..delivery_by("sam"), count: Count(count) }])
  expect broken_by_lot_edit("sam", was, lot) == if count == 280 { "" } else { rule }

  unused = with_slip(requested_slip("sam", march(10)))
  expect broken_by("sam", unused, db => db.lots.put(1, lot_of([delivery_by("sam")]))) == rule
}

test "a delivery changes no slip" {
  broken = broken_by("sam", with_slip(harvested_slip("sam")), db => {
    db.lots.put(1, lot_of([delivery_by("sam")]))
    put_slip(edit db, 2, requested_slip("sam", march(14)))
  })

  expect broken == "a delivery changes no slip"
}
