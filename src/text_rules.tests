import ../share/days { march }
import ./lot_record { Delivery, Lot, Recall }
import ./records { Area, Closure, Line }
import ./state {
  broken_by, broken_by_lot_edit, closure_of, delivery_by, ended_by, new_farm, requested_slip,
  signed, with_slip,
}

test "no new name or reason is invisible" {
  is_seen = each(false, true)
  (text, expected) = if is_seen {
    ("x\u{200b}", "")
  } else {
    ("\u{200b}", "no new name or reason is invisible")
  }

  (farm, line) = (new_farm(), Line { name: text, area_id: "cove" })
  expect broken_by("mara", farm, db => { db.settings.name = text }) == expected
  expect broken_by("mara", farm, db => db.names.put("lena", text)) == expected
  expect broken_by("mara", farm, db => db.areas.put("cove", Area { name: text })) == expected
  expect broken_by("mara", farm, db => db.lines.put("a1", line)) == expected
  closure = Closure { ..closure_of("cove", march(14), none), reason: text }
  expect broken_by("mara", farm, db => db.closures.put("rain", closure)) == expected

  slip = requested_slip("sam", march(14))
  declined = ended_by("lena", slip, :declined(text))
  expect broken_by("lena", with_slip(slip), db => db.slips.put(1, declined)) == expected
  delivered = Lot { deliveries: [Delivery { ..delivery_by("sam"), buyer: text }] }
  expect broken_by_lot_edit("sam", Lot {}, delivered) == expected
  recall = Recall { causes: [:closure("rain")] }
  cleared = Lot {}.ended(recall, :cleared(text), signed("mara"))
  expect broken_by_lot_edit("mara", Lot { open_recall: recall }, cleared) == expected
}
