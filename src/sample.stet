// A made-up farm, for a manager who wants to try the app. It has no slips, since the rules let
// nobody sign in another's name. The manager can sign in as each of its crew to make some.
import calls
import time { Date }
import server/backend { ShownOnce, Staff, Tx }
import server/members
import server/password_reset
import ../share/closed_days { ClosedDays }
import ../share/days
import ../share/inputs { Name, Reason, is_visible }
import ../share/roles { Role }
import ../share/waiting { DryingDates }
import ./farm_settings
import ./records { Area, Closure, Drying, Line, Signature }
import ./state { database, State }

// No mail can reach this domain, so these accounts can't be a real person's.
const crew_domain = "sample.invalid"

const crew: List<(Name, Text, Role)> = [
  ("Tess Alden", "tess", :skipper),
  ("Joaquim Rego", "joaquim", :skipper),
  ("Bea Okafor", "bea", :skipper),
  ("Hollis Crane", "hollis", :yard_lead),
  ("Linh Tran", "linh", :yard_lead),
]

// Each line's name, how many days ago it was lifted, and how many days ago it went back.
type SampleLine = (Name, Int, Int?)

const areas: List<(Name, List<SampleLine>)> = [
  ("Mill Cove", [("Cove 1", 24, 23), ("Cove 2", 17, 16), ("Cove 3", 11, 10), ("Cove 4", 1, none)]),
  ("Gull Ledge", [("Ledge 1", 20, 19), ("Ledge 2", 13, 12), ("Ledge 3", 5, 3)]),
  ("Salt Pond", [("Pond 1", 28, 27), ("Pond 2", 8, 7)]),
]

const closure_reason: Reason = "Over 2 inches of rain"

export mutation load(staff: Staff, edit db: State, edit tx: Tx) {
  if db.areas.size() > 0 or db.slips.size() > 0 {
    fail calls.invalid("The sample can only be loaded before the farm has any areas.")
  }

  today = farm_settings.today(db, tx.now)
  recorded = Signature { user_id: staff.id, name: "the sample", at: tx.now }
  spec before = db
  for (name, lines) in areas {
    invariant adds_visible_text(before, db)

    area_id = tx.new_id()
    db.areas.insert(area_id, Area { name })
    for line in lines {
      invariant adds_visible_text(before, db)

      add_line(edit db, edit tx, area_id, line, today, recorded)
    }

    if name == "Salt Pond" {
      closed = ClosedDays { first: days.after(today, -1), reopens: days.after(today, 4) }
      db.closures.insert(tx.new_id(), Closure {
        area_id,
        days: closed,
        reason: closure_reason,
        recorded,
      })
    }
  }

  for (name, mailbox, role) in crew {
    invariant adds_visible_text(before, db)

    (member, _) = password_reset.invite_by_hand(
      edit tx,
      "{mailbox}@{crew_domain}",
      members.as_staff(staff),
      database,
    )
    members.set_role(edit tx, member.id, role.rank, members.as_staff(staff), database)
    db.names.put(member.id, name)
  }
}

// What the loops above have to keep true, for the rule in text_rules.stet.
spec fn adds_visible_text(before: State, db: State) -> Bool {
  (every id: Text {
    if db.names.row(id) is some(it) { before.names.row(id) == it or is_visible(it) }
  })
    and (every id: Text {
      if db.areas.row(id) is some(it) { before.areas.row(id) == it or is_visible(it.name) }
    })
    and (every id: Text {
      if db.lines.row(id) is some(it) { before.lines.row(id) == it or is_visible(it.name) }
    })
    and (every id: Text {
      if db.closures.row(id) is some(it) { before.closures.row(id) == it or is_visible(it.reason) }
    })
}

fn add_line(
  edit db: State,
  edit tx: Tx,
  area_id: Str,
  line: SampleLine,
  today: Date,
  recorded: Signature,
) {
  ((name, lifted, returned), line_id) = (line, tx.new_id())
  dates = DryingDates {
    lifted: days.after(today, -lifted),
    returned: returned.map(ago => days.after(today, -ago)),
  }

  db.lines.insert(line_id, Line { name, area_id })
  db.dryings.insert(tx.new_id(), Drying { line_id, dates, recorded })
}

pub fn is_sample_address(email: Str) -> Bool { email.ends_with("@{crew_domain}") }

// Gives the code for choosing a made-up person's password. A real person's only goes by mail.
export mutation crew_code(staff: Staff, edit _db: State, edit tx: Tx, id: Text) -> ShownOnce {
  email = tx.members.get(id)?.name else fail calls.not_found("They're no longer on the crew.")
  if not is_sample_address(email) {
    fail calls.forbidden(
      "Only the sample's crew can be tried out. Real people get their link by mail."
    )
  }

  (_, code) = password_reset.invite_by_hand(edit tx, email, members.as_staff(staff), database)
  backend.show_once(code)
}
