// Who may do what. Everyone who can sign in was invited by a manager, and may read all of the
// farm's records, as they could the whiteboard. So these functions only decide who may change them.
import calls
import server/backend { User }
import ../share/roles { Role }
import ./records { Area, Closure, Drying, Line }
import ./slip_record { Slip }
import ./state { State }

// The jobs that aren't open to everyone, and what anyone else is told.
pub table Duty  | refusal: Str {
  set_up_farm   | "Only a manager can change how the farm is set up."
  close_area    | "Only a manager can close or reopen an area."
  strike_drying | "Only a yard lead or a manager can strike out a drying."
}

table has_duty(role: Role, duty: Duty) -> Bool {
  :manager   | _              => true
  :yard_lead | :strike_drying => true
  _          | _              => false
}

pub fn may(user: User, duty: Duty) -> Bool { has_duty(roles.with_rank(user.role), duty) }

pub fn permit(user: User, duty: Duty) {
  if not may(user, duty) { fail calls.forbidden(duty.refusal) }
}

pub fn area(db: State, id: Str) -> Area {
  db.areas.get(id) else fail calls.not_found("There's no such growing area.")
}

pub fn line(db: State, id: Str) -> Line {
  db.lines.get(id) else fail calls.not_found("There's no such line.")
}

pub fn drying(db: State, id: Str) -> Drying {
  found = db.dryings.get(id) else fail calls.not_found("There's no such drying.")
  if found.struck_out is some(by) { fail calls.invalid("{by.name} has struck that drying out.") }
  found
}

pub fn closure(db: State, id: Str) -> Closure {
  db.closures.get(id) else fail calls.not_found("There's no such closure.")
}

pub fn slip(db: State, id: Int) -> Slip {
  db.slips.get(id) else fail calls.not_found("There's no such slip.")
}
