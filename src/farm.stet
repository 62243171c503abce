// The farm's growing areas, and the lines in each.
import calls { Edit }
import extra/text_order
import server/backend { Tx, User }
import ../share/inputs { Name, SavedName }
import ./access
import ./farm_settings
import ./names
import ./records { Area, Line }
import ./state { State }

pub data LineSetup { key id: Text, name: SavedName, is_retired: Bool }
pub data AreaSetup { key id: Text, name: SavedName, lines: List<LineSetup> }

// Every area with its lines, each in the order of their names.
pub fn layout(db: State) -> List<AreaSetup> {
  var found = db.areas.all()
    .to_list()
    .map(((id, area)) => AreaSetup { id, name: area.name, lines: lines_in(db, id) })
  text_order.sort_by(edit found, area => area.name)
  found
}

fn lines_in(db: State, area_id: Str) -> List<LineSetup> {
  var found = List<LineSetup>()
  for (id, line) in db.lines.all().to_list() {
    if line.area_id == area_id {
      found.push(LineSetup { id, name: line.name, is_retired: line.is_retired })
    }
  }

  text_order.sort_by(edit found, line => line.name)
  found
}

export query areas(user: User, db: State) -> List<AreaSetup> {
  access.permit(user, :set_up_farm)
  layout(db)
}

export mutation add_area(user: User, edit db: State, edit tx: Tx, name: Name) -> Text {
  access.permit(user, :set_up_farm)
  id = tx.new_id()
  save_area(edit db, id, Area { name })
  id
}

export mutation rename_area(
  user: User,
  edit db: State,
  id: Text,
  change: Edit<SavedName>,
) -> SavedName {
  access.permit(user, :set_up_farm)
  name = names.checked(change.over(access.area(db, id).name))
  save_area(edit db, id, Area { name })
  name
}

export mutation add_line(
  user: User,
  edit db: State,
  edit tx: Tx,
  area_id: Text,
  name: Name,
) -> Text {
  access.permit(user, :set_up_farm)
  _ = access.area(db, area_id)
  id = tx.new_id()
  if db.lines.has(id) { panic("a new id is never in use") }
  save_line(edit db, id, Line { name, area_id })
  id
}

export mutation rename_line(
  user: User,
  edit db: State,
  id: Text,
  change: Edit<SavedName>,
) -> SavedName {
  access.permit(user, :set_up_farm)
  line = access.line(db, id)
  name = names.checked(change.over(line.name))
  save_line(edit db, id, Line { ..line, name })
  name
}

export mutation set_retired(
  user: User,
  edit db: State,
  edit tx: Tx,
  line_id: Text,
  is_retired: Bool,
) {
  access.permit(user, :set_up_farm)
  line = access.line(db, line_id)
  if is_retired and has_slip_ahead(db, line_id, tx.now) {
    fail calls.invalid("{line.name} still has an unused slip. Withdraw or harvest that first.")
  }

  db.lines.put(line_id, Line { ..line, is_retired })
}

fn has_slip_ahead(db: State, line_id: Str, now: Moment) -> Bool {
  ahead = db.slips.all_by(it => it.day).from(farm_settings.today(db, now)).values()
  ahead.any(slip => slip.is_unused() and slip.request.line_id == line_id)
}

fn save_area(edit db: State, id: Str, area: Area) {
  if db.areas.all()
      .to_list()
      .any(((other_id, other)) => other_id != id and is_same_name(other.name, area.name)) {
    fail calls.invalid("There's already an area with that name.")
  }

  db.areas.put(id, area)
}

fn save_line(edit db: State, id: Str, line: Line) {
  if db.lines.all()
      .to_list()
      .any(((other_id, other)) => other_id != id and is_same_name(other.name, line.name)) {
    fail calls.invalid("There's already a line with that name.")
  }

  db.lines.put(id, line)
}

fn is_same_name(a: Str, b: Str) -> Bool { names.key(a) == names.key(b) }
