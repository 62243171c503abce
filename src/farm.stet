// How the farm is set up.
import calls
import unicode
import extra/text_order
import server/backend { Tx, User }
import ../share/inputs { Name }
import ./access
import ./state { Area, State }

pub data AreaSetup { key id: Text, name: Name }

export query areas(user: User, db: State) -> List<AreaSetup> {
  access.permit(user, :set_up_farm)
  var found = db.areas.all().map(row => AreaSetup { id: row.key(), name: row.value().name })
  text_order.sort_by(edit found, area => area.name)
  found
}

export mutation add_area(user: User, edit db: State, edit tx: Tx, name: Name) -> Text {
  access.permit(user, :set_up_farm)
  if db.areas.all().values().any(area => is_same_name(area.name, name)) {
    fail calls.invalid("There's already an area with that name.", field: "name")
  }

  id = tx.new_id()
  db.areas.insert(id, Area { name })
  id
}

fn is_same_name(a: Str, b: Str) -> Bool { unicode.name_key(a) == unicode.name_key(b) }
