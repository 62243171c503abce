// Changing and comparing the names that people type.
import calls
import unicode
import ../share/inputs { Name, SavedName }

// An edit also has the name that it replaces, which may be invisible. So its type can't refuse that
// of the new one.
pub fn checked(name: SavedName) -> Name {
  Name.of(name) else fail calls.invalid("Enter a name of up to 60 characters.")
}

// Two lines or two areas have the same name if this is the same.
pub fn key(name: Str) -> Text {
  var kept = ""
  for c in name.chars {
    if not inputs.is_ignored(c) { kept.push_char(c) }
  }

  unicode.name_key(kept)
}
