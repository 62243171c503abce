// Changing and comparing the names that people type.
import calls
import json
import unicode
import ../share/inputs { Name, SavedName }

// An edit also has the name that it replaces, which may be invisible. So its type can't refuse that
// of the new one. This reads the new one as a call's `Name` is read, to get that type's own
// refusal.
pub fn checked(name: SavedName) -> Name {
  json.decode<Name>(json.encode(name)) catch error { fail calls.invalid("{error.reason}") }
}

// Two lines or two areas have the same name if this is the same.
pub fn key(name: Str) -> Text {
  var kept = ""
  for c in name.chars {
    if not inputs.is_ignored(c) { kept.push_char(c) }
  }

  unicode.name_key(kept)
}
