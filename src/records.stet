// The rows that describe the farm, and what has happened on the water.
import server/store
import ../share/closed_days { ClosedDays }
import ../share/inputs { SavedName, SavedReason, WaitingDays }
import ../share/waiting { DryingDates }

pub data Settings {
  name: SavedName = "Oyster farm",
  waiting_days: WaitingDays = 14,
  time_zone: Text = "America/New_York",
}

// A stretch of water that's opened and closed as a whole.
pub data Area { name: SavedName }

// A string of floating cages, which are dried and harvested together.
pub data Line { name: SavedName, area_id: Text, is_retired: Bool = false }

// Who did something, and when. It keeps the name that they had then.
pub data Signature { user_id: Text, name: Text, at: Moment }

pub data Drying {
  line_id: Text,
  dates: DryingDates,
  recorded: Signature,
  return_recorded: Signature? = none,  // if that was done separately
  struck_out: Signature? = none,
}

pub data DryingIndexes { line: store.Index<Text> }

pub DryingIndexes is store.Indexes<Text, Drying> {
  fn add_keys(edit self, _id: Text, drying: Drying) { @line.add(drying.line_id) }
}

pub data Closure {
  area_id: Text,
  days: ClosedDays,
  reason: SavedReason,
  recorded: Signature,
  reopened: Signature? = none,  // if a manager ended it
}

pub fn Closure.describe(self, area_name: Str) -> Text {
  "{area_name} is closed {@days.describe()}: {@reason}"
}

pub data ClosureIndexes { area: store.Index<Text> }

pub ClosureIndexes is store.Indexes<Text, Closure> {
  fn add_keys(edit self, _id: Text, closure: Closure) { @area.add(closure.area_id) }
}
