// What the server saves. Rows are held in memory, and each change is synced to a log on disk before
// the reply is sent.
import server/members
import server/saved_state
import server/store
import ../share/inputs { Name, WaitingDays }
import ../share/roles { Role }

pub data Settings {
  name: Name = "Oyster farm",
  waiting_days: WaitingDays = 14,
  time_zone: Text = "America/New_York",
}

// A stretch of water that's opened and closed as a whole.
pub data Area { name: Name }

// A string of floating cages, which are dried and harvested together.
pub data Line { name: Name, area_id: Text, is_retired: Bool = false }

pub type State {
  pub settings: Settings = Settings {},
  pub names: store.Table<Text, Name> = store.Table(),  // by account id
  pub areas: store.Table<Text, Area> = store.Table(),
  pub lines: store.Table<Text, Line> = store.Table(),
}

pub State is store.Tables

pub const database = saved_state.Database<State>.new()

// People sign in with an email address that they've shown is theirs. Their session is in a cookie.
pub const store_options: saved_state.Options = saved_state.Options {
  members: members.Options {
    token_transport: :cookie,
    names: :confirmed_emails,
    top_role: Role.manager.rank,  // This lets one manager remove another who has left.
  },
}

pub State is saved_state.Stored {
  keeps_members = true
  keeps_jobs = true
  staff_role = Role.manager.rank

  // This runs after every change, whichever mutation made it. If a rule is broken, nothing is
  // saved. Each `proved require` has the prover show that no mutation ever breaks that rule.
  fn rules(before: State, after: State, edit tx: saved_state.Tx) {
    State { settings, names, areas, lines } = after

    keeps_setup = settings == before.settings
      and names.all_changes(before.names, (_, _, _) => false)
      and areas.all_changes(before.areas, (_, _, _) => false)
      and lines.all_changes(before.lines, (_, _, _) => false)
    kept_setup =
      tx.keeps_rule("only a manager sets up the farm", keeps_setup or tx.role >= Role.manager.rank)
    proved require kept_setup
  }
}
