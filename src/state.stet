// What the server saves. Rows are held in memory, and each change is synced to a log on disk before
// the reply is sent.
import server/members
import server/saved_state
import server/store
import ../share/inputs { Count, SavedName }
import ../share/roles { Role }
import ./date_rules
import ./farm_rules
import ./lot_record { Lot, LotIndexes }
import ./lot_rules
import ./recall_rules
import ./records { Area, Closure, ClosureIndexes, Drying, DryingIndexes, Line, Settings }
import ./safety
import ./slip_record { Slip, SlipIndexes }
import ./slip_rules
import ./text_rules
import ./true_lots

pub type State {
  pub settings: Settings = Settings {},
  pub names: store.Table<Text, SavedName> = store.Table(),  // by account id
  pub areas: store.Table<Text, Area> = store.Table(),
  pub lines: store.Table<Text, Line> = store.Table(),
  pub dryings: store.Table<Text, Drying, store.InMemory, DryingIndexes> = store.Table(),
  pub closures: store.Table<Text, Closure, store.InMemory, ClosureIndexes> = store.Table(),
  pub slips: store.Table<Int, Slip, store.InMemory, SlipIndexes> = store.Table(),
  pub release_count: Int = 0,
  pub lots: store.Table<Int, Lot, store.InMemory, LotIndexes> = store.Table(),  // by slip id
}

pub State is store.Tables

pub fn State.unused_slip_ids(self) -> List<Int> {
  @slips.all_with_key(it => it.is_unused, true).keys()
}

// A lot has no row until something happens to it.
pub fn State.lot(self, slip_id: Int) -> Lot { @lots.get(slip_id) else Lot {} }

// The slip that a lot came from, and how many were landed on it.
pub fn State.source_of_lot(self, slip_id: Int) -> (Slip, Count) {
  slip = @slips.get(slip_id) else panic("only a saved slip has a lot")
  landed = slip.landed() else panic("only a slip that something was landed on has a lot")
  (slip, landed)
}

pub const database = saved_state.Database<State>.new()

// People sign in with an email address that they've shown is theirs. Their session is in a cookie.
pub const store_options: saved_state.Options = saved_state.Options {
  members: members.Options {
    token_transport: :cookie,
    names: :confirmed_emails,
    top_role: Role.manager.rank,  // This lets one manager remove another who has left.
  },
}

pub State is saved_state.Stored {
  keeps_members = true
  keeps_jobs = true
  staff_role = Role.manager.rank

  // This runs after every change, whichever mutation made it. If a rule is broken, nothing is
  // saved. Each `proved require` has the prover show that no mutation ever breaks that rule.
  //
  // Each rule is named after its function. If a change breaks several, the first is reported.
  fn rules(before: State, after: State, edit tx: saved_state.Tx) {
    // A new table won't compile until it's listed here, as a reminder to give it a rule.
    State {
      settings: _,
      names: _,
      areas: _,
      lines: _,
      dryings: _,
      closures: _,
      slips: _,
      release_count: _,
      lots: _,
    } = after

    // ## Setting up the farm

    only_managers_set_up = tx.keeps_rule(
      "only a manager sets up the farm",
      farm_rules.only_managers_set_up(before, after, tx),
    )
    proved require only_managers_set_up

    lines_stay_put = tx.keeps_rule(
      "a line is never removed, or moved to another area",
      farm_rules.lines_stay_put(before, after),
    )
    proved require lines_stay_put

    // ## Dryings

    returns_follow_lifts = tx.keeps_rule(
      "cages don't go back before they're lifted",
      farm_rules.returns_follow_lifts(before, after),
    )
    proved require returns_follow_lifts

    dryings_are_kept = tx.keeps_rule(
      "a drying is never erased or rewritten",
      farm_rules.dryings_are_kept(before, after),
    )
    proved require dryings_are_kept

    skippers_strike_nothing = tx.keeps_rule(
      "a skipper can't strike out a drying",
      farm_rules.skippers_strike_nothing(before, after, tx),
    )
    proved require skippers_strike_nothing

    // ## Closures

    managers_keep_closures = tx.keeps_rule(
      "only a manager closes or reopens an area, and no closure is erased",
      farm_rules.managers_keep_closures(before, after, tx),
    )
    proved require managers_keep_closures

    closures_keep_their_past = tx.keeps_rule(
      "a closure is never rewritten, and keeps the days that have passed",
      farm_rules.closures_keep_their_past(before, after, tx),
    )
    proved require closures_keep_their_past

    // ## Who signs a slip

    signatures_are_genuine = tx.keeps_rule(
      "everyone signs in their own name and role",
      slip_rules.signatures_are_genuine(before, after, tx),
    )
    proved require signatures_are_genuine

    signatures_come_in_order = tx.keeps_rule(
      "the yard lead signs before the manager",
      slip_rules.signatures_come_in_order(before, after),
    )
    proved require signatures_come_in_order

    signers_are_different = tx.keeps_rule(
      "nobody approves their own request, or signs as both yard lead and manager",
      slip_rules.signers_are_different(before, after),
    )
    proved require signers_are_different

    // ## What's written on a slip

    writing_is_kept = tx.keeps_rule(
      "nothing on a slip is erased or rewritten",
      slip_rules.writing_is_kept(before, after),
    )
    proved require writing_is_kept

    signatures_read_true = tx.keeps_rule(
      "a signature has its signer's name, and the time that it was made",
      slip_rules.signatures_read_true(before, after, tx),
    )
    proved require signatures_read_true

    requests_name_their_line = tx.keeps_rule(
      "a request names a line that's in use, and that line's area",
      slip_rules.requests_name_their_line(before, after),
    )
    proved require requests_name_their_line

    releases_are_numbered = tx.keeps_rule(
      "releases are numbered in order",
      slip_rules.releases_are_numbered(before, after),
    )
    proved require releases_are_numbered

    // ## How a slip ends

    endings_are_final = tx.keeps_rule(
      "a finished slip stays as it is, but for a landing",
      slip_rules.endings_are_final(before, after),
    )
    proved require endings_are_final

    landings_are_on_stopped_releases = tx.keeps_rule(
      "a landing needs a stopped release for that many",
      slip_rules.landings_are_on_stopped_releases(before, after),
    )
    proved require landings_are_on_stopped_releases

    harvests_are_released = tx.keeps_rule(
      "a harvest needs a release for that many",
      slip_rules.harvests_are_released(before, after),
    )
    proved require harvests_are_released

    slip_endings_are_permitted = tx.keeps_rule(
      "only the right person declines, withdraws or logs a harvest",
      slip_rules.slip_endings_are_permitted(before, after, tx),
    )
    proved require slip_endings_are_permitted

    // ## A slip's day, and its handling dates

    slips_advance_on_clear_days = tx.keeps_rule(
      "a slip only goes ahead on a clear day",
      date_rules.slips_advance_on_clear_days(before, after),
    )
    proved require slips_advance_on_clear_days

    slips_get_latest_dates = tx.keeps_rule(
      "a slip is requested and confirmed with its line's latest dates",
      date_rules.slips_get_latest_dates(before, after),
    )
    proved require slips_get_latest_dates

    reconfirmations_are_for_new_dates = tx.keeps_rule(
      "a slip is only signed again for a new last drying",
      date_rules.reconfirmations_are_for_new_dates(before, after),
    )
    proved require reconfirmations_are_for_new_dates

    harvests_get_latest_dates = tx.keeps_rule(
      "a harvest is logged with its line's latest dates",
      date_rules.harvests_get_latest_dates(before, after),
    )
    proved require harvests_get_latest_dates

    last_drying_is_signed_for = tx.keeps_rule(
      "no slip is released or harvested until a yard lead has signed for its last drying",
      date_rules.last_drying_is_signed_for(before, after),
    )
    proved require last_drying_is_signed_for

    changed_dates_are_not_declined = tx.keeps_rule(
      "nobody declines a slip that waits to be signed again",
      date_rules.changed_dates_are_not_declined(before, after),
    )
    proved require changed_dates_are_not_declined

    signatures_come_in_time = tx.keeps_rule(
      "nobody signs a slip once its day has passed",
      date_rules.signatures_come_in_time(before, after, tx),
    )
    proved require signatures_come_in_time

    harvests_wait_for_their_day = tx.keeps_rule(
      "no harvest or landing is recorded before its day",
      date_rules.harvests_wait_for_their_day(before, after, tx),
    )
    proved require harvests_wait_for_their_day

    // ## Voiding

    voids_have_cause = tx.keeps_rule(
      "only a slip that's ruled out is voided",
      date_rules.voids_have_cause(before, after),
    )
    proved require voids_have_cause

    // This rests on no slip having been ruled out before, which every change keeps true.
    stamps_are_true = date_rules.stamps_are_true(before, after)
    tx.guard_rule("a void is stamped with what caused it", stamps_are_true)
    if not tx.skips_proof {
      proved require if safety.is_safe(before) { safety.is_safe(after) }
      proved require if safety.is_safe(before) { stamps_are_true }
    }

    // ## Deliveries

    deliveries_are_kept = tx.keeps_rule(
      "a delivery is never erased or rewritten",
      lot_rules.deliveries_are_kept(before, after),
    )
    proved require deliveries_are_kept

    deliveries_are_permitted = tx.keeps_rule(
      "only the right person records or strikes out a delivery, in their own name",
      lot_rules.deliveries_are_permitted(before, after, tx),
    )
    proved require deliveries_are_permitted

    deliveries_follow_the_harvest = tx.keeps_rule(
      "a delivery is for a day from the harvest to today",
      lot_rules.deliveries_follow_the_harvest(before, after, tx),
    )
    proved require deliveries_follow_the_harvest

    deliveries_change_no_slip = tx.keeps_rule(
      "a delivery changes no slip",
      lot_rules.deliveries_change_no_slip(before, after),
    )
    proved require deliveries_change_no_slip

    // This rests on the deliveries having fitted before.
    deliveries_fit = lot_rules.deliveries_fit(before, after)
    tx.guard_rule("a lot's deliveries never add up to more than was landed", deliveries_fit)
    if not tx.skips_proof {
      proved require if true_lots.none_is_overdelivered(before) {
        true_lots.none_is_overdelivered(after) and deliveries_fit
      }
    }

    // ## What a recall keeps

    recalls_are_kept = tx.keeps_rule(
      "a recall is never erased or rewritten",
      recall_rules.recalls_are_kept(before, after),
    )
    proved require recalls_are_kept

    closed_lots_are_final = tx.keeps_rule(
      "a lot whose recall is closed never changes",
      recall_rules.closed_lots_are_final(before, after),
    )
    proved require closed_lots_are_final

    recalls_change_no_slip =
      tx.keeps_rule("a recall changes no slip", recall_rules.recalls_change_no_slip(before, after))
    proved require recalls_change_no_slip

    // ## What opens a recall

    recalls_have_cause = tx.keeps_rule(
      "a lot is only recalled for a cause that it has, and only a return undoes a clearing",
      recall_rules.recalls_have_cause(before, after),
    )
    proved require recalls_have_cause

    returns_are_not_hidden = tx.keeps_rule(
      "a clearing never hides a return that rules out the harvest",
      recall_rules.returns_are_not_hidden(before, after),
    )
    proved require returns_are_not_hidden

    // This rests on every earlier cause having had its recall.
    causes_are_recalled = recall_rules.causes_are_recalled(before, after)
    tx.guard_rule("a lot that gets a cause is recalled", causes_are_recalled)
    if not tx.skips_proof {
      proved require if true_lots.every_cause_is_dealt_with(before) {
        true_lots.every_cause_is_dealt_with(after) and causes_are_recalled
      }
    }

    // ## Answering and ending a recall

    answers_are_sound = tx.keeps_rule(
      "a yard lead or a manager answers for a delivery, for no more than its count",
      recall_rules.answers_are_sound(before, after, tx),
    )
    proved require answers_are_sound

    recall_endings_are_permitted = tx.keeps_rule(
      "only a manager ends a recall, and never on their own request",
      recall_rules.recall_endings_are_permitted(before, after, tx),
    )
    proved require recall_endings_are_permitted

    closing_needs_every_answer = tx.keeps_rule(
      "a recall is only closed with every oyster answered for",
      recall_rules.closing_needs_every_answer(before, after),
    )
    proved require closing_needs_every_answer

    // ## Names and reasons

    new_text_is_visible = tx.keeps_rule(
      "no new name or reason is invisible",
      text_rules.new_text_is_visible(before, after),
    )
    proved require new_text_is_visible
  }

  // This also runs on all of the saved rows when a new release starts. It's proved that rows which
  // pass are safe, as the proofs in `rules` take them to be.
  fn invariants(before: State, after: State, edit checks: saved_state.Checks) {
    checks.guard_rule(
      "every unused slip that's ruled out is voided",
      date_rules.none_is_left_ruled_out(before, after),
    )
  }
}
