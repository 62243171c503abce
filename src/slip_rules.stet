// The rules about who writes what on a slip, which `State.rules` applies to every change.
import server/saved_state { Tx }
import ../share/roles { Role }
import ./rule_helpers { added_ending, added_landing, added_reconfirmation, own_signature }
import ./slip_record { Slip }
import ./state { State }

pub fn signatures_are_genuine(before: State, after: State, tx: Tx) -> Bool {
  role = roles.with_rank(tx.role)
  after.slips.all_new_values(
    before.slips,
    slip => slip.request.signature.user_id,
    id => id == tx.user_id,
  )
    and after.slips.all_new_values(
      before.slips,
      slip => slip.yard_signature?.user_id,
      id => id is none or (id == tx.user_id and role is :yard_lead),
    )
    and after.slips.all_changes(before.slips, (_, old_row, new_row) => {
      added = added_reconfirmation(old_row, new_row) else return true
      added.signature.user_id == tx.user_id and role is :yard_lead
    })
    and after.slips.all_new_values(
      before.slips,
      slip => slip.release?.signature.user_id,
      id => id is none or (id == tx.user_id and role is :manager),
    )
    and after.slips.all_new_values(
      before.slips,
      slip => slip.ending?.signature.user_id,
      id => id is none or id == tx.user_id,
    )
    and after.slips.all_new_values(
      before.slips,
      slip => slip.landing?.signature.user_id,
      id => id is none or (id == tx.user_id and role is :manager),
    )
}

// What's printed is the name and the time, and not the account.
pub fn signatures_read_true(before: State, after: State, tx: Tx) -> Bool {
  own = own_signature(before, tx)
  after.slips.all_changes(before.slips, (_, old_row, new_row) => {
    slip = new_row else return true
    (old_row is not none or slip.request.signature == own)
      and (slip.yard_signature == old_row?.yard_signature or slip.yard_signature == own)
      and (added_reconfirmation(old_row, new_row)?.signature else own) == own
      and (slip.release == old_row?.release or slip.release?.signature == own)
      and (added_ending(old_row, new_row)?.signature else own) == own
      and (added_landing(old_row, new_row)?.signature else own) == own
  })
}

// Closures find a slip by its area, so one with the wrong area would escape them.
pub fn requests_name_their_line(before: State, after: State) -> Bool {
  after.slips.all_changes(before.slips, (_, old_row, new_row) => {
    if old_row is not none { return true }
    request = new_row?.request else return true
    line = after.lines.get(request.line_id) else return false
    not line.is_retired
      and request.line_name == line.name
      and request.area_id == line.area_id
      and request.area_name == after.areas.get(line.area_id)?.name
  })
}

pub fn signatures_come_in_order(before: State, after: State) -> Bool {
  after.slips.all_changes(before.slips, (_, old_row, new_row) => {
    is_newly_released = is_released(new_row) and not is_released(old_row)
    comes_later = is_newly_released or added_reconfirmation(old_row, new_row) is not none
    not comes_later or (old_row is some(was) and was.yard_signature is not none)
  })
}

fn is_released(row: Slip?) -> Bool { row is some(slip) and slip.release is not none }

pub fn signers_are_different(before: State, after: State) -> Bool {
  after.slips.all_changes(before.slips, (_, old_row, new_row) => {
    slip = new_row else return true
    requester = slip.request.signature.user_id
    (lead, manager) = (slip.yard_signature?.user_id, slip.release?.signature.user_id)
    again = added_reconfirmation(old_row, new_row)?.signature.user_id
    (slip.yard_signature == old_row?.yard_signature or lead != requester)
      and (again is none or (again != requester and again != manager))
      and (slip.release == old_row?.release
        or (manager != requester and not has_signed_for_dates(manager, slip)))
  })
}

fn has_signed_for_dates(user_id: Text?, slip: Slip) -> Bool {
  slip.yard_signature?.user_id == user_id
    or slip.reconfirmations.any(it => it.signature.user_id == user_id)
}

pub fn writing_is_kept(before: State, after: State) -> Bool {
  after.slips.all_changes(before.slips, (_, old_row, new_row) => {
    was = old_row else return true
    new_row is some(slip) and only_adds_to(was, slip)
  })
}

fn only_adds_to(was: Slip, slip: Slip) -> Bool {
  keeps_confirmation = slip.yard_signature == was.yard_signature and slip.handling == was.handling
  (earlier, now) = (was.reconfirmations, slip.reconfirmations)
  slip.request == was.request
    and (now == earlier or (now.size == earlier.size + 1 and now[..earlier.size] == earlier))
    and (was.yard_signature is none or keeps_confirmation)
    and (was.release is none or slip.release == was.release)
    and (was.landing is none or slip.landing == was.landing)
}

pub fn endings_are_final(before: State, after: State) -> Bool {
  after.slips.all_changes(before.slips, (_, old_row, new_row) => {
    was = old_row else return true
    was.ending is none or new_row == Slip { ..was, landing: new_row?.landing }
  })
}

// The slip had already ended, so `endings_are_final` keeps the rest of it as it was.
pub fn landings_are_on_stopped_releases(before: State, after: State) -> Bool {
  after.slips.all_changes(before.slips, (_, old_row, new_row) => {
    landing = added_landing(old_row, new_row) else return true
    was = old_row else return false
    was.release is not none
      and was.ending?.outcome is some(:voided(_, _) | :withdrawn)
      and landing.count <= was.request.count
  })
}

pub fn harvests_are_released(before: State, after: State) -> Bool {
  after.slips.all_changes(before.slips, (_, old_row, new_row) => {
    some(:harvested(landed)) = new_row?.ending?.outcome else return true
    old_row is some(was) and was.release is not none and landed <= was.request.count
  })
}

// Anyone's drying can void a slip, so date_rules.stet says when that's allowed.
pub fn slip_endings_are_permitted(before: State, after: State, tx: Tx) -> Bool {
  role = roles.with_rank(tx.role)
  after.slips.all_changes(before.slips, (_, old_row, new_row) => {
    ending = added_ending(old_row, new_row) else return true
    was = old_row else return false
    is_own = was.request.signature.user_id == tx.user_id
    match ending.outcome {
      :harvested(_) => is_own or role is :yard_lead | :manager
      :withdrawn => is_own or role is :manager
      :declined(_) => not is_own and is_turn_of(tx.user_id, role, was)
      :voided(_, _) => true
    }
  })
}

fn is_turn_of(user_id: Str, role: Role, slip: Slip) -> Bool {
  if slip.yard_signature is none { return role is :yard_lead }
  slip.release is none and role is :manager and not has_signed_for_dates(Text(user_id), slip)
}

// A new release takes the next number, and the count goes up by one for each. So one change can't
// give two slips the same number.
pub fn releases_are_numbered(before: State, after: State) -> Bool {
  added = after.slips.total_change(before.slips, numbers_used)
  added == i128(after.release_count) - i128(before.release_count)
    and after.slips.all_new_values(
      before.slips,
      slip => slip.release?.number,
      number => number is none or (added == 1 and number == after.release_count),
    )
}

pub fn numbers_used(slip: Slip) -> Int {
  if slip.release is none { 0 } else { 1 }
}
