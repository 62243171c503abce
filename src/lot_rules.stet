// The rules about a lot's deliveries, which `State.rules` applies to every change.
import server/saved_state { Tx }
import ../share/roles
import ./lot_record { Delivery, Lot }
import ./rule_helpers { all_lot_changes, farm_day, own_signature }
import ./state { State }

// Each of the lot's deliveries, after what was in its place before.
fn paired_deliveries(was: Lot, lot: Lot) -> List<(Delivery?, Delivery)> {
  List.filled_by(lot.deliveries.size, id => (was.deliveries.get(id), lot.deliveries[id]))
}

pub fn deliveries_are_kept(before: State, after: State) -> Bool {
  all_lot_changes(before, after, (_, was, lot) => {
    was.deliveries.size <= lot.deliveries.size
      and paired_deliveries(was, lot).all(((earlier, delivery)) => {
        kept = earlier else return true
        delivery == Delivery { ..kept, struck_out: kept.struck_out else delivery.struck_out }
      })
  })
}

pub fn deliveries_are_permitted(before: State, after: State, tx: Tx) -> Bool {
  (role, own) = (roles.with_rank(tx.role), own_signature(before, tx))
  all_lot_changes(before, after, (id, was, lot) => {
    is_free = was.open_recall is none
    is_own = after.slips.get(id)?.request.signature.user_id == tx.user_id
    may_strike = role is :manager or (is_free and role is :yard_lead)
    may_add = may_strike or (is_free and is_own)
    paired_deliveries(was, lot).all(((earlier, delivery)) => {
      (earlier is not none or (may_add and delivery.recorded == own))
        and (delivery.struck_out == earlier?.struck_out
          or (may_strike and delivery.struck_out == own))
    })
  })
}

pub fn deliveries_follow_the_harvest(before: State, after: State, tx: Tx) -> Bool {
  all_lot_changes(before, after, (id, was, lot) => {
    if lot.deliveries.size <= was.deliveries.size { return true }
    slip = after.slips.get(id) else return false
    today = farm_day(before, tx.now) else return false
    lot.deliveries[was.deliveries.size..].all(it => slip.request.day <= it.day <= today)
  })
}

// What was landed never changes, so only a change to the lot can break this.
pub fn deliveries_fit(before: State, after: State) -> Bool {
  all_lot_changes(before, after, (id, _, lot) => {
    after.slips.get(id)?.landed() is some(landed) and lot.delivered() <= landed
  })
}

pub fn deliveries_change_no_slip(before: State, after: State) -> Bool {
  after.slips.all_changes(before.slips, (_, _, _) => false)
    or all_lot_changes(before, after, (_, was, lot) => lot.deliveries == was.deliveries)
}
