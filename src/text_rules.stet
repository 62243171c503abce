// The rule about names and reasons, which `State.rules` applies to every change.
import ../share/inputs { is_visible }
import ./rule_helpers { added_recall_ending, all_lot_changes }
import ./state { State }

// Earlier builds saved invisible ones, so this only judges those that are new.
pub fn new_text_is_visible(before: State, after: State) -> Bool {
  (after.settings.name == before.settings.name or is_visible(after.settings.name))
    and after.names.all_new_values(before.names, name => name, name => is_visible(name))
    and after.areas.all_new_values(before.areas, area => area.name, name => is_visible(name))
    and after.lines.all_new_values(before.lines, line => line.name, name => is_visible(name))
    and after.closures.all_new_values(before.closures, it => it.reason, why => is_visible(why))
    and after.slips.all_new_values(
      before.slips,
      slip => slip.ending?.outcome,
      outcome => {
        if outcome is some(:declined(why)) { is_visible(why) } else { true }
      },
    )
    and all_lot_changes(before, after, (_, was, lot) => {
      lot.deliveries.size <= was.deliveries.size
        or lot.deliveries[was.deliveries.size..].all(it => is_visible(it.buyer))
    })
    and all_lot_changes(before, after, (_, was, lot) => {
      verdict = added_recall_ending(was, lot)?.verdict
      if verdict is some(:cleared(why)) { is_visible(why) } else { true }
    })
}
