// Voiding can't be undone, so a form that would void slips lists them before it's sent.
import ../../share/days
import ../../share/stages
import ../../src/shown_slip { ShownSlip }

pub view VoidWarning(slips: List<ShownSlip>) {
  if not slips.is_empty() {
    <div class="void-warning" role="status">
      <b>"This will void {slips.size.with_noun("slip", "slips")}"</b>
      <ul>
        for slip in slips {
          <li>
            <a href="/slips/{slip.id}">{title(slip)}</a>": {slip.line}, {days.short(slip.day)}"
          </li>
        }
      </ul>
      if slips.any(slip => slip.release_number is not none) {
        <small>"If a release has already been harvested, log that first."</small>
      }
    </div>
  }
}

fn title(slip: ShownSlip) -> Text {
  number = slip.release_number else return "Slip {slip.id}"
  "Release {stages.release_label(number)}"
}
