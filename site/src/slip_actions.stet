// The buttons beside a slip. The server says which of them the reader gets.
import calls
import icons { Icon }
import widgets/dialog
import ../../share/days
import ../../share/waiting { Handling }
import ../../src/access { SlipAction }
import ../../src/shown_slip { ShownSlip }
import ../../src/slips
import ./layout { Field }

pub view SlipActions(slip: ShownSlip, actions: List<SlipAction>) {
  live decision = calls.deciding_on(slip)

  <aside class="stack screen-only">
    <div class="card stack">
      if actions.has(:confirm) {
        <h2>"Are the dates right?"</h2>
        <p>{slip.handling.describe()}</p>
        <p class="muted">"If a drying is missing, add it to the line's log before you sign."</p>
        <button class="primary" on.click={await Server.slips.confirm(@decision.seen)}>
          <Icon name={icons.pen_line}/>"Sign for the dates"
        </button>
      } else if actions.has(:reconfirm) and slip.newer_handling is some(newer) {
        <h2>"Are the new dates right?"</h2>
        <p class="new-dates">{with_lift(newer)}</p>
        <p class="muted">"If they're wrong, put the line's log right before you sign."</p>
        <button class="primary" on.click={await Server.slips.reconfirm(@decision.seen)}>
          <Icon name={icons.pen_line}/>"Sign for the new dates"
        </button>
      } else if actions.has(:release) {
        <h2>"Is {slip.area} open?"</h2>
        <p>
          "No closure is recorded for {days.short(slip.day)}. Check the latest notices before you sign."
        </p>
        <button class="primary" on.click={await Server.slips.release(@decision.seen)}>
          <Icon name={icons.pen_line}/>"Sign and release"
        </button>
      } else if actions.has(:log_harvest) {
        <h2>"Back at the dock?"</h2>
        <form on.submit={await Server.slips.log_harvest(@decision.seen, form)}>
          <Field
            label="Oysters landed"
            name="landed"
            inputmode="numeric"
            value="{slip.count}"
            required
          />
          <button><Icon name={icons.check}/>"Log the harvest"</button>
        </form>
      } else {
        <h2>"What's next"</h2>
        <p>{what_is_next(slip)}</p>
        if slip.stage is :voided | :declined | :expired {
          <a class="button" href="/request?line={slip.line_id}&count={slip.count}">
            "Request it again"
          </a>
        }
      }
    </div>
    if actions.has(:record_landing) {
      <details>
        <summary>"Record a landing"</summary>
        <form on.submit={await Server.slips.record_landing(@decision.seen, form)}>
          <Field label="Oysters landed" name="landed" inputmode="numeric" required/>
          <small class="muted">"This can only be recorded once, and can't be changed."</small>
          <button>"Record the landing"</button>
        </form>
      </details>
    }
    if actions.has(:decline) {
      <details>
        <summary>"Decline this request"</summary>
        <form on.submit={await Server.slips.decline(@decision.seen, form)}>
          <Field label="Reason to stamp on it" name="reason" required/>
          <button class="danger">"Decline"</button>
        </form>
      </details>
    }
    <div class="row">
      <a href="/lines/{slip.line_id}">"This line's drying log"</a>
      if actions.has(:withdraw) {
        <button
          class="ghost small end"
          on.click={
            if await dialog.confirm(
              "Withdraw slip {slip.id}?",
              detail: "It can't be signed or used afterward.",
              accept: "Withdraw it",
              is_destructive: true,
            ) {
              await Server.slips.withdraw(@decision.seen)
            }
          }
        >
          "Withdraw"
        </button>
      }
    </div>
  </aside>
}

// The slip's own boxes still have the dates that were signed, so this has to give all the new ones.
fn with_lift(handling: Handling) -> Text {
  drying = handling.last_drying else return handling.describe()
  "The line was lifted on {days.short(drying.lifted)}. {handling.describe()}"
}

fn what_is_next(slip: ShownSlip) -> Text {
  if slip.awaits_yard_lead {
    return "A yard lead who didn't request or release it has to sign for the new dates."
  }

  if slip.is_held {
    return "Someone has to record that the cages are back in the water."
  }

  requester = slip.requested.name
  match slip.stage {
    :with_yard => "A yard lead other than {requester} has to sign for the dates."
    :with_manager => "A manager whose name isn't on it yet has to sign that the area is open."
    :released => "Print it for the boat. The harvest can be logged from {days.short(slip.day)}."
    :unlogged => "{requester} hasn't logged this harvest yet."
    :harvested => "This harvest is done, and its slip won't change. Its deliveries go below."
    else => "This slip can't be used. The harvest needs a new one."
  }
}
