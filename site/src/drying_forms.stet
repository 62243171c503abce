// Recording that a line's cages went up, and that they came back.
import time { Date }
import ../../share/days
import ../../share/waiting { DryingDates }
import ../../src/drying_log { DryingLog, LoggedDrying }
import ../../src/dryings
import ../../src/shown_slip { ShownSlip }
import ../../src/whiteboard { LineStatus }
import ./layout { Field }
import ./recall_warning { RecallWarning, ReturnRecallWarning }
import ./recorded_toasts
import ./void_warning { VoidWarning }

// A line that's up can't be lifted again, so then this needs both dates. Its labels differ from
// those of the return's form, which is beside it.
pub view DryingForm(log: DryingLog, unused: List<ShownSlip>, is_up: Bool) {
  // These follow the fields, for the warning.
  var typed_lift: Date? = none
  var typed_return: Date? = none
  live dates = DryingDates { lifted: @typed_lift else log.today, returned: @typed_return }

  // allow(unchecked-edit): It only suggests today's date.
  <form
    class="card"
    on.submit={
      recorded = await Server.dryings.record(log.line.id, form)
      recorded_toasts.announce("The drying is in the log.", recorded)
      form.reset()
      (@typed_lift, @typed_return) = (none, none)
    }
  >
    <h2>
      {if is_up { "Add an earlier drying" } else { "Record a drying" }}
    </h2>
    <Field
      label={if is_up { "Lifted on" } else { "Cages lifted" }}
      name="lifted"
      type="date"
      value={if is_up { "" } else { "{log.today}" }}
      required
      on.input={@typed_lift = Date.parse(value)}
    />
    <Field
      label={if is_up { "Went back on" } else { "Back in the water" }}
      name="returned"
      type="date"
      required={is_up}
      on.input={@typed_return = Date.parse(value)}
    />
    <small class="muted">
      if is_up { "The line will stay up." } else { "Leave that blank if they're still up." }
    </small>
    if not is_up or (@typed_lift is not none and @typed_return is not none) {
      <VoidWarning slips={voided_by(@dates, log.line, unused)}/>
      <RecallWarning hazard={:drying(log.line.id, @dates)}/>
    }
    <button class.primary={not is_up}>"Record drying"</button>
  </form>
}

pub view ReturnForm(log: DryingLog, drying: LoggedDrying, unused: List<ShownSlip>) {
  var typed_return: Date? = none
  live returned = @typed_return else log.today
  live dates = DryingDates { lifted: drying.dates.lifted, returned: @returned }

  // allow(unchecked-edit): It only suggests today's date.
  <form
    class="card"
    on.submit={
      recorded = await Server.dryings.record_return(drying.id, form)
      recorded_toasts.announce("The cages are back.", recorded)
    }
  >
    <h2>"Up since {days.short(drying.dates.lifted)}"</h2>
    <p class="muted">"The waiting period starts when the cages go back."</p>
    <Field
      label="Back in the water"
      name="returned"
      type="date"
      value="{log.today}"
      required
      on.input={@typed_return = Date.parse(value)}
    />
    <VoidWarning slips={voided_by(@dates, log.line, unused)}/>
    <ReturnRecallWarning drying_id={drying.id} returned={@returned}/>
    <button class="primary">"Record return"</button>
  </form>
}

fn voided_by(dates: DryingDates, line: LineStatus, unused: [ShownSlip]) -> List<ShownSlip> {
  unused.filter(
    slip => slip.line_id == line.id and dates.rules_out(slip.day, line.handling.waiting_days)
  )
}
