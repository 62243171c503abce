// Recording that a line's cages went up, and that they came back.
import time { Date }
import ../../share/days
import ../../share/waiting { DryingDates }
import ../../src/drying_log { DryingLog, LoggedDrying }
import ../../src/dryings
import ../../src/shown_slip { ShownSlip }
import ../../src/whiteboard { LineStatus }
import ./layout { Field }
import ./recall_warning { RecallWarning, ReturnRecallWarning }
import ./recorded_toasts
import ./void_warning { VoidWarning }

// What the drying form asks for.
data Prompt {
  title: Text,
  lift_label: Text,
  return_label: Text,
  hint: Text,
  suggested_lift: Date?,
  needs_return: Bool,
  is_primary: Bool,
}

fn any_drying(today: Date) -> Prompt {
  Prompt {
    title: "Record a drying",
    lift_label: "Cages lifted",
    return_label: "Back in the water",
    hint: "Leave that blank if they're still up.",
    suggested_lift: today,
    needs_return: false,
    is_primary: true,
  }
}

// A line that's up can't be lifted again, so this needs both dates. Its labels differ from those of
// the return's form, which is beside it.
const earlier_drying = Prompt {
  title: "Add an earlier drying",
  lift_label: "Lifted on",
  return_label: "Went back on",
  hint: "The line will stay up.",
  suggested_lift: none,
  needs_return: true,
  is_primary: false,
}

// This is none until the form has every date that it needs.
fn Prompt.dates(self, typed_lift: Date?, typed_return: Date?) -> DryingDates? {
  if @needs_return and typed_return is none { return none }
  DryingDates { lifted: try (typed_lift else @suggested_lift), returned: typed_return }
}

// One view serves both prompts, so that what's typed stays if the line goes up or comes back.
pub view DryingForm(log: DryingLog, unused: List<ShownSlip>, is_up: Bool) {
  // These follow the fields, for the warning.
  var typed_lift: Date? = none
  var typed_return: Date? = none
  live prompt = if is_up { earlier_drying } else { any_drying(log.today) }

  // allow(unchecked-edit): It only suggests today's date.
  <form
    class="card"
    on.submit={
      recorded = await Server.dryings.record(log.line.id, form)
      recorded_toasts.announce("The drying is in the log.", recorded)
      form.reset()
      (@typed_lift, @typed_return) = (none, none)
    }
  >
    <h2>{@prompt.title}</h2>
    <Field
      label={@prompt.lift_label}
      name="lifted"
      type="date"
      value={@prompt.suggested_lift.map(day => "{day}") else ""}
      required
      on.input={@typed_lift = Date.parse(value)}
    />
    <Field
      label={@prompt.return_label}
      name="returned"
      type="date"
      required={@prompt.needs_return}
      on.input={@typed_return = Date.parse(value)}
    />
    <small class="muted">{@prompt.hint}</small>
    if @prompt.dates(@typed_lift, @typed_return) is some(dates) {
      <VoidWarning slips={voided_by(dates, log.line, unused)}/>
      <RecallWarning hazard={:drying(log.line.id, dates)}/>
    }
    <button class.primary={@prompt.is_primary}>"Record drying"</button>
  </form>
}

pub view ReturnForm(log: DryingLog, drying: LoggedDrying, unused: List<ShownSlip>) {
  var typed_return: Date? = none
  live returned = @typed_return else log.today
  live dates = DryingDates { lifted: drying.dates.lifted, returned: @returned }

  // allow(unchecked-edit): It only suggests today's date.
  <form
    class="card"
    on.submit={
      recorded = await Server.dryings.record_return(drying.id, form)
      recorded_toasts.announce("The cages are back.", recorded)
    }
  >
    <h2>"Up since {days.short(drying.dates.lifted)}"</h2>
    <p class="muted">"The waiting period starts when the cages go back."</p>
    <Field
      label="Back in the water"
      name="returned"
      type="date"
      value="{log.today}"
      required
      on.input={@typed_return = Date.parse(value)}
    />
    <VoidWarning slips={voided_by(@dates, log.line, unused)}/>
    <ReturnRecallWarning drying_id={drying.id} returned={@returned}/>
    <button class="primary">"Record return"</button>
  </form>
}

fn voided_by(dates: DryingDates, line: LineStatus, unused: [ShownSlip]) -> List<ShownSlip> {
  unused.filter(
    slip => slip.line_id == line.id and dates.rules_out(slip.day, line.handling.waiting_days)
  )
}
