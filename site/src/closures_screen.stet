// The growing areas' closures, which a manager records and ends.
import time { Date }
import widgets/dialog
import ../../share/closed_days { ClosedDays }
import ../../share/stages
import ../../src/closure_log { ClosureLog, LoggedClosure }
import ../../src/closures
import ../../src/shown_slip { ShownSlip }
import ../../src/slips
import ./entry_recall_list { EntryRecallList }
import ./layout { Field, Shell }
import ./recall_warning { RecallWarning }
import ./recorded_toasts
import ./void_warning { VoidWarning }

view ClosuresScreen() at "/closures" in Shell {
  live log = await Server.closure_log.all()
  live unused = await Server.slips.unused()
  live current = @log.closures.filter(closure => not closure.days.is_over(@log.today))
  live ended = @log.closures.filter(closure => closure.days.is_over(@log.today))

  <title>"Closures"</title>
  <header>
    <hgroup>
      <h1>"Closures"</h1>
      <p>
        "A closure voids every unused slip for its area and its days, and recalls what was landed."
      </p>
    </hgroup>
  </header>
  <div class="with-aside">
    <div class="stack">
      <h2>"Now and ahead"</h2>
      if @current.is_empty() { <p class="empty">"Every area is open."</p> }
      <ClosureList closures={@current} today={@log.today} may_reopen={@log.may_close}/>
      if not @ended.is_empty() {
        <h2>"Ended"</h2>
        <ClosureList closures={@ended} today={@log.today} may_reopen={false}/>
      }
    </div>
    if @log.may_close and not @log.areas.is_empty() { <ClosureForm log={@log} unused={@unused}/> }
  </div>
}

view ClosureList(closures: List<LoggedClosure>, today: Date, may_reopen: Bool) {
  <ul class="list">
    for closure in closures {
      <li>
        <ClosureDetails closure={closure}/>
        if closure.days.covers(today) { <span class="badge danger">"Closed today"</span> }
        if may_reopen {
          <ReopenButton closure={closure} has_begun={closure.days.covers(today)}/>
        }
      </li>
    }
  </ul>
}

view ClosureDetails(closure: LoggedClosure) {
  <div>
    <b>"{closure.area}: {closure.reason}"</b>
    <p>"Closed {closure.days.describe()}"</p>
    <small>"Recorded by {closure.recorded.name}, {closure.recorded.when}"</small>
    if closure.reopened is some(mark) { <small>"Ended by {mark.name}, {mark.when}"</small> }
    if not closure.harvests.is_empty() {
      <div class="row harvested-then">
        <b class="danger">"Already harvested on those days:"</b>
        for harvest in closure.harvests {
          <a href="/slips/{harvest.slip_id}">
            {stages.release_label(harvest.release_number)}
            if harvest.is_stopped { " (stopped)" }
          </a>
        }
      </div>
    }
    <EntryRecallList entry={closure.recalls}/>
  </div>
}

view ReopenButton(closure: LoggedClosure, has_begun: Bool) {
  live verb = if has_begun { "Reopen" } else { "Call off" }

  <button
    class="small"
    aria-label="{@verb} {closure.area}: {closure.reason}"
    on.click={
      detail = "It will no longer cover today or any later day. The slips that it voided stay void, and its recalls go on."
      if await dialog.confirm("End this closure?", detail: detail, accept: "End it") {
        await Server.closures.reopen(closure.id)
      }
    }
  >
    {@verb}
  </button>
}

view ClosureForm(log: ClosureLog, unused: List<ShownSlip>) {
  // These follow the fields, for the warning.
  var area_id = ""
  var first: Date? = none
  var reopens: Date? = none
  live closed = ClosedDays { first: @first else log.today, reopens: @reopens }

  // allow(unchecked-edit): It only suggests today's date.
  <form
    class="card"
    on.submit={
      recorded = await Server.closures.record(form)
      recorded_toasts.announce("The closure is recorded.", recorded)
      form.reset()
      (@area_id, @first, @reopens) = ("", none, none)
    }
  >
    <h2>"Close an area"</h2>
    <label>
      "Growing area"
      <select name="area_id" required on.change={@area_id = value}>
        <option value="">"Choose an area"</option>
        for area in log.areas { <option value={area.id}>{area.name}</option> }
      </select>
    </label>
    <Field label="Reason" name="reason" placeholder="Over 2 inches of rain" required/>
    <Field
      label="First closed day"
      name="first"
      type="date"
      value="{log.today}"
      required
      on.input={@first = Date.parse(value)}
    />
    <Field
      label="Open again on"
      name="reopens"
      type="date"
      on.input={@reopens = Date.parse(value)}
    />
    <small class="muted">"Leave that blank to close it until further notice."</small>
    <VoidWarning
      slips={unused.filter(slip => slip.area_id == @area_id and @closed.covers(slip.day))}
    />
    <RecallWarning hazard={:closure(@area_id, @closed)}/>
    <button class="primary">"Close area"</button>
  </form>
}
