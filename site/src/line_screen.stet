// One line: its weeks ahead, and its drying log.
import calls
import widgets/dialog
import ../../share/days
import ../../share/waiting { DryingDates }
import ../../src/drying_log { LoggedDrying }
import ../../src/dryings
import ../../src/slips
import ./day_strip { DayStrip, Legend, LineBadge }
import ./drying_forms { DryingForm, ReturnForm }
import ./entry_recall_list { EntryRecallList }
import ./layout { Shell }

view LineScreen(id: Text) at "/lines/{id}" in Shell {
  live log = await Server.drying_log.of_line(id)
  live unused = await Server.slips.unused()
  live line = @log.line
  live still_up =
    @log.dryings.first_where(it => it.dates.returned is none and it.struck_out is none)

  <title>{@line.name}</title>
  <header>
    <hgroup>
      <h1>{@line.name}</h1>
      <p>"{@line.area} " <LineBadge line={@line} today={@log.today}/></p>
    </hgroup>
    if @line.first_clear_day is not none {
      <a class="button" href="/request?line={id}">"Request a harvest"</a>
    }
  </header>
  if not @line.is_retired {
    <div class="stack"><DayStrip line={@line}/><Legend/></div>
  }
  <div class="with-aside aside-first">
    <div class="stack">
      <h2>"Drying log"</h2>
      if @log.dryings.is_empty() {
        <p class="empty">"No drying has been recorded for this line."</p>
      }
      <ul class="list">
        for drying in @log.dryings {
          <DryingRow drying={drying} may_strike_out={@log.may_strike_out}/>
        }
      </ul>
    </div>
    <div class="stack">
      if @still_up is some(drying) {
        <ReturnForm key={drying.id} log={@log} drying={drying} unused={@unused}/>
      }
      <DryingForm log={@log} unused={@unused} is_up={@still_up is not none}/>
    </div>
  </div>
}

view DryingRow(drying: LoggedDrying, may_strike_out: Bool) {
  live decision = calls.deciding_on(drying.dates)
  live summary = describe(drying.dates)

  <li>
    <div>
      if drying.struck_out is none { <span>{@summary}</span> } else { <del>{@summary}</del> }
      <small>"Recorded by {drying.recorded.name}, {drying.recorded.when}"</small>
      if drying.return_recorded is some(mark) {
        <small>"Return recorded by {mark.name}, {mark.when}"</small>
      }
      if drying.struck_out is some(mark) { <small>"Struck out by {mark.name}, {mark.when}"</small> }
      <EntryRecallList entry={drying.recalls}/>
    </div>
    if may_strike_out and drying.struck_out is none {
      <button
        class="ghost small"
        aria-label="Strike out {days.short(drying.dates.lifted)}"
        on.click={
          if await dialog.confirm(
            "Strike out this drying?",
            detail: "Only do this if the entry is wrong. It will stop holding up the line. The slips that it voided will stay void, and its recalls will go on.",
            accept: "Strike it out",
            is_destructive: true,
          ) {
            await Server.dryings.strike_out(drying.id, @decision.seen)
          }
        }
      >
        "Strike out"
      </button>
    }
  </li>
}

fn describe(dates: DryingDates) -> Text {
  returned = dates.returned else return "Lifted {days.long(dates.lifted)}, and still up"
  "Lifted {days.short(dates.lifted)}, back {days.long(returned)}"
}
