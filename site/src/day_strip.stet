// A line's next three weeks, as a row of colored days.
import time { Date }
import ../../share/days
import ../../src/whiteboard { DayState, LineDay, LineStatus }

table meaning(state: DayState) -> Str {
  :clear   => "Clear to harvest"
  :waiting => "Waiting period"
  :up      => "Cages up"
  :closed  => "Area closed"
}

fn describe(day: LineDay) -> Text {
  booked = if day.oysters == 0 { "" } else { ", {day.oysters.with_commas()} on slips" }
  "{days.short(day.day)}: {meaning(day.state)}{booked}"
}

pub view DayStrip(line: LineStatus) {
  <div class="strip">
    for day in line.days {
      <span
        class="day {day.state.name}"
        class.booked={day.oysters > 0}
        role="img"
        aria-label={describe(day)}
        data-tip={describe(day)}
      >
        <DayFace day={day.day}/>
      </span>
    }
  </div>
}

pub view DayPicker(line: LineStatus, chosen: Date?, on.pick: Date) {
  <div class="strip" role="group" aria-label="Choose a day">
    for day in line.days {
      <button
        type="button"
        class="day {day.state.name}"
        class.booked={day.oysters > 0}
        aria-label={describe(day)}
        aria-pressed={chosen == day.day}
        disabled={day.state is not :clear}
        on.click={on.pick(day.day)}
      >
        <DayFace day={day.day}/>
      </button>
    }
  </div>
}

view DayFace(day: Date) {
  <small>{days.weekday(day).first_bytes(2)}</small>"{day.day}"
}

pub view Legend() {
  <ul class="legend">
    for state in DayState.all {
      <li><span class="day {state.name}"></span>{meaning(state)}</li>
    }
    <li><span class="day clear booked"></span>"Has a slip"</li>
  </ul>
}

pub view LineBadge(line: LineStatus, today: Date) {
  match line.first_clear_day {
    some(day) if day == today => <span class="badge success">"Clear today"</span>
    some(day) => <span class="badge warning">"From {days.short(day)}"</span>
    none if line.is_retired => <span class="badge">"Retired"</span>
    none if line.handling.is_up() => <span class="badge primary">"Cages up"</span>
    none => <span class="badge danger">"Closed"</span>
  }
}
