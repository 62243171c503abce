// The whiteboard: every line, and the days on which it can be harvested.
import time { Date }
import ../../share/days
import ../../share/waiting { Handling }
import ../../src/whiteboard { LineStatus }
import ./day_strip { DayStrip, Legend, LineBadge }
import ./layout { Shell }

view LinesScreen() at "/lines" in Shell {
  live board = await Server.whiteboard.all()

  <title>"Lines"</title>
  <header>
    <hgroup>
      <h1>"Lines"</h1>
      <p>"Today is {days.short(@board.today)}. Open a line to record a drying."</p>
    </hgroup>
  </header>
  if @board.areas.is_empty() { <NoLines/> } else { <Legend/> }
  for area in @board.areas {
    <section>
      <h2>{area.name}</h2>
      <ul class="lines">
        for line in area.lines { <LineRow line={line} today={@board.today}/> }
      </ul>
    </section>
  }
}

pub view NoLines() {
  <p class="empty">"There are no lines yet. A manager adds them under Farm."</p>
}

view LineRow(line: LineStatus, today: Date) {
  <li>
    <div class="summary">
      <a href="/lines/{line.id}">{line.name}</a>
      <LineBadge line={line} today={today}/>
      <small class="muted">{last_handled(line.handling)}</small>
    </div>
    <DayStrip line={line}/>
  </li>
}

fn last_handled(handling: Handling) -> Text {
  drying = handling.last_drying else return "No drying on record"
  returned = drying.returned else return "In the air since {days.short(drying.lifted)}"
  "In the water since {days.short(returned)}"
}
