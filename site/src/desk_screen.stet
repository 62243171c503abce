// The first screen: any open recalls, and then each slip in the tray of whoever has it now.
import icons { Icon }
import time { Date }
import ../../share/days
import ../../share/stages { Stage }
import ../../src/account
import ../../src/desk { DeskSlip }
import ../../src/recall_log
import ../../src/whiteboard
import ./first_steps { FirstSteps }
import ./layout { Shell }
import ./recalls_screen { OpenRecalls }
import ./slip_stub { SlipStub }

view DeskScreen() at "/" in Shell {
  live current = await Server.desk.current()
  live recalls = await Server.recall_log.open()
  live board = await Server.whiteboard.all()
  live me = await Server.account.me()
  live lines = @board.areas.flat_map(area => area.lines)
  live today = @current.today
  live going_out = in_stages(@current.slips, [:released])
    .filter(it => it.slip.day == @today and not it.slip.is_held)
  live finished = in_stages(@current.slips, [:harvested, :voided, :declined, :withdrawn])

  <header>
    <hgroup><h1>{@current.farm}</h1><p>{days.long(@today)}</p></hgroup>
    <a class="button primary" href="/request"><Icon name={icons.plus}/>"Request a harvest"</a>
  </header>
  <OpenRecalls recalls={@recalls}/>
  if @lines.is_empty() and @me.may_set_up_farm { <FirstSteps/> }
  for listed in @current.slips if listed.is_mine {
    <StoppedRelease listed={listed} today={@today}/>
  }
  <dl class="stats">
    <div>
      <dt>"Waiting for you"</dt><dd>"{@current.slips.count(it => it.to_do is not none)}"</dd>
    </div>
    <div><dt>"To land today"</dt><dd>{@going_out.sum(it => it.slip.count).with_commas()}</dd></div>
    <div>
      <dt>"Lines clear today"</dt>
      <dd>"{@lines.count(line => line.first_clear_day == @today)} of {@lines.size}"</dd>
    </div>
    <div><dt>"Lines in the air"</dt><dd>"{@lines.count(line => line.handling.is_up())}"</dd></div>
  </dl>
  <div class="trays">
    <Tray stage={:with_yard} slips={in_stages(@current.slips, [:with_yard])} today={@today}/>
    <Tray stage={:with_manager} slips={in_stages(@current.slips, [:with_manager])} today={@today}/>
    <Tray
      stage={:released}
      slips={in_stages(@current.slips, [:released, :unlogged])}
      today={@today}
    />
  </div>
  if not @finished.is_empty() {
    <section>
      <h2>"Harvested or stopped"</h2>
      <div class="trays finished">
        for listed in @finished { <SlipStub listed={listed} today={@today}/> }
      </div>
    </section>
  }
}

// A slip goes back to the yard lead's tray while it waits for one to sign again.
fn in_stages(slips: [DeskSlip], wanted: [Stage]) -> List<DeskSlip> {
  slips.filter(it => wanted.has(if it.slip.awaits_yard_lead { :with_yard } else { it.slip.stage }))
}

// A printed release still looks good on the boat, so its skipper has to hear that it isn't.
view StoppedRelease(listed: DeskSlip, today: Date) {
  live slip = listed.slip
  live is_stopped = @slip.is_held or @slip.stage is :voided | :withdrawn

  if @is_stopped and @slip.release_number is some(number) {
    <p class="alert danger">
      <Icon name={icons.octagon_x}/>
      <span>
        <a href="/slips/{@slip.id}">
          <b>"Don't use release {stages.release_label(number)} for {@slip.line}."</b>
        </a>
        " {@slip.stamp?.detail else ""}"
        if @slip.day <= today {
          <br/>
          if @slip.landing is some(landing) {
            "{landing.by.name} has recorded {landing.count.with_commas()} landed on it."
          } else if @slip.awaits_yard_lead {
            "If you've already harvested on it, log that once they've signed."
          } else {
            "If you've already harvested on it, tell a manager."
          }
        }
      </span>
    </p>
  }
}

view Tray(stage: Stage, slips: List<DeskSlip>, today: Date) {
  <div class="tray tray-{stage.name}">
    <h2>{stage.label} <span class="badge">"{slips.size}"</span></h2>
    if slips.is_empty() { <p class="muted">"No slips here."</p> }
    for listed in slips { <SlipStub listed={listed} today={today}/> }
  </div>
}
