// The carbon-copy slip, and the parts that the request form shares with it.
import time { Date }
import ../../share/days
import ../../share/marks { Mark }
import ../../share/stages { Stage }
import ../../share/waiting { Handling }
import ../../src/shown_slip { Landed, Reconfirmed, ShownSlip, Stamp }

// The color of the copy on top: canary while it's being signed, and pink if it can't be used.
pub table tint(stage: Stage) -> Literal {
  :with_yard or :with_manager          => "canary"
  :released or :unlogged or :harvested => "white"
  else                                 => "pink"
}

pub view FilledSlip(farm: Str, slip: ShownSlip) {
  <Paper farm={farm} stage={slip.stage} id={slip.id} release_number={slip.release_number}>
    <dl class="paper-boxes large">
      <PaperBox label="Line" value={slip.line}/>
      <PaperBox label="Growing area" value={slip.area}/>
      <PaperBox label="Count" value={slip.count.with_commas()}/>
      <PaperBox label="Harvest day" value={days.long(slip.day)}/>
    </dl>
    if slip.stamp is some(stamp) { <RubberStamp stamp={stamp} stage={slip.stage}/> }
    <HandlingBoxes handling={slip.handling}/>
    if not slip.note.is_blank() {
      <dl class="paper-boxes note"><PaperBox label="Boat, buyer or note" value={slip.note}/></dl>
    }
    <Signatures requested={slip.requested} confirmed={slip.confirmed} released={slip.released}/>
    if slip.reconfirmed is some(again) { <SignedAgain again={again}/> }
    if slip.newer_handling is some(newer) {
      signed = slip.reconfirmed?.handling else slip.handling
      <p class="correction">"Changed since the yard lead signed: {correction(signed, newer)}"</p>
    }
    if slip.landing is some(landing) { <StoppedLanding landing={landing}/> }
    <p class="small-print">{small_print(slip)}</p>
  </Paper>
}

fn correction(signed: Handling, newer: Handling) -> Text {
  if signed.last_drying is not none or newer.last_drying is not none { return newer.describe() }
  "The waiting period became {newer.waiting_days.with_noun("day", "days")}."
}

fn small_print(slip: ShownSlip) -> Text {
  if slip.stage is :harvested { return "This release has been used. Keep it as the record." }
  if slip.stamp is not none { return "Don't harvest on this slip." }
  if slip.release_number is none { return "Not a release until it has all three signatures." }
  "Good only on {days.long(slip.day)}. Check that it still stands before you cast off."
}

pub view Paper(
  farm: Str,
  stage: Stage,
  id: Int? = none,
  release_number: Int? = none,
  children: view(),
) {
  <div class="paper light {tint(stage)}">
    <header>
      <div>
        <p class="farm-name">{farm}</p>
        <h2>
          if release_number is none { "Harvest request" } else { "Harvest release" }
        </h2>
      </div>
      <p class="serial">
        if release_number is some(number) {
          <b>{stages.release_label(number)}</b>
        } else {
          <b class="unnumbered">"No. ____"</b>
        }
        if id is some(slip_id) { <small>"Slip {slip_id}"</small> }
      </p>
    </header>
    children()
  </div>
}

view PaperBox(label: Str, value: Str) {
  <div><dt>{label}</dt><dd class.long={is_long(value)}>{value}</dd></div>
}

fn is_long(text: Str) -> Bool { text.char_count() > 20 }

pub view HandlingBoxes(handling: Handling?) {
  <dl class="paper-boxes handling">
    drying = handling?.last_drying
    is_up = handling?.is_up() == true
    blank = if handling is none { "" } else { "None on record" }
    any_day = if handling is none { "" } else { "Any day" }
    <PaperBox label="Last drying" value={day_or(drying?.lifted, blank)}/>
    <PaperBox
      label="Back in the water"
      value={day_or(drying?.returned, if is_up { "Still up" } else { blank })}
    />
    <PaperBox
      label="Waiting period"
      value={handling?.waiting_days.with_noun("day", "days") else ""}
    />
    <PaperBox
      label="Earliest eligible day"
      value={day_or(handling?.eligible_day(), if is_up { "Not yet known" } else { any_day })}
    />
  </dl>
}

fn day_or(day: Date?, otherwise: Str) -> Text {
  known = day else return otherwise
  "{days.month(known)} {known.day}, {known.year}"
}

pub view Signatures(requested: Mark? = none, confirmed: Mark? = none, released: Mark? = none) {
  <ol class="signatures">
    <SignatureLine role="1. Crew" statement="I request this harvest." mark={requested}/>
    <SignatureLine role="2. Yard lead" statement="The handling dates are right." mark={confirmed}/>
    <SignatureLine role="3. Manager" statement="The growing area is open." mark={released}/>
  </ol>
}

view SignatureLine(role: Str, statement: Str, mark: Mark?) {
  <li>
    name = mark?.name else ""
    <span class="autograph" class.long={is_long(name)}>{name}</span>
    <b>{role}</b>
    <span>{statement}</span>
    <small>{mark?.when else "Not signed"}</small>
  </li>
}

view SignedAgain(again: Reconfirmed) {
  <div class="signed-again">
    <p class="added"><b>"Yard lead, for the new dates"</b>" "<AddedMark mark={again.by}/></p>
    <HandlingBoxes handling={again.handling}/>
  </div>
}

view StoppedLanding(landing: Landed) {
  <p class="added landing">
    <b>"Landed on a stopped release"</b>" "<strong>{landing.count.with_commas()}</strong>" "
    <AddedMark mark={landing.by}/>
  </p>
}

view AddedMark(mark: Mark) {
  <span class.long={is_long(mark.name)}>{mark.name}</span>" "<small>{mark.when}</small>
}

view RubberStamp(stamp: Stamp, stage: Stage) {
  <div class="stamp stamp-{stage.name}" role="status">
    <strong>{stamp.headline}</strong>
    <p>{stamp.detail}</p>
    if stamp.by is some(mark) { <small>"{mark.name}, {mark.when}"</small> }
  </div>
}
