// A slow, plain farm, written from SPEC.md, NOTES.md and README.md for the server to be compared
// with. It uses none of the server's logic, so don't share any. Its days are numbers, and March 1
// is day 0.
import ../share/stages { Stage }
import ./access { SlipAction }
import ./plain_lot { LotFace, LotStep, PlainLot }

pub type Person = sam | lena | mara  // a skipper, a yard lead and a manager
pub type Area = cove | pond

pub table Line | area: Area {
  a1           | :cove
  a2           | :cove
  b1           | :pond
}

// These are small, so that steps often fall on one another's days.
pub type Offset = Int where -2 <= it <= 6
pub type Span = Int where 0 <= it <= 3
pub type Wait = Int where 1 <= it <= 5

// A `pick` is one of the slips, lots, dryings or closures that the person can see, counting round.
pub type Step =
  | request(by: Person, line: Line, ahead: Offset)
  | act(by: Person, action: SlipAction, pick: u8)
  | dry(line: Line, ago: Offset, days_up: Span?)
  | put_back(pick: u8, ago: Offset)
  | strike_out(by: Person, pick: u8)
  | close(by: Person, area: Area, ahead: Offset, length: Span?)
  | reopen(by: Person, pick: u8)
  | set_wait(days: Wait)
  | on_lot(by: Person, pick: u8, step: LotStep)
  | clear_entry(by: Person, pick: u8)

pub data Dates { lifted: Int?, eligible: Int?, wait: Int }

// What the test compares of a slip.
pub data Face {
  stage: Stage,
  number: Int?,
  dates: Dates,
  signed_again: Dates?,
  newer: Dates?,
  stamp: Text?,
  has_landing: Bool = false,
}

data Slip {
  by: Person,
  line: Line,
  day: Int,
  dates: Dates,
  is_confirmed: Bool = false,
  signed_again: Dates? = none,
  number: Int? = none,
  ending: (Stage, Text)? = none,  // with its stamp
  at_harvest: Dates? = none,
  has_landing: Bool = false,
  lot: PlainLot? = none,
}

pub data Drying { line: Line, lifted: Int, back: Int?, is_struck: Bool = false }
data Closure { area: Area, first: Int, reopens: Int? }

pub data PlainFarm {
  today: Int = 0,
  wait: Int = 14,
  slips: List<Slip> = [],
  dryings: List<Drying> = [],
  closures: List<Closure> = [],
}

// Takes the step and returns true, or returns false if it should be refused. `seen` is the farm as
// it was on the person's screen.
pub fn PlainFarm.apply(edit self, step: Step, seen: PlainFarm) -> Bool {
  went_through = @take_step(step, seen)
  @recall()
  went_through
}

fn PlainFarm.take_step(edit self, step: Step, seen: PlainFarm) -> Bool {
  match step {
    :request(by, line, ahead) => @request(by, line, @today + ahead)
    :act(by, action, pick) => {
      at = Int(pick) % seen.slips.size
      @face(at) == seen.face(at) and @act(by, action, at)
    }
    :dry(line, ago, days_up) => {
      @dry(Drying { line, lifted: @today - ago, back: days_up.map(up => @today - ago + up) })
    }
    :put_back(pick, ago) => @put_back(Int(pick) % seen.dryings.size, @today - ago)
    :strike_out(by, pick) => {
      at = Int(pick) % seen.dryings.size
      if by is :sam or @dryings[at].is_struck or @dryings[at] != seen.dryings[at] { return false }
      @dryings[at].is_struck = true
      @note_change("drying {at}")
      true
    }
    :close(by, area, ahead, length) => {
      if by is not :mara or length == 0 { return false }
      first = @today + ahead
      @closures.push(Closure { area, first, reopens: length.map(days => first + days) })
      @void("Void: area closed")
    }
    :reopen(by, pick) => by is :mara and @reopen(Int(pick) % seen.closures.size)
    :set_wait(days) => {
      if @wait != seen.wait { return false }
      @wait = days
      @void("Void: longer wait")
    }
    :on_lot(by, pick, lot_step) => {
      (at, seen_lot) = seen.picked_lot(pick)
      today = @today
      edit @slips[at].lot is some(lot) and lot.apply(by, lot_step, today, seen_lot)
    }
    :clear_entry(by, pick) => {
      entries = seen.entries()
      @clear_entry(by, entries[Int(pick) % entries.size], seen)
    }
  }
}

// The dryings and then the closures, by the names that they have as causes.
fn PlainFarm.entries(self) -> List<Text> {
  List.filled_by(@dryings.size, at => Text("drying {at}"))
    + List.filled_by(@closures.size, at => Text("closure {at}"))
}

fn PlainFarm.note_change(edit self, entry: Text) {
  for edit slip in @slips {
    if edit slip.lot is some(lot) and lot.open_causes().has(entry) { lot.entry_changes += 1 }
  }
}

fn PlainFarm.clear_entry(edit self, by: Person, entry: Text, seen: PlainFarm) -> Bool {
  for at, slip in @slips {
    (lot, was) = (slip.lot else continue, seen.slips.get(at)?.lot)
    is_new = lot.times_recalled(entry) > (was?.times_recalled(entry) else 0)
    if is_new or (was?.open_causes().has(entry) == true and was != lot) { return false }
  }

  var has_cleared = false
  today = @today
  for edit slip in @slips {
    if edit slip.lot is some(lot) and lot.open_causes() == [entry] {
      if lot.apply(by, :clear, today, copy lot) { has_cleared = true }
    }
  }

  has_cleared
}

// For each entry, the releases whose open recalls give it, and whether each has another cause.
pub fn PlainFarm.entry_faces(self) -> List<List<(Int, Bool)>> {
  @entries().map(entry => {
    recalled = @slips.filter(slip => slip.lot?.open_causes().has(entry) == true)
    recalled.map(slip => (slip.number else never, slip.lot?.open_causes().size != 1)).sorted()
  })
}

// Returns its slip's position too.
pub fn PlainFarm.picked_lot(self, pick: u8) -> (Int, PlainLot) {
  landed = List.filled_by(@slips.size, at => at).filter(at => @slips[at].lot is not none)
  at = landed[Int(pick) % landed.size]
  (at, @slips[at].lot else never)
}

// This looks at every lot after every step.
fn PlainFarm.recall(edit self) {
  for at in 0..@slips.size {
    causes = @causes_of(@slips[at])
    if edit @slips[at].lot is some(lot) {
      for cause in causes { lot.recall_for(cause) }
    }
  }
}

fn PlainFarm.causes_of(self, slip: Slip) -> List<Text> {
  var causes = List<Text>()
  if slip.has_landing { causes.push("stopped") }
  wait = (slip.at_harvest else slip.signed_again else slip.dates).wait
  for at, it in @dryings {
    if it.line == slip.line
        and not it.is_struck
        and it.lifted <= slip.day < (it.back else 999) + wait {
      causes.push("drying {at}")
    }
  }

  for at, it in @closures {
    if it.area == slip.line.area and it.first <= slip.day < (it.reopens else 999) {
      causes.push("closure {at}")
    }
  }

  causes
}

pub fn PlainFarm.lot_faces(self) -> List<LotFace?> { @slips.map(slip => slip.lot?.face()) }

fn PlainFarm.request(edit self, by: Person, line: Line, day: Int) -> Bool {
  slip = Slip { by, line, day, dates: @latest_dates(line, day) }
  if day < @today or not @is_clear(slip) { return false }
  @slips.push(slip)
  true
}

fn PlainFarm.act(edit self, by: Person, action: SlipAction, at: Int) -> Bool {
  var slip = @slips[at]
  signer: Person = if slip.is_confirmed { :mara } else { :lena }
  may_sign = by == signer and by != slip.by and slip.number is none and @today <= slip.day
  is_signed_for = not @has_new_drying(slip)
  is_allowed = (slip.ending is none or action is :record_landing) and match action {
    :confirm => may_sign and not slip.is_confirmed and @is_clear(slip)
    :reconfirm => {
      by is :lena
        and by != slip.by
        and (slip.number is not none or @today <= slip.day)
        and @has_new_drying(slip)
        and @is_clear(slip)
    }
    :release => may_sign and slip.is_confirmed and @is_clear(slip) and is_signed_for
    :decline => may_sign and (is_signed_for or @is_held(slip))
    :withdraw => by == slip.by or by is :mara
    :log_harvest => {
      (by == slip.by or by is not :sam)
        and slip.number is not none
        and slip.day <= @today
        and is_signed_for
        and @is_clear(slip)
    }
    :record_landing => {
      by is :mara
        and slip.number is not none
        and slip.ending is some((:voided | :withdrawn, _))
        and slip.day <= @today
        and not slip.has_landing
    }
  }

  if not is_allowed { return false }
  match action {
    :confirm => slip = Slip {
      ..slip,
      is_confirmed: true,
      dates: @latest_dates(slip.line, slip.day),
    }
    :reconfirm => slip.signed_again = @latest_dates(slip.line, slip.day)
    :release => slip.number = @slips.count(it => it.number is not none) + 1
    :record_landing => {
      slip.has_landing = true
      slip.lot = PlainLot { requester: slip.by, day: slip.day, landed: 480 }
    }
    :decline => slip.ending = (Stage.declined, "Declined")
    :withdraw => slip.ending = (Stage.withdrawn, "Withdrawn")
    :log_harvest => {
      slip.ending = (Stage.harvested, "Harvested")
      slip.at_harvest = @latest_dates(slip.line, slip.day)
      slip.lot = PlainLot { requester: slip.by, day: slip.day, landed: 500 }
    }
  }

  @slips[at] = slip
  true
}

fn PlainFarm.dry(edit self, drying: Drying) -> Bool {
  is_already_up = drying.back is none and @dryings_of(drying.line).any(it => it.back is none)
  if (drying.back else drying.lifted) > @today or is_already_up or @dryings.has(drying) {
    return false
  }

  @dryings.push(drying)
  @void("Void: line dried")
}

fn PlainFarm.put_back(edit self, at: Int, day: Int) -> Bool {
  drying = copy @dryings[at]
  if drying.is_struck or drying.back is not none or not (drying.lifted <= day <= @today) {
    return false
  }

  @dryings[at].back = day
  for edit slip in @slips {
    if drying.lifted < slip.day and edit slip.lot is some(lot) { lot.doubt_clearing("drying {at}") }
  }

  @note_change("drying {at}")
  @void("Void: line dried")
}

fn PlainFarm.reopen(edit self, at: Int) -> Bool {
  from = max(@today, @closures[at].first)
  if @closures[at].reopens is some(day) and day <= from { return false }
  @closures[at].reopens = from
  @note_change("closure {at}")
  true
}

// This ends a step that went through, so it returns true.
fn PlainFarm.void(edit self, stamp: Str) -> Bool {
  for at in 0..@slips.size {
    if @slips[at].ending is none and @is_ruled_out(@slips[at]) {
      @slips[at].ending = (Stage.voided, Text(stamp))
    }
  }

  true
}

fn PlainFarm.dryings_of(self, line: Line) -> List<Drying> {
  @dryings.filter(it => it.line == line and not it.is_struck)
}

fn PlainFarm.is_ruled_out(self, slip: Slip) -> Bool {
  @dryings_of(slip.line).any(it => it.lifted <= slip.day < (it.back else it.lifted) + @wait)
    or @closures.any(
      it => it.area == slip.line.area and it.first <= slip.day < (it.reopens else 999)
    )
}

fn PlainFarm.is_held(self, slip: Slip) -> Bool {
  @dryings_of(slip.line).any(it => it.back is none and it.lifted <= slip.day)
}

fn PlainFarm.is_clear(self, slip: Slip) -> Bool { not @is_ruled_out(slip) and not @is_held(slip) }

fn PlainFarm.has_new_drying(self, slip: Slip) -> Bool {
  (signed, latest) = (slip.signed_again else slip.dates, @latest_dates(slip.line, slip.day))
  slip.is_confirmed and (signed.lifted != latest.lifted or signed.back() != latest.back())
}

fn Dates.back(self) -> Int? { @eligible.map(day => day - @wait) }

fn PlainFarm.latest_dates(self, line: Line, day: Int) -> Dates {
  var dates = Dates { lifted: none, eligible: none, wait: @wait }, latest_end = -999
  for drying in @dryings_of(line) {
    if drying.lifted <= day and (drying.back else 999) > latest_end {
      latest_end = drying.back else 999
      dates = Dates {
        lifted: drying.lifted,
        eligible: drying.back.map(it => it + @wait),
        wait: @wait,
      }
    }
  }

  dates
}

// For each closure, the releases whose oysters came ashore from its area on its days, and whether
// each had been stopped.
pub fn PlainFarm.closure_harvests(self) -> List<List<(Int, Bool)>> {
  @closures.map(closure => {
    ashore = @slips.filter(slip => slip.at_harvest is not none or slip.has_landing)
    covered = ashore.filter(
      slip => slip.line.area == closure.area
        and closure.first <= slip.day < (closure.reopens else 999)
    )
    covered.map(slip => (slip.number else never, slip.has_landing)).sorted()
  })
}

pub fn PlainFarm.faces(self) -> List<Face> { List.filled_by(@slips.size, at => @face(at)) }

fn PlainFarm.face(self, at: Int) -> Face {
  slip = @slips[at]
  signed_again = slip.signed_again
  if slip.ending is some((stage, stamp)) {
    newer = if slip.at_harvest == (signed_again else slip.dates) { none } else { slip.at_harvest }
    return Face {
      stage,
      number: slip.number,
      dates: slip.dates,
      signed_again,
      newer,
      stamp,
      has_landing: slip.has_landing,
    }
  }

  (latest, is_past) = (@latest_dates(slip.line, slip.day), slip.day < @today)
  dates = if slip.is_confirmed { slip.dates } else { latest }
  stage = unused_stage(slip.is_confirmed, slip.number is not none, is_past)
  var stamp: Text? = none
  if is_past { stamp = "Day has passed" }
  if (@is_held(slip) or @has_new_drying(slip)) and stage is not :expired { stamp = "On hold" }
  Face {
    stage,
    number: slip.number,
    dates,
    signed_again,
    newer: if latest == (signed_again else dates) { none } else { latest },
    stamp,
  }
}

table unused_stage(is_confirmed: Bool, is_released: Bool, is_past: Bool) -> Stage {
  _     | true  | false => :released
  _     | true  | true  => :unlogged
  _     | false | true  => :expired
  true  | false | false => :with_manager
  false | false | false => :with_yard
}
