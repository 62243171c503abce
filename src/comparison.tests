// Takes generated steps on both the server and the plain farm. The proofs say what can never
// happen, and this shows that everything else goes through.
import calls { Edit, ExportCall, Seen }
import time { Date }
import extra/data_table { Query }
import server/scenarios { TestClient, move_clock }
import ../share/days { from_march_1, march }
import ../share/inputs { Recovered }
import ../share/shown_recall { RecallStatus, RecallVersion }
import ../share/waiting { DryingDates, Handling }
import ./closure_log
import ./closures
import ./deliveries
import ./drying_log
import ./dryings
import ./entry_recalls { EntryRecalls, EntryVersion }
import ./farm_settings { Settings }
import ./logbook
import ./lot_record { Cause }
import ./plain_farm { Area, Dates, Face, Line, Person, PlainFarm, Span, Step }
import ./plain_lot { LotFace, LotStep, RecallFace, Status }
import ./recalls
import ./shown_lot { ShownLot }
import ./shown_slip { ShownSlip }
import ./slips
import ./test_farm { Lag, on_farm, race, TestFarm }

with scenarios

type Turn = step(Step) | next_day
type Turns = List<Turn> where it.size <= 24

// Few generated steps would get a slip as far as its release, so every run begins with these.
const opening: List<Step> = [
  :set_wait(2),
  :dry(:a1, 4, 1),
  :close(:mara, :pond, 2, 2),
  :request(:sam, :a1, 0),
  :request(:sam, :a2, 4),
  :request(:sam, :b1, 1),
  :request(:mara, :a1, 2),
  :request(:sam, :a1, 1),
  :request(:lena, :b1, 4),
  :act(:lena, :confirm, 0),
  :act(:lena, :confirm, 1),
  :act(:lena, :confirm, 2),
  :act(:mara, :release, 0),
  :dry(:a2, 1, none),
  :request(:sam, :b1, 0),
  :request(:sam, :b1, 5),
  :act(:lena, :confirm, 6),
  :act(:lena, :confirm, 7),
  :act(:mara, :release, 6),
  :dry(:b1, 6, 1),
  :act(:lena, :reconfirm, 2),
  :act(:lena, :reconfirm, 7),
  :request(:sam, :a1, 0),
  :act(:lena, :confirm, 8),
  :act(:mara, :release, 8),
  :act(:sam, :withdraw, 8),
  :request(:sam, :b1, 0),
  :act(:lena, :confirm, 9),
  :act(:mara, :release, 9),
  :act(:mara, :withdraw, 9),
  :act(:mara, :record_landing, 9),
]

test "the server agrees with the plain farm" (turns: Turns) {
  set_time_limit(5m)
  on_farm(farm => {
    var both = opened(farm)
    for turn in turns { both.take_turn(turn) }
    both.compare_download()
    both.compare_closing_and_clearing()
  })
}

// Most steps on a lot are only for a manager, so she takes more than her share.
type LotTurn = anyone(Person, u8, LotStep) | manager(u8, LotStep) | other(Turn)
type LotTurns = List<LotTurn> where it.size <= 24

// This leaves one lot that isn't recalled, one whose recall was cleared, and one that can be
// closed.
const lot_opening: List<Step> = [
  :act(:sam, :log_harvest, 0),
  :act(:mara, :record_landing, 8),
  :on_lot(:sam, 0, :deliver(:many, 0)),
  :on_lot(:mara, 1, :deliver(:many, 0)),
  :on_lot(:lena, 1, :answer(0, :few)),
  :on_lot(:mara, 1, :clear),
  :on_lot(:mara, 2, :deliver(:many, 0)),
  :on_lot(:lena, 2, :answer(0, :many)),
]

test "the server agrees with the plain farm on deliveries and recalls" (turns: LotTurns) {
  set_time_limit(5m)
  on_farm(farm => {
    var both = opened(farm)
    for step in lot_opening { both.take_step(step) }
    for turn in turns { both.take_lot_turn(turn) }
    both.compare_closing_and_clearing()
  })
}

type FewTurns = List<LotTurn> where it.size <= 3

// The lift is entry 3, and the only cause of lots 0 and 1.
test "the server agrees with the plain farm on a return that follows a clearing" (
  up: Span,
  back: Span,
  turns: FewTurns,
) {
  set_time_limit(5m)
  on_farm(farm => {
    var both = opened(farm)
    for step in lot_opening + [:dry(:a1, up, none), :clear_entry(:mara, 3)] { both.take_step(step) }
    for turn in turns { both.take_lot_turn(turn) }
    both.take_step(:put_back(3, back))
    both.compare_closing_and_clearing()
  })
}

// Each of these would go through if it came first, and most get in the way of some other.
table Rival          | step: Step {
  logs_harvest       | :act(:sam, :log_harvest, 0)
  withdraws_release  | :act(:mara, :withdraw, 0)
  releases           | :act(:mara, :release, 2)
  declines           | :act(:mara, :decline, 2)
  withdraws          | :act(:sam, :withdraw, 2)
  confirms           | :act(:lena, :confirm, 3)
  signs_again        | :act(:lena, :reconfirm, 6)
  releases_changed   | :act(:mara, :release, 7)
  records_landing    | :act(:mara, :record_landing, 8)
  changes_dates      | :dry(:b1, 4, 1)
  requests           | :request(:sam, :a1, 1)
  lifts              | :dry(:a1, 0, none)
  records_old_drying | :dry(:a1, 3, 1)
  puts_back          | :put_back(1, 0)
  strikes_out        | :strike_out(:lena, 1)
  closes_cove        | :close(:mara, :cove, 0, none)
  closes_pond        | :close(:mara, :pond, 1, 1)
  lengthens_wait     | :set_wait(5)
  delivers           | :on_lot(:mara, 0, :deliver(:rest_of_480, 0))
  closes_recall      | :on_lot(:mara, 0, :close(:few))
  clears_recall      | :on_lot(:mara, 0, :clear)
  adds_cause         | :close(:mara, :pond, -1, 2)
}

const orders = [[0, 1, 2], [0, 2, 1], [1, 0, 2], [1, 2, 0], [2, 0, 1], [2, 1, 0]]

test "three steps at once end as they would one at a time" (rivals: [Rival; 3], lags: [Lag; 3]) {
  set_time_limit(5m)
  on_farm(farm => opened(farm).compare_race(rivals.map(rival => rival.step), lags))
}

// These follow a closure of the cove, which is entry 4 and the only cause of lots 0 and 1.
table ClearingRival | step: Step {
  clears_entry      | :clear_entry(:mara, 4)
  clears_one        | :on_lot(:mara, 1, :clear)
  delivers          | :on_lot(:mara, 0, :deliver(:few, 0))
  answers           | :on_lot(:lena, 1, :answer(0, :few))
  answers_elsewhere | :on_lot(:lena, 2, :answer(0, :few))
  adds_cause        | :dry(:a1, 0, none)
  reopens           | :reopen(:mara, 1)
}

test "an entry's clearing and two other steps at once end as they would one at a time" (
  rivals: [ClearingRival; 2],
  lags: [Lag; 3],
) {
  set_time_limit(5m)
  on_farm(farm => {
    var both = opened(farm)
    for step in lot_opening + [:close(:mara, :cove, 0, none)] { both.take_step(step) }
    expect both.entries[4].open.map(it => it.standing) == [:clearable, :clearable]
    both.compare_race([ClearingRival.clears_entry.step, rivals[0].step, rivals[1].step], lags)
  })
}

fn Both.compare_race(self, steps: [Step], lags: [Lag]) {
  went_through = race(lags, i => @send(steps[i]) is not none)
  shown = @read_slips()
  (faces, lot_faces) = (shown.map(face_of), @read_lots(shown).map(lot => lot.map(lot_face_of)))
  expect went_through.has(true)
  expect orders.any(order => {
    var plain = copy @plain
    order.all(i => plain.apply(steps[i], @plain) == went_through[i])
      and plain.faces() == faces
      and plain.lot_faces() == lot_faces
  })
}

// The server, the plain farm, and what's on everyone's screen. The ids are in the plain farm's
// order.
data Both {
  farm: TestFarm,
  plain: PlainFarm = PlainFarm {},
  slips: List<ShownSlip> = [],
  lots: List<ShownLot?> = [],
  entries: List<EntryRecalls> = [],
  drying_ids: List<Text> = [],
  closure_ids: List<Text> = [],
}

fn opened(farm: TestFarm) -> Both {
  var both = Both { farm }
  for step in opening { both.take_step(step) }
  both
}

fn Both.take_turn(edit self, turn: Turn) {
  match turn {
    :step(step) => @take_step(step)
    :next_day => @pass_a_day()
  }
}

fn Both.take_lot_turn(edit self, turn: LotTurn) {
  match turn {
    :anyone(by, pick, step) => @take_step(:on_lot(by, pick, step))
    :manager(pick, step) => @take_step(:on_lot(:mara, pick, step))
    :other(other) => @take_turn(other)
  }
}

fn Both.take_step(edit self, step: Step) {
  (answer, seen) = (@send(step), copy @plain)
  expect (step, answer is not none) == (step, @plain.apply(step, seen))
  if answer is some(id) and step is :dry(_, _, _) { @drying_ids.push(id) }
  if answer is some(id) and step is :close(_, _, _, _) { @closure_ids.push(id) }
  @compare_slips()
}

fn Both.pass_a_day(edit self) {
  move_clock(24h)
  @plain.today += 1
  @compare_slips()
}

fn Both.compare_slips(edit self) {
  @slips = @read_slips()
  expect @slips.map(face_of) == @plain.faces()
  @lots = @read_lots(@slips)
  expect @lots.map(lot => lot.map(lot_face_of)) == @plain.lot_faces()
  if @lots.all(lot => lot is none) { return }  // This only saves time in the opening.
  @entries = @read_entries()
  expect @entries.map(entry_face_of) == @plain.entry_faces()
}

// The download has each slip's latest dates, whether or not those are the ones that were signed.
fn Both.compare_download(self) {
  sheet = @farm.sam.send(Server.logbook.sheet(Query { sort: "id" }))
  found = sheet.lines()[1..].map(row => {
    cells = row.split(',').list()
    wait = cells[9].to_int() else never
    Dates {
      lifted: Date.parse(cells[7]).map(day_number),
      eligible: Date.parse(cells[8]).map(back => day_number(back) + wait),
      wait,
    }
  })

  expect found == @plain.faces().map(face => face.newer else face.signed_again else face.dates)
}

// Few generated closures would cover a landing, so this adds one to each area, and compares the
// harvests that each lists. It then tries to clear each entry that has an open recall.
fn Both.compare_closing_and_clearing(edit self) {
  for area in Area.all { @take_step(:close(:mara, area, -2, none)) }
  logged = @farm.sam.send(Server.closure_log.all()).closures
  found = @closure_ids.map(id => {
    closure = logged.first_where(it => it.id == id) else never
    closure.harvests.map(it => (it.release_number, it.is_stopped)).sorted()
  })

  expect found == @plain.closure_harvests()
  for at in 0..@entries.size {
    if not @entries[at].open.is_empty() { @take_step(:clear_entry(:mara, u8(at))) }
  }
}

fn Both.read_slips(self) -> List<ShownSlip> {
  var found = List<ShownSlip>()
  loop {
    page = @farm.sam.send(Server.slips.one(found.size + 1)) catch error {
      expect error.kind is :not_found
      return found
    }

    found.push(page.slip)
  }
}

fn Both.read_lots(self, shown: [ShownSlip]) -> List<ShownLot?> {
  shown.map(slip => {
    if slip.stage is :harvested or slip.landing is not none {
      some(@farm.lot(slip.id))
    } else {
      none
    }
  })
}

// The dryings and then the closures, as the manager sees them.
fn Both.read_entries(self) -> List<EntryRecalls> {
  var found = Map<Text, EntryRecalls>()
  for it in @farm.mara.send(Server.closure_log.all()).closures { found[it.id] = it.recalls }
  for line in Line.all {
    log = @farm.mara.send(Server.drying_log.of_line(@line_id(line)))
    for it in log.dryings { found[it.id] = it.recalls }
  }

  (@drying_ids + @closure_ids).map(id => found.get(id) else never)
}

// Returns none if the server refuses, and otherwise the id of any drying or closure that it added.
fn Both.send(self, step: Step) -> Text? {
  (farm, today) = (@farm, @plain.today)
  match step {
    :request(by, line, ahead) => {
      attempt(
        @client(by),
        Server.slips.request(@line_id(line), 500, from_march_1(today + ahead), ""),
      ).map(_ => "")
    }
    :act(by, action, pick) => {
      seen = Seen.of(@slips[Int(pick) % @slips.size])
      call = match action {
        :confirm => Server.slips.confirm(seen)
        :reconfirm => Server.slips.reconfirm(seen)
        :release => Server.slips.release(seen)
        :decline => Server.slips.decline(seen, "Too small")
        :withdraw => Server.slips.withdraw(seen)
        :log_harvest => Server.slips.log_harvest(seen, 500)
        :record_landing => Server.slips.record_landing(seen, 480)
      }

      attempt(@client(by), call).map(_ => "")
    }
    :dry(line, ago, days_up) => {
      back = days_up.map(up => from_march_1(today - ago + up))
      attempt(farm.sam, Server.dryings.record(@line_id(line), from_march_1(today - ago), back))?.id
    }
    :put_back(pick, ago) => {
      id = @drying_ids[Int(pick) % @drying_ids.size]
      attempt(farm.sam, Server.dryings.record_return(id, from_march_1(today - ago))).map(_ => "")
    }
    :strike_out(by, pick) => {
      at = Int(pick) % @drying_ids.size

      // These dates come from the plain farm, so that in a race they can be out of date.
      drying = @plain.dryings[at]
      seen = Seen.of(DryingDates {
        lifted: from_march_1(drying.lifted),
        returned: drying.back.map(from_march_1),
      })

      attempt(@client(by), Server.dryings.strike_out(@drying_ids[at], seen)).map(_ => "")
    }
    :close(by, area, ahead, length) => {
      area_id = if area is :cove { farm.cove } else { farm.pond }
      reopens = length.map(count => from_march_1(today + ahead + count))
      attempt(
        @client(by),
        Server.closures.record(area_id, "Rain", from_march_1(today + ahead), reopens),
      )?.id
    }
    :reopen(by, pick) => {
      id = @closure_ids[Int(pick) % @closure_ids.size]
      attempt(@client(by), Server.closures.reopen(id)).map(_ => "")
    }
    :set_wait(waiting_days) => {
      was = Settings {
        name: "Oyster farm",
        waiting_days: @plain.wait,
        time_zone: "America/New_York",
      }

      change = Edit.of(was, Settings { ..was, waiting_days })
      attempt(farm.mara, Server.farm_settings.update(change)).map(_ => "")
    }
    :on_lot(by, pick, lot_step) => {
      (at, lot) = @plain.picked_lot(pick)
      (id, version) = (at + 1, @lots[at]?.recalls.last()?.version())
      seen = Seen.of(version else RecallVersion { slip_id: id, id: 0, revision: 0 })
      call = match lot_step {
        :deliver(amount, ago) =>
          Server.deliveries.record(id, "The Pearl", amount.count, from_march_1(today - ago))
        :strike_out(which) => Server.deliveries.strike_out(id, lot.position(which))
        :answer(which, amount) => {
          Server.recalls.answer(
            id,
            seen.value.id,
            lot.position(which),
            Recovered(amount?.count else 0),
          )
        }
        :close(amount) => Server.recalls.close(seen, Recovered(amount?.count else 0))
        :clear => Server.recalls.clear(seen, "A mistake")
      }

      attempt(@client(by), call).map(_ => "")
    }
    :clear_entry(by, pick) => {
      at = Int(pick) % @entries.size
      entry: Cause = if at < @drying_ids.size {
        :drying(@drying_ids[at])
      } else {
        :closure(@closure_ids[at - @drying_ids.size])
      }

      seen = Seen.of(@entries[at].offer else EntryVersion { entry, ended: 0, revision: 0 })
      attempt(@client(by), Server.recalls.clear_entry(seen, "A mistake")).map(_ => "")
    }
  }
}

// A panic or a broken rule of the store doesn't count as a refusal.
fn attempt<T: Owned>(person: TestClient, call: ExportCall<T>) -> T? {
  person.send(call) catch error {
    expect error.kind is :invalid | :forbidden or error.message == "There's no such delivery."
    return none
  }
}

fn Both.client(self, person: Person) -> TestClient {
  match person {
    :sam => @farm.sam
    :lena => @farm.lena
    :mara => @farm.mara
  }
}

fn Both.line_id(self, line: Line) -> Text {
  match line {
    :a1 => @farm.a1
    :a2 => @farm.a2
    :b1 => @farm.b1
  }
}

fn day_number(day: Date) -> Int { time.days_between(march(1), day) }

fn face_of(slip: ShownSlip) -> Face {
  Face {
    stage: slip.stage,
    number: slip.release_number,
    dates: dates_of(slip.handling),
    signed_again: slip.reconfirmed.map(it => dates_of(it.handling)),
    newer: slip.newer_handling.map(dates_of),
    stamp: slip.stamp?.headline,
    has_landing: slip.landing is not none,
  }
}

fn lot_face_of(lot: ShownLot) -> LotFace {
  LotFace {
    undelivered: lot.undelivered,
    recalls: lot.recalls.map(recall => RecallFace {
      cause_count: recall.causes.size,
      answers: recall.deliveries.map(it => it.answers.last()?.recovered),
      status: status_of(recall.status),
    }),
  }
}

fn entry_face_of(entry: EntryRecalls) -> List<(Int, Bool)> {
  entry.open.map(it => (it.release, it.standing is :has_other_cause))
}

table status_of(status: RecallStatus) -> Status {
  :open             => :open
  :closed(tally, _) => :closed(tally.recovered, tally.missing)
  :cleared(_, _)    => :cleared
}

fn dates_of(handling: Handling) -> Dates {
  Dates {
    lifted: handling.last_drying.map(drying => day_number(drying.lifted)),
    eligible: handling.eligible_day().map(day_number),
    wait: handling.waiting_days,
  }
}
