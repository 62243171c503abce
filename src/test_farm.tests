// The farm that most scenes begin with. It waits 14 days, and today is Monday, March 1, 2027.
import calls { Edit, ExportCall, Seen }
import sim
import tasks
import time { Date }
import server/scenarios { TestClient }
import ../share/days { march }
import ../share/inputs { Count, Name, Recovered, WaitingDays }
import ../share/shown_recall { RecallVersion, ShownRecall }
import ./closure_log
import ./closures
import ./deliveries
import ./drying_log { LoggedDrying }
import ./dryings
import ./entry_recalls { EntryRecalls }
import ./farm
import ./farm_settings { Settings }
import ./lot_record { Cause }
import ./main { play }
import ./people { invited }
import ./recalls
import ./recorded { Recorded }
import ./shown_lot { ShownLot }
import ./shown_slip { ShownSlip }
import ./slips
import ./whiteboard

pub data TestFarm {
  sam: TestClient,   // a skipper
  lena: TestClient,  // a yard lead
  mara: TestClient,  // a manager

  // These are ids. Mill Cove has the lines A1 and A2, and Salt Pond has B1.
  cove: Text,
  pond: Text,
  a1: Text,
  a2: Text,
  b1: Text,
}

pub fn on_farm(scene: fn(TestFarm)) { play(() => scene(set_up_farm())) }

pub fn set_up_farm() -> TestFarm {
  (mara, _) = invited("Mara", :manager)
  cove = mara.send(Server.farm.add_area("Mill Cove"))
  pond = mara.send(Server.farm.add_area("Salt Pond"))
  a1 = mara.send(Server.farm.add_line(cove, "A1"))
  a2 = mara.send(Server.farm.add_line(cove, "A2"))
  b1 = mara.send(Server.farm.add_line(pond, "B1"))
  TestFarm {
    sam: invited("Sam").0,
    lena: invited("Lena", :yard_lead).0,
    mara,
    cove,
    pond,
    a1,
    a2,
    b1,
  }
}

// Returns what the person is told, or "" if the call succeeds.
pub fn refusal<T: Owned>(person: TestClient, call: ExportCall<T>) -> Text {
  _ = person.send(call) catch error { return error.message }
  ""
}

// How many milliseconds each person in a race holds back. A scene is too long for `simulate` to try
// many orders of it, but a test that takes these gets a new order with each set that's generated.
pub type Lag = Int where 0 <= it <= 5

// Has one person act for each lag, all at about the same time, and returns what each got.
pub fn race<T: Owned>(lags: [Lag], act: concurrent fn(Int) -> T) -> List<T> {
  simulate(only: [], () => tasks.map_index(lags.size, i => {
    sim.sleep(1ms * lags[i])
    act(i)
  }))
}

// Sam asks for 500 oysters. This returns the slip's id.
pub fn TestFarm.requested(self, line_id: Str, day: Date) -> Int {
  @sam.send(Server.slips.request(line_id, 500, day, ""))
}

pub fn TestFarm.slip(self, id: Int) -> ShownSlip { @seen(id).value }
pub fn TestFarm.seen(self, id: Int) -> Seen<ShownSlip> { slip_seen_by(@sam, id) }

pub fn TestFarm.confirmed(self, line_id: Str, day: Date) -> Int {
  id = @requested(line_id, day)
  @lena.send(Server.slips.confirm(@seen(id)))
  id
}

pub fn TestFarm.released(self, line_id: Str, day: Date) -> Int {
  id = @confirmed(line_id, day)
  @mara.send(Server.slips.release(@seen(id)))
  id
}

// Sam logs 480 on a release for March 1.
pub fn TestFarm.harvested(self, line_id: Str) -> Int { @harvested_by(@sam, line_id) }

// The same, but this person requests it and logs it.
pub fn TestFarm.harvested_by(self, person: TestClient, line_id: Str) -> Int {
  id = person.send(Server.slips.request(line_id, 500, march(1), ""))
  @lena.send(Server.slips.confirm(@seen(id)))
  @mara.send(Server.slips.release(@seen(id)))
  person.send(Server.slips.log_harvest(@seen(id), 480))
  id
}

pub fn TestFarm.lot(self, id: Int) -> ShownLot { lot_seen_by(@sam, id) }

// The causes of each of the lot's recalls, with a line for everyone who has had a hand in each.
pub fn TestFarm.causes(self, id: Int) -> List<List<Text>> {
  @lot(id).recalls.map(recall => recall.causes.map(cause => {
    ([cause.text] + cause.marks.map(it => "{it.what} {it.by.name}, {it.by.when}")).join("\n")
  }))
}

pub fn TestFarm.deliver(self, id: Int, buyer: Name, count: Count) {
  @sam.send(Server.deliveries.record(id, buyer, count, march(1)))
}

// The lot's latest recall.
pub fn TestFarm.recall(self, id: Int) -> ShownRecall {
  @lot(id).recalls.last() else panic("that lot has no recall")
}

pub fn TestFarm.seen_recall(self, id: Int) -> Seen<RecallVersion> { recall_seen_by(@sam, id) }

pub fn TestFarm.answer(self, id: Int, delivery_id: Int, recovered: Recovered) {
  @lena.send(Server.recalls.answer(id, @recall(id).id, delivery_id, recovered))
}

pub fn TestFarm.reconfirm(self, id: Int) { @lena.send(Server.slips.reconfirm(@seen(id))) }

pub fn TestFarm.land(self, id: Int, count: Count) {
  @mara.send(Server.slips.record_landing(@seen(id), count))
}

pub fn TestFarm.dry(self, line_id: Str, lifted: Date, returned: Date?) -> Recorded {
  @sam.send(Server.dryings.record(line_id, lifted, returned))
}

// The call that strikes out a drying, as its log now has it.
pub fn TestFarm.striking_out(self, drying_id: Str) -> ExportCall<()> {
  Server.dryings.strike_out(drying_id, Seen.of(drying_seen_by(@sam, drying_id).dates))
}

pub fn TestFarm.strike_out(self, drying_id: Str) { @lena.send(@striking_out(drying_id)) }

pub fn TestFarm.close(self, area_id: Str, first: Date, reopens: Date?) -> Recorded {
  @mara.send(Server.closures.record(area_id, "Heavy rain", first, reopens))
}

pub fn TestFarm.set_wait(self, waiting_days: WaitingDays) {
  was = @mara.send(Server.farm_settings.current())
  _ = @mara.send(Server.farm_settings.update(Edit.of(was, Settings { ..was, waiting_days })))
}

// ## What one person sees, on any farm

pub fn slip_seen_by(person: TestClient, id: Int) -> Seen<ShownSlip> {
  Seen.of(person.send(Server.slips.one(id)).slip)
}

fn lot_seen_by(person: TestClient, slip_id: Int) -> ShownLot {
  person.send(Server.deliveries.of_slip(slip_id))?.lot else panic("nothing was landed on that slip")
}

// The lot's latest recall.
pub fn recall_seen_by(person: TestClient, slip_id: Int) -> Seen<RecallVersion> {
  latest = lot_seen_by(person, slip_id).recalls.last() else panic("that lot has no recall")
  Seen.of(latest.version())
}

fn drying_seen_by(person: TestClient, id: Str) -> LoggedDrying {
  lines = person.send(Server.whiteboard.all()).areas.flat_map(area => area.lines)
  logged = lines.flat_map(line => person.send(Server.drying_log.of_line(line.id)).dryings)
  logged.first_where(it => it.id == id) else panic("there's no such drying")
}

// An entry's recalls, as its log shows them.
pub fn entry_seen_by(person: TestClient, entry: Cause) -> EntryRecalls {
  match entry {
    :drying(id) => drying_seen_by(person, id).recalls
    :closure(id) => {
      logged = person.send(Server.closure_log.all()).closures
      logged.first_where(it => it.id == id)?.recalls else panic("there's no such closure")
    }
    :stopped_release => panic("a stopped release has no entry")
  }
}
