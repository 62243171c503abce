// The farm that most scenes begin with. It waits 14 days, and today is Monday, March 1, 2027.
import calls { ExportCall, Seen }
import time { Date }
import server/scenarios { TestClient }
import ./farm
import ./main { play }
import ./people { invited }
import ./shown_slip { ShownSlip }
import ./slips

pub data TestFarm {
  sam: TestClient,   // a skipper
  lena: TestClient,  // a yard lead
  mara: TestClient,  // a manager

  // These are ids. Mill Cove has the lines A1 and A2, and Salt Pond has B1.
  cove: Text,
  pond: Text,
  a1: Text,
  a2: Text,
  b1: Text,
}

pub fn on_farm(scene: fn(TestFarm)) { play(() => scene(set_up_farm())) }

pub fn set_up_farm() -> TestFarm {
  (mara, _) = invited("Mara", :manager)
  cove = mara.send(Server.farm.add_area("Mill Cove"))
  pond = mara.send(Server.farm.add_area("Salt Pond"))
  a1 = mara.send(Server.farm.add_line(cove, "A1"))
  a2 = mara.send(Server.farm.add_line(cove, "A2"))
  b1 = mara.send(Server.farm.add_line(pond, "B1"))
  TestFarm {
    sam: invited("Sam").0,
    lena: invited("Lena", :yard_lead).0,
    mara,
    cove,
    pond,
    a1,
    a2,
    b1,
  }
}

// Returns what the person is told, or "" if the call succeeds.
pub fn refusal<T: Owned>(person: TestClient, call: ExportCall<T>) -> Text {
  _ = person.send(call) catch error { return error.message }
  ""
}

// Sam asks for 500 oysters. This returns the slip's id.
pub fn TestFarm.requested(self, line_id: Str, day: Date) -> Int {
  @sam.send(Server.slips.request(line_id, 500, day, ""))
}

pub fn TestFarm.slip(self, id: Int) -> ShownSlip { @sam.send(Server.slips.one(id)).slip }
pub fn TestFarm.seen(self, id: Int) -> Seen<ShownSlip> { Seen.of(@slip(id)) }

pub fn TestFarm.confirmed(self, line_id: Str, day: Date) -> Int {
  id = @requested(line_id, day)
  @lena.send(Server.slips.confirm(@seen(id)))
  id
}

pub fn TestFarm.released(self, line_id: Str, day: Date) -> Int {
  id = @confirmed(line_id, day)
  @mara.send(Server.slips.release(@seen(id)))
  id
}
