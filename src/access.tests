import calls { Seen }
import server/access_test { Customer }
import server/scenarios { TestClient, anonymous }
import server/two_worlds
import ../share/days { february, march }
import ./account { signed_in }
import ./closures
import ./deliveries
import ./entry_recalls { EntryVersion }
import ./farm
import ./main { play }
import ./people { invited }
import ./recalls
import ./sample
import ./slips
import ./dryings
import ./test_farm { entry_seen_by, recall_seen_by, slip_seen_by }

// The whole crew works on the same records, so every route is shared. What's left to test is that
// visitors, people who have left and lower roles are refused. This finds each export by itself.
test "each route refuses those who may not use it" with scenarios {
  set_time_limit(5m)
  access_test.run(play, set_up_users, [:shared("/*")])
}

// This plays a scene twice, changing only a secret, and fails if any route then sends an outsider
// something different.
test "only a manager can tell what someone's email address is" with scenarios {
  set_time_limit(5m)
  two_worlds.run(play, worlds => {
    (manager, (bo, _)) = (signed_in("manager"), invited("bo", :yard_lead))
    _ = worlds.secretly_either(
      owner: manager,
      outsiders: [bo, anonymous()],
      () => manager.post_call(Server.people.invite("Ann", "ann@example.com", :skipper)),
      () => manager.post_call(Server.people.invite("Ann", "amy@example.com", :skipper)),
    )

    // The test can't find these calls by itself.
    for outsider in [bo, anonymous()] {
      _ = outsider.post_call(Server.sample.load())
      _ = outsider.post_call(Server.deliveries.record(1, "The Pearl", 1, march(1)))
      _ = outsider.post_call(Server.deliveries.strike_out(1, 0))
      _ = outsider.post_call(Server.recalls.answer(1, 0, 0, 0))
      version = EntryVersion { entry: :closure("unknown"), ended: 0, revision: 1 }
      _ = outsider.post_call(Server.recalls.clear_entry(Seen.of(version), "A mistake"))
    }
  })
}

const only_for_managers = """
  /_calls/people/* /_calls/sample/* /_calls/farm/* /_calls/farm_settings/*
  /_calls/closures/record /_calls/closures/reopen /_calls/slips/record_landing
  /_calls/recalls/close /_calls/recalls/clear /_calls/recalls/clear_entry
  """

// The test's own `leavers` may use whatever is shared, so someone who has left is listed as
// refused.
const all_but_signing_in = """
  /_calls/* except /_calls/account/sign_in /_calls/reset/* /_calls/session /_calls/sign_out
  /_calls/live
  """

// This is called for each of two skippers, on one server.
fn set_up_users(name: Str) -> Customer {
  ((skipper, _), (signed_out, _)) = (invited(name), invited("old-{name}"))
  expect signed_out.post("/_calls/sign_out", "").status() == 204
  ((lead, _), (leaver, leaver_id)) =
    (invited("lead-{name}", :yard_lead), invited("left-{name}", :yard_lead))
  manager = signed_in("manager")
  manager.send(Server.people.set_disabled(leaver_id, true))

  // The test can't be relied on to get a slip this far by itself.
  area = manager.send(Server.farm.add_area("{name}'s cove"))
  line = manager.send(Server.farm.add_line(area, "{name}'s line"))
  id = skipper.send(Server.slips.request(line, 500, march(2), ""))
  lead.send(Server.slips.confirm(slip_seen_by(lead, id)))
  manager.send(Server.slips.release(slip_seen_by(manager, id)))
  _ = skipper.send(Server.dryings.record(line, february(1), february(2)))
  lead.send(Server.slips.reconfirm(slip_seen_by(lead, id)))
  unwanted = skipper.send(Server.slips.request(line, 500, march(3), ""))
  lead.send(Server.slips.decline(slip_seen_by(lead, unwanted), "Too small"))
  stopped = skipper.send(Server.slips.request(line, 500, march(1), ""))
  lead.send(Server.slips.confirm(slip_seen_by(lead, stopped)))
  manager.send(Server.slips.release(slip_seen_by(manager, stopped)))
  skipper.send(Server.slips.withdraw(slip_seen_by(skipper, stopped)))
  manager.send(Server.slips.record_landing(slip_seen_by(manager, stopped), 480))
  for _ in 0..2 {
    manager.send(Server.deliveries.record(stopped, "The Pearl", 10, march(1)))
  }

  manager.send(Server.deliveries.strike_out(stopped, 1))
  lead.send(Server.recalls.answer(stopped, 0, 0, 5))
  manager.send(Server.recalls.clear(recall_seen_by(manager, stopped), "Stopped by mistake"))
  mistake = manager.send(Server.closures.record(area, "A mistake", march(1), march(2)))
  offer = entry_seen_by(manager, :closure(mistake.id)).offer else never
  _ = manager.send(Server.recalls.clear_entry(Seen.of(offer), "Wrong area"))
  _ = manager.send(Server.closures.record(area, "Rain", march(1), march(2)))
  lead.send(Server.recalls.answer(stopped, 2, 0, 5))
  manager.send(Server.recalls.close(recall_seen_by(manager, stopped), 0))
  Customer {
    people: [skipper],
    staff: [copy manager, copy lead],
    staff_only: [only_for_managers],
    refused: [
      (signed_out, "/_calls/account/me"),
      (lead, only_for_managers),
      (leaver, all_but_signing_in),
    ],
  }
}
