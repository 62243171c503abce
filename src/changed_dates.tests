// A slip whose last drying changes after a yard lead has signed it.
import server/scenarios { move_clock }
import ../share/days { february, march }
import ../share/waiting { DryingDates }
import ./people { invited }
import ./slips
import ./test_farm { Lag, on_farm, race, refusal }
import ./dryings

with scenarios

const unsigned =
  "The line's last drying has changed, and a yard lead has to sign for the new dates."

test "a skipper can't free their own release by backdating the cages' return" {
  on_farm(farm => {
    id = farm.released(farm.a1, march(20))
    lift = farm.dry(farm.a1, march(1), none)
    move_clock(24h * 10)
    _ = farm.sam.send(Server.dryings.record_return(lift.id, march(2)))
    move_clock(24h * 9)
    expect refusal(farm.sam, Server.slips.log_harvest(farm.seen(id), 480)) == unsigned
    expect farm.slip(id).stamp?.headline == "On hold" and farm.slip(id).stamp?.detail == unsigned
  })
}

test "whoever requested or released a slip can't sign again, and nobody signs for stale dates" {
  on_farm(farm => {
    ((hal, _), (max, _)) = (invited("Hal", :yard_lead), invited("Max", :manager))
    id = farm.lena.send(Server.slips.request(farm.a1, 500, march(20), ""))
    hal.send(Server.slips.confirm(farm.seen(id)))
    farm.mara.send(Server.slips.release(farm.seen(id)))
    _ = farm.dry(farm.a1, february(26), february(27))
    signing = Server.slips.reconfirm(farm.seen(id))
    expect refusal(farm.lena, signing) == "You can't approve your own request."

    mara = max.send(Server.people.list()).first_where(it => it.name == "Mara") else never
    max.send(Server.people.set_role(mara.id, :yard_lead))
    expect refusal(farm.mara, signing)
      == "You released it, so another yard lead has to sign for the dates."

    _ = farm.dry(farm.a1, february(28), march(1))
    expect hal.send(signing) fails e and e.code == "changed_elsewhere"
    hal.send(Server.slips.reconfirm(farm.seen(id)))
    expect farm.slip(id).reconfirmed?.handling.last_drying
      == DryingDates { lifted: february(28), returned: march(1) }
  })
}

test "a yard lead who ever signed for new dates can't release the slip as a manager" {
  on_farm(farm => {
    ((hal, hal_id), id) = (invited("Hal", :yard_lead), farm.confirmed(farm.a1, march(20)))
    _ = farm.dry(farm.a1, february(20), february(21))
    hal.send(Server.slips.reconfirm(farm.seen(id)))
    _ = farm.dry(farm.a1, february(26), february(27))
    farm.reconfirm(id)
    farm.mara.send(Server.people.set_role(hal_id, :manager))
    expect refusal(hal, Server.slips.release(farm.seen(id)))
      == "You signed for the dates, so another manager has to release it."
  })
}

test "two yard leads sign for new dates at once, and only one signature is added" (lags: [Lag; 2]) {
  on_farm(farm => {
    (leads, id) = ([farm.lena, invited("Hal", :yard_lead).0], farm.released(farm.a1, march(20)))
    _ = farm.dry(farm.a1, february(26), february(27))
    signing = Server.slips.reconfirm(farm.seen(id))
    answers = race(lags, i => refusal(leads[i], signing))
    expect answers.sorted() == ["", "A yard lead has already signed for this drying."]
    expect farm.slip(id).reconfirmed?.by.name == if answers[0] == "" { "Lena" } else { "Hal" }
  })
}
