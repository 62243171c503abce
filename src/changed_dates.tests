// A slip whose last drying changes after a yard lead has signed it.
import calls { Edit, Seen }
import test_tabs { css }
import extra/data_table { Query }
import server/scenarios { TestClient, move_clock }
import ../share/days { february, march }
import ../share/waiting { DryingDates }
import ./main { restart }
import ./people { invited }
import ./shown_slip { ShownSlip }
import ./slips
import ./test_farm { Lag, on_farm, race, refusal }
import ./dryings
import ./logbook

with scenarios, test_tabs

const unsigned =
  "The line's last drying has changed, and a yard lead has to sign for the new dates."

test "a skipper can't free their own release by backdating the cages' return" {
  on_farm(farm => {
    id = farm.released(farm.a1, march(20))
    lift = farm.dry(farm.a1, march(1), none)
    move_clock(24h * 10)
    _ = farm.sam.send(Server.dryings.record_return(lift.id, march(2)))
    move_clock(24h * 9)
    expect refusal(farm.sam, Server.slips.log_harvest(farm.seen(id), 480)) == unsigned
    expect farm.slip(id).stamp?.headline == "On hold" and farm.slip(id).stamp?.detail == unsigned
  })
}

// The slips that this person's first screen asks them to act on.
fn to_do(person: TestClient) -> List<Text> {
  person.open_tab("/").texts(css(".stub:has(.to-do) small"))
}

test "a release waits for a yard lead once its cages are back, and keeps all that it had" {
  on_farm(farm => {
    ((hal, _), id) = (invited("Hal", :yard_lead), farm.released(farm.a1, march(20)))
    (as_released, lift) = (farm.slip(id), farm.dry(farm.a1, march(1), none))
    expect refusal(farm.lena, Server.slips.reconfirm(farm.seen(id)))
      == "The cages have been up since Mon Mar 1, and aren't recorded as back."
    expect to_do(farm.lena).is_empty()

    move_clock(24h * 10)
    _ = farm.sam.send(Server.dryings.record_return(lift.id, march(2)))
    for lead in [farm.lena, hal] { expect to_do(lead) == ["Slip 1, Sam"] }
    sam = farm.sam.open_tab("/")
    expect sam.has_text(css(".alert"), "Don't use release No. 0001 for A1. {unsigned}")
    expect sam.texts(css(".tray-with_yard .small-stamp")) == ["On hold"]
    signing = Server.slips.reconfirm(farm.seen(id))
    for person in [farm.sam, farm.mara] {
      expect to_do(person).is_empty()
      expect refusal(person, signing) == "Only a yard lead can sign for the handling dates."
    }

    hal.send(signing)
    restart()
    again = farm.slip(id).reconfirmed else never
    expect farm.slip(id) == ShownSlip { ..as_released, reconfirmed: again }
    expect again.by.name == "Hal" and again.handling.eligible_day() == march(16)
    expect again.handling.last_drying == DryingDates { lifted: march(1), returned: march(2) }
    expect to_do(farm.lena).is_empty()

    move_clock(24h * 9)
    farm.sam.send(Server.slips.log_harvest(farm.seen(id), 480))
    sheet = farm.sam.send(Server.logbook.sheet(Query {}))
    expect sheet.lines()[0].ends_with(",Signed again by")
    expect sheet.lines()[1]
      == "1,1,2027-03-20,A1,Mill Cove,500,480,2027-03-01,2027-03-02,14,Sam,Lena,Mara,Harvested,480 landed.,,No drying and a 14-day wait,Hal"
  })
}

test "only a change of last drying holds a slip, and only for as long as it counts" {
  on_farm(farm => {
    id = farm.confirmed(farm.a1, march(20))
    signed = farm.dry(farm.a1, february(26), february(27))
    expect refusal(farm.mara, Server.slips.release(farm.seen(id))) == unsigned
    farm.reconfirm(id)
    farm.mara.send(Server.slips.release(farm.seen(id)))
    expect farm.slip(id).release_number == 1

    _ = farm.dry(farm.a1, february(1), february(2))
    farm.set_wait(16)
    free = farm.slip(id)
    expect free.stamp is none and to_do(farm.lena).is_empty()

    mistake = farm.dry(farm.a1, march(1), march(1))
    expect farm.slip(id).stamp?.detail == unsigned
    farm.strike_out(mistake.id)
    expect farm.slip(id) == free

    // Striking out the signed drying is a change too.
    farm.strike_out(signed.id)
    expect farm.slip(id).stamp?.detail == unsigned
  })
}

test "a release can be signed for after its day, but an expired slip can't" {
  on_farm(farm => {
    (released, expired) = (farm.released(farm.a1, march(1)), farm.confirmed(farm.a1, march(1)))
    move_clock(24h)
    expect farm.dry(farm.a1, february(10), february(12)).voided.is_empty()
    expect refusal(farm.sam, Server.slips.log_harvest(farm.seen(released), 500)) == unsigned
    expect farm.sam.open_tab("/").has_text(css(".alert"), "log that once they've signed.")
    expect to_do(farm.lena) == ["Slip 1, Sam"]
    farm.reconfirm(released)
    farm.sam.send(Server.slips.log_harvest(farm.seen(released), 500))

    expect farm.slip(expired).stage is :expired and not farm.slip(expired).is_held
    expect refusal(farm.lena, Server.slips.reconfirm(farm.seen(expired)))
      == "This slip expired when its day passed."
  })
}

test "a slip that waits for a yard lead can't be declined, but can be voided or withdrawn" {
  on_farm(farm => {
    ids = [20, 21].map(day => farm.confirmed(farm.a1, march(day)))
    _ = farm.dry(farm.a1, february(26), february(27))
    declining = Server.slips.decline(farm.seen(ids[0]), "Too small")
    expect farm.lena.send(declining) fails e and e.kind is :forbidden
    expect refusal(farm.mara, declining) == unsigned
    farm.sam.send(Server.slips.withdraw(farm.seen(ids[0])))
    expect farm.close(farm.cove, march(20), none).voided == [ids[1]]
    expect to_do(farm.lena).is_empty()
  })
}

test "whoever requested or released a slip can't sign again, and nobody signs for stale dates" {
  on_farm(farm => {
    ((hal, _), (max, _)) = (invited("Hal", :yard_lead), invited("Max", :manager))
    id = farm.lena.send(Server.slips.request(farm.a1, 500, march(20), ""))
    hal.send(Server.slips.confirm(farm.seen(id)))
    farm.mara.send(Server.slips.release(farm.seen(id)))
    _ = farm.dry(farm.a1, february(26), february(27))
    signing = Server.slips.reconfirm(farm.seen(id))
    expect refusal(farm.lena, signing) == "You can't approve your own request."

    mara = max.send(Server.people.list()).first_where(it => it.name == "Mara") else never
    max.send(Server.people.set_role(mara.id, :yard_lead))
    expect refusal(farm.mara, signing)
      == "You released it, so another yard lead has to sign for the dates."

    _ = farm.dry(farm.a1, february(28), march(1))
    expect hal.send(signing) fails e and e.code == "changed_elsewhere"
    hal.send(Server.slips.reconfirm(farm.seen(id)))
    expect farm.slip(id).reconfirmed?.handling.last_drying
      == DryingDates { lifted: february(28), returned: march(1) }
  })
}

test "a yard lead who ever signed for new dates can't release the slip as a manager" {
  on_farm(farm => {
    ((hal, hal_id), id) = (invited("Hal", :yard_lead), farm.confirmed(farm.a1, march(20)))
    _ = farm.dry(farm.a1, february(20), february(21))
    hal.send(Server.slips.reconfirm(farm.seen(id)))
    _ = farm.dry(farm.a1, february(26), february(27))
    farm.reconfirm(id)
    farm.mara.send(Server.people.set_role(hal_id, :manager))
    expect refusal(hal, Server.slips.release(farm.seen(id)))
      == "You signed for the dates, so another manager has to release it."
  })
}

test "a yard lead who is renamed keeps the old name on their first signature" {
  on_farm(farm => {
    id = farm.released(farm.a1, march(1))
    lena = farm.mara.send(Server.people.list()).first_where(it => it.name == "Lena") else never
    _ = farm.mara.send(Server.people.rename(lena.id, Edit.of("Lena", "Lena Ruiz")))
    _ = farm.dry(farm.a1, february(10), february(11))
    farm.reconfirm(id)
    expect farm.sam.open_tab("/slips/{id}").texts(css(".autograph")) == ["Sam", "Lena", "Mara"]
    expect farm.sam.send(Server.logbook.sheet(Query {})).lines()[1]
      == "1,1,2027-03-01,A1,Mill Cove,500,,2027-02-10,2027-02-11,14,Sam,Lena,Mara,Released,,,No drying and a 14-day wait,Lena Ruiz"
  })
}

test "two yard leads sign for new dates at once, and only one signature is added" (lags: [Lag; 2]) {
  on_farm(farm => {
    (leads, id) = ([farm.lena, invited("Hal", :yard_lead).0], farm.released(farm.a1, march(20)))
    _ = farm.dry(farm.a1, february(26), february(27))
    signing = Server.slips.reconfirm(farm.seen(id))
    answers = race(lags, i => refusal(leads[i], signing))
    expect answers.sorted() == ["", "A yard lead has already signed for this drying."]
    expect farm.slip(id).reconfirmed?.by.name == if answers[0] == "" { "Lena" } else { "Hal" }
  })
}
