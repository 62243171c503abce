import calls { Seen }
import server/scenarios { wait }
import ../share/days { february, march }
import ./test_farm { Lag, on_farm, race, refusal }
import ./slips
import ./dryings
import ./closures

with scenarios

test "a drying voids the unused slips inside its waiting period, however far they had got" {
  on_farm(farm => {
    affected = [
      farm.released(farm.a1, march(1)),
      farm.confirmed(farm.a1, march(8)),
      farm.requested(farm.a1, march(14)),
    ]
    spared = [farm.released(farm.a1, march(15)), farm.released(farm.a2, march(2))]
    expect farm.dry(farm.a1, february(28), march(1)).voided == affected
    expect spared.all(id => farm.slip(id).stage is :released)

    stamp = farm.slip(affected[0]).stamp else never
    expect stamp.headline == "Void: line dried" and stamp.by?.name == "Sam"
    expect stamp.detail
      == "The cages went back in the water on Mon Mar 1. The 14-day wait allows no harvest before Mon Mar 15."
    expect refusal(farm.sam, Server.slips.log_harvest(farm.seen(affected[0]), 500))
      == "This slip is void. {stamp.detail}"
  })
}

test "yesterday's harvest can still be logged after today's drying and closure" {
  on_farm(farm => {
    id = farm.released(farm.a1, march(1))
    wait(24h)
    expect farm.dry(farm.a1, march(2), none).voided.is_empty()
    expect farm.close(farm.cove, march(2), none).voided.is_empty()
    expect refusal(farm.sam, Server.slips.log_harvest(farm.seen(id), 500)) == ""
  })
}

test "while cages are up, later slips are held, and the return voids each or sends it to a yard lead" {
  on_farm(farm => {
    ids = [14, 16, 17].map(day => farm.confirmed(farm.a1, march(day)))
    lift = farm.dry(farm.a1, march(1), none)
    expect lift.voided == [ids[0]]
    expect refusal(farm.mara, Server.slips.release(farm.seen(ids[2])))
      == "The cages have been up since Mon Mar 1, and aren't recorded as back."

    wait(48h)
    expect farm.sam.send(Server.dryings.record_return(lift.id, march(3))).voided == [ids[1]]
    farm.reconfirm(ids[2])
    expect refusal(farm.mara, Server.slips.release(farm.seen(ids[2]))) == ""
  })
}

test "a closure voids the unused slips for its days, on every line of its area" {
  on_farm(farm => {
    affected = [farm.released(farm.a1, march(3)), farm.requested(farm.a2, march(4))]
    (earlier, later) = (farm.released(farm.a1, march(2)), farm.released(farm.a2, march(5)))
    elsewhere = farm.released(farm.b1, march(3))
    expect farm.close(farm.cove, march(3), march(5)).voided == affected
    stamp = farm.slip(affected[0]).stamp else never
    expect stamp.headline == "Void: area closed"
    expect stamp.detail == "Mill Cove is closed from Wed Mar 3 through Thu Mar 4: Heavy rain"

    expect farm.close(farm.cove, march(3), none).voided == [later]
    expect farm.slip(affected[0]).stamp == stamp
    expect [earlier, elsewhere].all(id => farm.slip(id).stage is :released)
  })
}

test "a longer waiting period voids the slips that are now inside it" {
  on_farm(farm => {
    _ = farm.dry(farm.a1, february(14), february(15))
    (inside, outside) = (farm.released(farm.a1, march(7)), farm.released(farm.a1, march(8)))
    farm.set_wait(21)
    expect farm.slip(inside).stamp?.headline == "Void: longer wait"
    expect farm.slip(outside).stage is :released
    farm.set_wait(7)
    expect farm.slip(inside).stage is :voided
  })
}

test "striking out a drying or reopening an area frees the days, but brings no slip back" {
  on_farm(farm => {
    ids = [farm.released(farm.a1, march(2)), farm.released(farm.b1, march(2))]
    (drying, closure) = (farm.dry(farm.a1, march(1), none), farm.close(farm.pond, march(2), none))
    farm.strike_out(drying.id)
    farm.mara.send(Server.closures.reopen(closure.id))
    expect ids.all(id => farm.slip(id).stage is :voided)
    expect farm.slip(farm.released(farm.a1, march(2))).release_number == 3
    expect farm.slip(farm.released(farm.b1, march(2))).release_number == 4
  })
}

test "if a release and a drying race, the slip ends up void either way" (lags: [Lag; 2]) {
  on_farm(farm => {
    id = farm.confirmed(farm.a1, march(2))
    releasing = Server.slips.release(farm.seen(id))
    lifting = Server.dryings.record(farm.a1, march(1), none)
    answers = race(lags, i => {
      if i == 0 { refusal(farm.mara, releasing) } else { refusal(farm.sam, lifting) }
    })

    expect answers[1] == "" and farm.slip(id).stage is :voided
    expect answers[0].starts_with("This slip is void.") == (farm.slip(id).release_number is none)
  })
}

test "the stamp names the drying that voided the slip, even if an older one was left open" {
  on_farm(farm => {
    id = farm.requested(farm.a1, march(10))
    expect farm.dry(farm.a1, february(1), none).voided.is_empty()
    expect farm.dry(farm.a1, february(27), february(28)).voided == [id]
    expect farm.slip(id).stamp?.detail.ends_with("before Sun Mar 14.") == true
  })
}
