import test_tabs { BrowserTab, becomes_true, css }
import server/scenarios { move_clock, wait }
import ../share/days { february, march }
import ./slips
import ./test_farm { on_farm }

with scenarios, test_tabs

fn slip_ids(tab: BrowserTab, within: Str) -> List<Int> {
  tab.texts(css("{within} small")).map(text => text.cut(',').0["Slip ".size..].to_int() else never)
}

test "each slip is in the tray of whoever has it, and each person sees their own work" {
  on_farm(farm => {
    (overdue, _expired) = (farm.released(farm.a1, march(1)), farm.requested(farm.a1, march(1)))
    (later, sooner) = (farm.requested(farm.a1, march(9)), farm.requested(farm.a2, march(2)))
    lenas = farm.lena.send(Server.slips.request(farm.a1, 70, march(10), ""))
    confirmed = farm.confirmed(farm.a1, march(2))
    released = [2, 2, 3].map(day => farm.released(farm.a1, march(day)))
    landed = farm.released(farm.a2, march(2))
    wait(24h)
    farm.sam.send(Server.slips.log_harvest(farm.seen(landed), 400))
    _ = farm.dry(farm.b1, march(2), none)

    sam = farm.sam.open_tab("/")
    expect slip_ids(sam, ".tray-with_yard") == [sooner, later, lenas]
    expect slip_ids(sam, ".tray-with_manager") == [confirmed]
    expect slip_ids(sam, ".tray-released") == [overdue] + released
    expect slip_ids(sam, ".finished") == [landed]
    expect sam.texts(css(".tray .badge")) == ["3", "1", "4"]
    expect sam.texts(css(".tray .serial")) == ["No. 0001", "No. 0002", "No. 0003", "No. 0004"]
    expect sam.texts(css(".stats dd")) == ["3", "1,000", "2 of 3", "1"]
    expect sam.texts(css(".tray-with_yard .typed b")) == ["A2", "500", "A1", "500", "A1", "70"]
    expect sam.texts(css(".tray-with_yard .when")) == ["Today", "Tue Mar 9", "Wed Mar 10"]

    expect slip_ids(farm.lena.open_tab("/"), ".stub:has(.to-do)") == [sooner, later, overdue]
    expect slip_ids(farm.mara.open_tab("/"), ".stub:has(.to-do)") == [confirmed, overdue]
  })
}

test "a skipper hears at once that a release of theirs is void" {
  on_farm(farm => {
    _ = farm.released(farm.a1, march(1))
    tab = farm.sam.open_tab("/")
    _ = farm.close(farm.cove, march(1), none)
    expect becomes_true(15s, () => tab.is_visible("Don't use release No. 0001 for A1."))
    expect tab.texts(css(".stats dd")) == ["0", "0", "1 of 3", "0"]
    expect farm.lena.open_tab("/").count(css(".alert")) == 0
  })
}

test "a skipper is warned off a release that's on hold, which isn't counted as going out" {
  on_farm(farm => {
    _ = farm.released(farm.a1, march(1))
    _ = farm.dry(farm.a1, february(1), none)
    tab = farm.sam.open_tab("/")
    expect tab.is_visible("Don't use release No. 0001 for A1.") and tab.is_visible("On hold")
    expect tab.texts(css(".stats dd")) == ["0", "0", "2 of 3", "1"]
  })
}

test "a skipper whose release was voided while they were out is warned the next morning" {
  on_farm(farm => {
    _ = farm.released(farm.a1, march(1))
    _ = farm.close(farm.cove, march(1), none)
    wait(24h)
    tab = farm.sam.open_tab("/")
    expect tab.is_visible("Don't use release No. 0001 for A1.")
    expect tab.has_text(css(".alert"), "If you've already harvested on it, tell a manager.")
  })
}

type Stop = drying | closure | longer_wait | manager_withdraws | skipper_withdraws
type DayOfMarch = Int where 1 <= it <= 12

// The paper copy may have been used, however the release was stopped and whenever that was.
test "a skipper is warned until a week after both the release's day and its stop" (
  stop: Stop,
  day: DayOfMarch,
  stopped_on: DayOfMarch,
) {
  on_farm(farm => {
    _ = farm.dry(farm.a1, february(14), february(15))
    (id, _never_released) =
      (farm.released(farm.a1, march(day)), farm.requested(farm.a1, march(day)))
    move_clock(24h * (stopped_on - 1))
    match stop {
      :drying => _ = farm.dry(farm.a1, march(1), march(1))
      :closure => _ = farm.close(farm.cove, march(1), none)
      :longer_wait => farm.set_wait(30)
      :manager_withdraws => farm.mara.send(Server.slips.withdraw(farm.seen(id)))
      :skipper_withdraws => farm.sam.send(Server.slips.withdraw(farm.seen(id)))
    }

    last_warned = if stop is :skipper_withdraws { day } else { max(day, stopped_on) + 7 }
    for today in stopped_on..=20 {
      times_listed = farm.sam.send(Server.desk.current()).slips.count(it => it.id == id)
      expect (today, times_listed) == (today, if today <= last_warned { 1 } else { 0 })
      if today == last_warned { expect farm.sam.open_tab("/").count(css(".alert")) == 1 }
      move_clock(24h)
    }
  })
}
