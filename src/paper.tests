// What goes on paper. These run in Chromium, with the page's print styles.
import calls { Edit }
import test_tabs { BrowserTab, css }
import server/scenarios { wait }
import ../share/days { february, march }
import ./ink
import ./slips
import ./test_farm { on_farm, TestFarm }
import ./farm
import ./closures
import ./farm_settings { Settings }
import ./people

with scenarios, test_tabs

// In pixels, this much fits inside the margins of both A4 and Letter paper.
const sheet_width = 700
const sheet_height = 960

// Opens a slip as it's printed, and checks that nothing runs off the sheet.
fn printed(farm: TestFarm, id: Int) -> BrowserTab {
  tab = farm.sam.open_tab("/slips/{id}")
  tab.resize(sheet_width, sheet_height)
  tab.set_printing(true)
  expect tab.texts(css("nav, button, a, h1")).is_empty()
  for part in tab.bounding_boxes(css(".paper, .paper *")) {
    expect 0.0 <= part.x and part.x + part.width <= F64(sheet_width)
    expect 0.0 <= part.y and part.y + part.height <= F64(sheet_height)
  }

  tab
}

// The stamp's lines, once it's known to be large and dark enough to read, and to hide no box.
fn stamp_on(tab: BrowserTab) -> List<Text> {
  headline = tab.bounding_box(css(".stamp strong"))
  expect headline.height >= 24.0
  expect ink.faint_stamp_styles() == []
  expect not tab.bounding_boxes(css(".paper dd, .autograph")).any(it => it.overlaps(headline))
  tab.texts(css(".stamp > *"))
}

test "a printed release has its number, its day, its dates and three signatures" {
  on_farm(farm => {
    _ = farm.dry(farm.a1, february(9), february(11))
    id = farm.requested(farm.a1, march(3))
    for _ in 0..2 { _ = farm.released(farm.a2, march(2)) }
    wait(1h)
    farm.lena.send(Server.slips.confirm(farm.seen(id)))
    wait(1h)
    farm.mara.send(Server.slips.release(farm.seen(id)))

    tab = printed(farm, id)
    expect tab.texts(css(".farm-name, .paper h2, .serial > *"))
      == ["Oyster farm", "Harvest release", "No. 0003", "Slip 1"]
    expect tab.texts(css(".large dd")) == ["A1", "Mill Cove", "500", "Wed Mar 3, 2027"]
    expect tab.texts(css(".handling dd"))
      == ["Feb 9, 2027", "Feb 11, 2027", "14 days", "Feb 25, 2027"]
    expect tab.texts(css(".signatures b")) == ["1. Crew", "2. Yard lead", "3. Manager"]
    expect tab.texts(css(".autograph")) == ["Sam", "Lena", "Mara"]
    expect tab.texts(css(".signatures small"))
      == ["Mar 1, 2027, 4:00 AM", "Mar 1, 2027, 5:00 AM", "Mar 1, 2027, 6:00 AM"]
    expect tab.count(css(".stamp")) == 0
    expect tab.has_text(css(".small-print"), "Good only on Wed Mar 3, 2027.")
  })
}

test "a printed release keeps its first signatures and dates, and adds the latest for new dates" {
  on_farm(farm => {
    _ = farm.dry(farm.a1, february(9), february(11))
    id = farm.released(farm.a1, march(20))
    _ = farm.dry(farm.a1, february(20), february(21))
    farm.reconfirm(id)
    _ = farm.dry(farm.a1, february(26), february(27))
    wait(1h)
    people.invited("Hal", :yard_lead).0.send(Server.slips.reconfirm(farm.seen(id)))

    tab = printed(farm, id)
    expect tab.texts(css(".autograph")) == ["Sam", "Lena", "Mara"]
    expect tab.texts(css(".paper > .handling dd"))
      == ["Feb 9, 2027", "Feb 11, 2027", "14 days", "Feb 25, 2027"]
    expect tab.texts(css(".signed-again p > *"))
      == ["Yard lead, for the new dates", "Hal", "Mar 1, 2027, 5:00 AM"]
    expect tab.texts(css(".signed-again dd"))
      == ["Feb 26, 2027", "Feb 27, 2027", "14 days", "Mar 13, 2027"]
    expect tab.count(css(".stamp, .correction")) == 0
  })
}

test "a printed request can't be mistaken for a release" {
  on_farm(farm => {
    tab = printed(farm, farm.confirmed(farm.a1, march(3)))
    expect tab.texts(css(".paper h2, .serial b")) == ["Harvest request", "No. ____"]
    expect tab.texts(css(".signatures small")).last() == "Not signed"
    expect tab.is_visible("Not a release until it has all three signatures.")
  })
}

test "a printed release that's void or on hold keeps its stamp" {
  on_farm(farm => {
    (dried, held) = (farm.released(farm.a1, march(3)), farm.released(farm.a1, march(20)))
    closed = farm.released(farm.b1, march(3))
    _ = farm.dry(farm.a1, march(1), none)
    _ = farm.close(farm.pond, march(3), march(4))
    stamps: List<(Int, List<Text>)> = [
      (
        dried,
        [
          "Void: line dried",
          "The cages were lifted on Mon Mar 1. The 14-day wait allows no harvest before Mon Mar 15.",
          "Sam, Mar 1, 2027, 4:00 AM",
        ],
      ),
      (
        closed,
        [
          "Void: area closed",
          "Salt Pond is closed on Wed Mar 3: Heavy rain",
          "Mara, Mar 1, 2027, 4:00 AM",
        ],
      ),
      (held, ["On hold", "The cages have been up since Mon Mar 1, and aren't recorded as back."]),
    ]

    for (id, stamp) in stamps {
      tab = printed(farm, id)
      expect stamp_on(tab) == stamp
      expect tab.texts(css(".small-print")) == ["Don't harvest on this slip."]
    }
  })
}

fn name_farm(farm: TestFarm, name: Str) {
  was = farm.mara.send(Server.farm_settings.current())
  _ = farm.mara.send(Server.farm_settings.update(Edit.of(was, Settings { ..was, name })))
}

test "a long farm name doesn't push the release's number off the sheet" {
  on_farm(farm => {
    name_farm(farm, "W".repeat(60))
    expect printed(farm, farm.released(farm.a1, march(3))).texts(css(".serial b")) == ["No. 0001"]
  })
}

type Fate = stands | held | changed | dried | closed | landed | harvested

test "with every text at its longest, a release fits one sheet, whatever becomes of it" {
  set_time_limit(4m)
  (fate, name, words) = (each(Fate.all), "W".repeat(60), "W".repeat(120))
  is_signed_again = each(false, true)
  on_farm(farm => {
    name_farm(farm, name)
    for person in farm.mara.send(Server.people.list()) {
      _ = farm.mara.send(Server.people.rename(person.id, Edit.of(person.name, name)))
    }

    area = farm.mara.send(Server.farm.add_area(name))
    line = farm.mara.send(Server.farm.add_line(area, name))
    id = farm.sam.send(Server.slips.request(line, 1_000_000, march(1), words))
    farm.lena.send(Server.slips.confirm(farm.seen(id)))
    farm.mara.send(Server.slips.release(farm.seen(id)))
    if is_signed_again {
      _ = farm.dry(line, february(1), february(2))
      farm.reconfirm(id)
    }

    farm.set_wait(13)  // This adds a correction.
    match fate {
      :stands => {}
      :held => _ = farm.dry(line, february(3), none)
      :changed => _ = farm.dry(line, february(3), february(4))
      :dried => _ = farm.dry(line, february(27), february(28))
      :closed | :landed =>
        _ = farm.mara.send(Server.closures.record(area, words, march(1), march(4)))
      :harvested => farm.sam.send(Server.slips.log_harvest(farm.seen(id), 1_000_000))
    }

    if fate is :landed { farm.land(id, 1_000_000) }
    tab = printed(farm, id)
    expect tab.texts(css(".autograph")) == [name, name, name]
    if fate is :landed {
      expect tab.texts(css(".landing > *"))
        == ["Landed on a stopped release", "1,000,000", name, "Mar 1, 2027, 4:00 AM"]
    }

    if is_signed_again { expect tab.texts(css(".signed-again span")) == [name] }
    if fate is not :stands { expect stamp_on(tab)[1] == farm.slip(id).stamp?.detail }
    if fate is :closed | :landed {
      expect stamp_on(tab)[1] == "{name} is closed from Mon Mar 1 through Wed Mar 3: {words}"
    }
  })
}

test "deliveries and a recall leave a slip's paper as it was" {
  on_farm(farm => {
    id = farm.harvested(farm.a1)
    before = printed(farm, id).screen()
    farm.deliver(id, "The Pearl", 200)
    _ = farm.dry(farm.a1, february(15), february(16))
    tab = printed(farm, id)
    expect tab.screen() == before and not before.contains("undelivered")
  })
}
