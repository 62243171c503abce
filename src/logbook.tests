import calls { Edit }
import test_tabs { becomes_true, css }
import unicode
import server/scenarios
import ../share/days { february, march }
import ../share/inputs { Name }
import ./farm
import ./records { Line }
import ./slips
import ./test_farm { TestFarm, on_farm }

with scenarios, test_tabs

fn write_three_slips(farm: TestFarm) {
  _ = farm.dry(farm.a2, february(1), february(2))
  _ = farm.sam.send(Server.slips.request(farm.b1, 9000, march(9), ""))
  farm.sam.send(Server.slips.log_harvest(farm.seen(farm.released(farm.a2, march(1))), 450))
  _ = farm.lena.send(Server.slips.request(farm.a1, 1200, march(4), "=1+1"))
  _ = farm.close(farm.pond, march(1), none)
}

test "the logbook lists every slip, and can be sorted, searched and filtered" {
  on_farm(farm => {
    tab = farm.sam.open_tab("/logbook")
    expect tab.is_visible("No slips have been written yet.")
    write_three_slips(farm)
    tab.reload()
    expect tab.texts(css("tbody .badge")) == ["With the yard lead", "Harvested", "Void"]
    expect tab.texts(css("tbody tr:nth-child(2) td")) == [
      "Slip 2", "No. 0001", "Mon Mar 1, 2027", "A2", "Mill Cove", "500", "450", "Sam", "Harvested",
    ]

    tab.click(css("th button", text: "Harvest day"))
    expect tab.texts(css(".row-link")) == ["Slip 2", "Slip 3", "Slip 1"]
    for (order, first) in [("line", "Slip 3"), ("-release", "Slip 2"), ("-count", "Slip 1")] {
      tab.visit("/logbook?sort={order}")
      expect tab.texts(css(".row-link"))[0] == first
    }

    tab.visit("/logbook?search=mill+sam")
    expect tab.texts(css(".row-link")) == ["Slip 2"]
    void_only = Query {}.with_filter_value("stage", "voided")
    expect farm.sam.send(Server.logbook.page(void_only)).rows.map(row => row.id) == [1]
  })
}

// The ids of the slips that a search lists, which have to be the same in its CSV.
fn searched(farm: TestFarm, search: Str) -> List<Int> {
  query = Query { search, sort: "id" }
  ids = farm.sam.send(Server.logbook.page(query)).rows.map(row => row.id)
  rows = farm.sam.send(Server.logbook.sheet(query)).lines()[1..].map(row => Text(row.cut(',').0))
  expect rows == ids.map(id => "{id}")
  ids
}

test "a search for a day, a slip or a line lists just its slips" {
  on_farm(farm => {
    lines = [1, 2, 12].map(number => {
      id = farm.mara.send(Server.farm.add_line(farm.cove, "Cove {number}"))
      _ = farm.requested(id, march(number))
      id
    })

    for search in [
      "Mar 1", "mon mar 1", "Mar 1, 2027", "Mon Mar 1, 2027", "2027-03-01", "Slip 1", "cove 1",
    ] {
      expect (search, searched(farm, search)) == (search, [1])
    }

    expect searched(farm, "Mar 3") == [] and searched(farm, "Mar 1, 2026") == []
    expect searched(farm, "mill sam") == [1, 2, 3]
    _ = farm.mara.send(Server.farm.rename_line(lines[1], Edit.of("Cove 2", "North")))
    expect searched(farm, "North") == [2] and searched(farm, "Cove 2") == [2]

    tab = farm.sam.open_tab("/logbook")
    tab.type(css("input[type=search]"), "Mon Mar 1, 2027")
    expect becomes_true(5s, () => tab.texts(css(".row-link")) == ["Slip 1"])
    tab.click("Download CSV")
    expect tab.downloads()[0].text().lines()[1..].map(row => row.first_bytes(2)) == ["1,"]
  })
}

test "a former name is still read as a line's when a filter hides its slips" {
  on_farm(farm => {
    a12 = farm.mara.send(Server.farm.add_line(farm.cove, "A12"))
    _ = (farm.harvested(farm.a1), farm.requested(a12, march(2)))
    _ = farm.mara.send(Server.farm.rename_line(farm.a1, Edit.of("A1", "North")))
    query = Query { search: "A1" }.with_filter_value("stage", "with_yard")
    expect farm.sam.send(Server.logbook.page(query)).rows == []
    expect searched(farm, "A1") == [1] and searched(farm, "A1 sam") == [1, 2]
  })
}

test "the download has the slips that match, with their dates and signatures" {
  on_farm(farm => {
    write_three_slips(farm)
    tab = farm.mara.open_tab("/logbook?search=cove")
    tab.click("Download CSV")
    expect tab.downloads()[0].text().lines()[1..] == [
      // A note that looks like a formula is disarmed, and its row is quoted.
      `"3","","2027-03-04","A1","Mill Cove","1200","","","","14","Lena","","","With the yard lead","","'=1+1","",""`,
      "2,1,2027-03-01,A2,Mill Cove,500,450,2027-02-01,2027-02-02,14,Sam,Lena,Mara,Harvested,450 landed.,,,",
    ]
  })
}

test "a harvest's record has a drying that came after the yard lead signed" {
  on_farm(farm => {
    id = farm.released(farm.a1, march(1))
    _ = farm.dry(farm.a1, february(10), february(11))
    farm.reconfirm(id)
    farm.sam.send(Server.slips.log_harvest(farm.seen(id), 500))
    expect farm.sam.open_tab("/slips/{id}").texts(css(".signed-again dd"))
      == ["Feb 10, 2027", "Feb 11, 2027", "14 days", "Feb 25, 2027"]
  })
}

test "the download has a drying that came after the yard lead signed" {
  on_farm(farm => {
    id = farm.released(farm.a1, march(1))
    _ = farm.dry(farm.a1, february(10), february(11))
    is_harvested = each(false, true)
    if is_harvested {
      farm.reconfirm(id)
      farm.sam.send(Server.slips.log_harvest(farm.seen(id), 500))
    }

    row = copy farm.sam.send(Server.logbook.sheet(Query {})).lines()[1]
    expect row.split(',').list()[7..10] == ["2027-02-10", "2027-02-11", "14"]
    expect row.ends_with(",No drying and a 14-day wait,{if is_harvested { "Lena" } else { "" }}")
  })
}

test "a harvest's record has the waiting period that it was logged under, and no later one" {
  on_farm(farm => {
    _ = farm.dry(farm.a2, february(1), february(2))
    ids = [farm.released(farm.a1, march(1)), farm.released(farm.a2, march(1))]
    farm.set_wait(10)
    for id in ids { farm.sam.send(Server.slips.log_harvest(farm.seen(id), 500)) }
    farm.set_wait(30)
    expect farm.sam.open_tab("/slips/{ids[0]}").texts(css(".correction"))
      == ["Changed since the yard lead signed: The waiting period became 10 days."]
    expect farm.sam.send(Server.logbook.sheet(Query {}))
      .lines()[1]
      .ends_with(
        ",10,Sam,Lena,Mara,Harvested,500 landed.,,Dried 2027-02-01 to 2027-02-02 and a 14-day wait,"
      )
  })
}

// These overlap on purpose, with each other and with the slips' area and requester.
table LineName | text: Name {
  cove_1       | "Cove 1"
  cove_12      | "Cove 12"
  day          | "Mar 1"
  slip         | "Slip 2"
  person       | "Mara"
  accent       | "Étang"
}

table Day   | iso: Str     | weekday: Str | written: Str {
  first     | "2027-03-01" | "Mon"        | "Mar 1"
  twelfth   | "2027-03-12" | "Fri"        | "Mar 12"
  next_year | "2028-03-01" | "Wed"        | "Mar 1"
  monday    | "2032-03-01" | "Mon"        | "Mar 1"
  leap      | "2028-02-29" | "Tue"        | "Feb 29"
  january   | "2027-01-03" | "Sun"        | "Jan 3"
}

fn Day.searches(self) -> List<Text> {
  short: Text = "{@weekday} {@written}"
  [@written, short, "{@written}, {@iso[..4]}", "{short}, {@iso[..4]}"]
}

type LineNumber = Int where 0 <= it <= 2
data Written { line: LineNumber, under: LineName, day: Day }

test "any day, slip or line's name finds just the slips that it could mean" (
  present: [LineName; 3],
  slips: List<Written>,
) {
  var db = State {}, meanings = List<List<Text>>()
  for at, name in present {
    db.lines.put("{at}", Line { name: name.text, area_id: "cove" })
  }

  for at, it in slips {
    var slip = state.requested_slip("mara", Date.parse(it.day.iso) else never)
    (slip.request.line_id, slip.request.line_name) = ("{it.line}", it.under.text)
    db.slips.put(at + 1, slip)
    meanings.push(it.day.searches() + ["Slip {at + 1}", it.under.text, present[it.line].text])
  }

  searches = Day.all.flat_map(day => day.searches())
    + ["Slip 1", "Slip 2", "Slip 12"]
    + present.map(name => Text(name.text))
    + slips.map(it => Text(it.under.text))
  for search in Set.of(searches) {
    meant = List.filled_by(slips.size, at => at + 1).filter(id => meanings[id - 1].has(search))
    for typed in [search, unicode.upper(search), " {unicode.lower(search)} "] {
      found = matching(db, march(1), Query { search: typed, sort: "id" })
      expect (typed, found.map(row => row.id)) == (typed, meant)
    }
  }
}
