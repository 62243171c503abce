// Which of the logbook's slips a search finds.
import text_search
import time { Date }
import unicode
import extra/data_table { Query }
import ../share/days
import ../share/stages
import ./logbook { LogbookRow }
import ./names
import ./state { State }

pub fn narrow(edit rows: List<LogbookRow>, db: State, query: Query) {
  if named_by(query.search, db, rows) is some(ids) {
    rows.retain(row => ids.has(row.id))
    return
  }

  words = query.search_words()
  rows.retain(row => words.all(word => text_search.contains(searched_text(row), word)))
}

fn searched_text(row: LogbookRow) -> Text {
  release = row.release.map(number => stages.release_label(number)) else ""
  "{release} {row.day} {row.line} {row.area} {row.requester}"
}

// The slips of each way that the search can be read as a day, a slip or a line. That may be no
// slips at all, so this is only none if there's no such way.
fn named_by(search: Str, db: State, rows: [LogbookRow]) -> Set<Int>? {
  name = names.key(search)
  if name.is_empty() { return none }
  phrase = unicode.words(name).join(" ")
  (is_day, slip_id) = (is_a_day(phrase), phrase.strip_prefix("slip ")?.parse_digits(10))
  lines = db.lines.all().to_list().filter(((_, line)) => names.key(line.name) == name)
  named = rows.filter(row => {
    (is_day and is_written(row.day, phrase))
      or row.id == slip_id
      or lines.any(((id, _)) => id == row.line_id)
      or names.key(row.line) == name
  })

  if not is_day and slip_id is none and lines.is_empty() and named.is_empty() { return none }
  Set.of(named.map(row => row.id))
}

// Whether the phrase is how the logbook writes this day, with or without its weekday or its year.
fn is_written(day: Date, phrase: Str) -> Bool {
  bare: Text = "{days.month(day)} {day.day}"
  [days.long(day), days.short(day), "{bare}, {day.year}", bare].any(
    written => written.equals_no_case_ascii(phrase)
  )
}

// In any 28 years, each day of the year falls on every weekday.
fn is_a_day(phrase: Str) -> Bool {
  numbers = unicode.words(phrase.replace(",", "")).filter_map(word => word.parse_digits(10))
  (number, years) = match numbers {
    [day] => (day, List.filled_by(28, i => 2000 + i))
    [day, year] => (day, List.filled(1, year))
    else => return false
  }

  years.any(year => {
    List.filled_by(12, i => i + 1).any(month => {
      Date.of(year, month, number) is some(day) and is_written(day, phrase)
    })
  })
}

test is_a_day {
  "sun feb 29"       => true
  "feb 29, 2028"     => true
  "feb 29, 2027"     => false
  "feb 30"           => false
  "tue mar 1, 2027"  => false
  "mar 0001"         => false
  "march 1"          => false
  "mar 1 sam"        => false
  "mar 1, 999999999" => false
}
