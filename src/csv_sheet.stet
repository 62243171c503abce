// How the logbook and a recall are written as CSV.
import csv
import time { Date }

pub fn with_headings(headings: [Text]) -> csv.Writer {
  var writer = csv.Writer.for_people(',')
  writer.write_row(headings)
  writer
}

// Without this mark, Excel garbles accented names.
pub fn for_excel(take writer: csv.Writer) -> Text { "\u{feff}{writer.take_text()}" }

pub fn number_cell(number: Int?) -> Text { number.map(it => "{it}") else "" }
pub fn day_cell(day: Date?) -> Text { day.map(it => "{it}") else "" }
