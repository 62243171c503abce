// Days are written the same way on the screen, on paper and in the server's refusals.
import time { Date }

const weekdays: [Str; 7] = ["Mon", "Tue", "Wed", "Thu", "Fri", "Sat", "Sun"]

pub fn weekday(day: Date) -> Str { weekdays[day.weekday() - 1] }
pub fn month(day: Date) -> Str { time.month_names[day.month - 1].first_bytes(3) }
pub fn short(day: Date) -> Text { "{weekday(day)} {month(day)} {day.day}" }
pub fn long(day: Date) -> Text { "{short(day)}, {day.year}" }

expect long(Date { year: 2027, month: 2, day: 28 }) == "Sun Feb 28, 2027"

// The server only saves days that are near today, so this is for those, and not for a typed one.
pub fn after(day: Date, count: Int) -> Date {
  day.plus_days(count) else panic("the day is outside the calendar")
}
