// Scenes begin on Monday, March 1, 2027.
pub fn march(day: Int) -> Date { Date.of(2027, 3, day) else panic("March has no such day") }
pub fn february(day: Int) -> Date { Date.of(2027, 2, day) else panic("February has no such day") }
pub fn from_march_1(offset: Int) -> Date { after(march(1), offset) }

// Four years of days to call today, so that a leap day is among them.
pub type DayNumber = Int where 0 <= it <= 1460
pub fn numbered(number: DayNumber) -> Date { from_march_1(number) }

// What someone types who gets only the year wrong. A leap day can't be typed that way.
pub fn in_wrong_year(day: Date) -> List<Date> {
  [day.year - 1, day.year + 1].filter_map(year => Date.of(year, day.month, day.day))
}
