// Scenes begin on Monday, March 1, 2027.
pub fn march(day: Int) -> Date { Date.of(2027, 3, day) else panic("March has no such day") }
pub fn february(day: Int) -> Date { Date.of(2027, 2, day) else panic("February has no such day") }
