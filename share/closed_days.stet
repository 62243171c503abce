import time { Date }
import ./days

// `reopens` is the first day that's open again, and is none until further notice.
pub data ClosedDays { first: Date, reopens: Date? }

pub fn ClosedDays.covers(self, day: Date) -> Bool { @first <= day and not @is_over(day) }

// A closure that was called off before it began has no days at all, so it's always over.
pub fn ClosedDays.is_over(self, today: Date) -> Bool {
  @reopens is some(day) and (day <= today or day <= @first)
}

// These words follow "Closed".
pub fn ClosedDays.describe(self) -> Text {
  open_again = @reopens else return "from {days.short(@first)} until further notice"
  last = days.after(open_again, -1)
  if last < @first { return "from {days.short(@first)}, but called off" }
  if last == @first { return "on {days.short(@first)}" }
  "from {days.short(@first)} through {days.short(last)}"
}
