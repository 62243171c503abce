# Notes

## Open questions for the owner
- **Should a longer waiting period void slips that are already signed?** The brief names only dryings and closures. For now it does, since those slips would be for a day inside the waiting period. A shorter period brings none back.
- **May a manager sign in the yard lead's place?** For now, no. So a yard lead's own request needs a second yard lead, and a manager's needs a second manager.
- **Does the day that the cages go back count as a day underwater?** For now, no. Cages that go back on March 1, with a 14-day period, can be harvested from March 15.
- **Which slips does a drying affect while the cages are still up?** For now it voids those that would be too early however soon the cages went back. Later slips on that line are on hold until the return is recorded, which voids or frees each one.

## Rules that must always hold
Who may do what:
- Only people whom a manager has invited can see or do anything.
- Everyone on the farm sees every line, drying, closure and slip. Only managers see email addresses.
- Anyone on the farm can request a harvest, record a drying, and record that the cages are back.
- Only a yard lead signs for the handling dates. Only a manager signs that the area is open.
- Whoever's turn it is to sign can decline instead, with a reason. Nobody else can.
- An unused slip can only be withdrawn by the person who requested it, or by a manager.
- A harvest can only be logged by the person who requested it, a yard lead or a manager.
- Only a yard lead or a manager can strike out a drying.
- Only a manager closes or reopens an area, or changes the settings, the lines or the crew.

Slips:
- The yard lead signs first, and the manager second.
- Nobody approves their own request, and nobody signs a slip twice.
- Nobody signs in someone else's name.
- A slip is requested and confirmed with its line's last drying. Its earliest eligible day is the first that the waiting period then allows.
- A harvest is logged with its line's last drying and the waiting period as they are then.
- What was requested never changes, and nor does a signature or the dates that it confirmed.
- No slip is signed, released or harvested for a day inside the waiting period, a day when its area is closed, or while its cages are up.
- A slip that isn't released by the end of its day has expired, and can't be signed or declined.
- A harvest is logged on its day or later. The count landed can't be more than the count released.
- A new drying, a closure or a longer waiting period voids every unused slip that it affects, and no other. Each is stamped with what voided it.
- A slip that's harvested, void, declined or withdrawn stays as it is for good. No slip is ever deleted.
- Releases are numbered 1, 2, 3 and so on, with no gap and no number used twice.

Records:
- A drying or a closure is never erased, and a drying's dates are never rewritten. Its cages don't go back before they were lifted.
- A closure's area, first day and reason never change, and reopening takes away no day that has passed.
- A line is never removed, or moved to another area.

## Other rules that a user would notice
- "Today" is the day in the farm's time zone, wherever the reader is.
- A new farm waits 14 days and is on New York time. The period can be from 1 to 90 days.
- A harvest can be requested for today or up to 120 days ahead. A request for a day that couldn't be released is refused at once.
- A line with no drying on record is eligible on any day.
- A slip's last drying is the one that ended last, of those that had begun by its harvest day. If two ended on the same day, it's the one that was recorded first.
- Until the yard lead signs, a slip shows the line's latest dates. After that it keeps the dates that were signed, and says so if they have changed since. A harvested slip keeps that correction as it stood when the harvest was logged. One that ends before the yard lead signs shows the dates that it was requested with.
- The CSV has a slip's corrected dates, and its last column has the signed ones if they differ.
- A release counts as unused until its harvest is logged. So log a morning's harvest before recording that afternoon's drying.
- A skipper's first screen warns them off a release that was voided, or that a manager withdrew, until a week after its day, or a week after it was stopped if that came later.
- A drying is recorded once it has begun, and less than a year back. A line can't be lifted while it's already up, and the same dates can't be recorded twice.
- A drying that's struck out stays in the log and no longer counts. The slips that it voided stay void.
- A closure can begin up to six months before or after today, and any end is less than a year away. That catches a mistyped year. One with no end covers every later day until a manager reopens the area, and reopening brings no slip back.
- Nobody can be invited at an address that ends in @sample.invalid, since a manager can sign in as the sample's crew.
- No two areas share a name, and no two lines do. A slip keeps the names that it was written with.
- A line can be retired once it has no unused slip for today or later. A retired line takes no requests.
