# Notes

## Open questions for the owner
The first five are harms that the rules allow today, so answer them before the farm relies on the app.
- **Should a release need the yard lead again when its dates change?** For now, no: it stands, with a correction. So a skipper whose release is on hold can record that the cages went back days earlier than they did, and that frees it with nobody else's signature. The alternative is to hold it until a yard lead signs for the new dates.
- **What should happen to a harvest that was made, but not logged before its release was voided?** For now it can never be logged, and a closure's list of harvests to recall leaves it out. An afternoon's drying or a longer wait can do that to a lawful harvest. The skipper is told to tell a manager. The alternative is to let a manager log it on the void slip. Nor does anything list the logged harvests that a late-recorded drying shows were too early.
- **Must the app stop one manager from giving all three signatures?** For now it trusts managers. One can invite a second address of their own, sign in as the sample's crew if that was ever loaded, or rename themselves as a colleague before signing. The alternative is that a second manager approves each invitation and rename, and that the sample's crew can only sign for the sample's lines.
- **Should the time zone be locked once there are slips?** For now, no, so that a wrong one can be put right. A change can move "today" by up to two days, which lets a harvest be logged early and escape a closure. It also shifts the times that are shown on old slips, harvested ones included.
- **Should there be a limit on one person's slips and dryings?** For now there's none. With 5,000 of each on one line, which a script can add in minutes, no closure can be recorded and the first screen doesn't load. The alternative is a daily quota.
- **Should a slip that ends before the yard lead signs keep the dates that were last on it?** For now it shows those that it was requested with, so a declined slip may not show the dates that it was declined for.
- **Should a longer waiting period void slips that are already signed?** The brief names only dryings and closures. For now it does, since those slips would be for a day inside the waiting period. A shorter period brings none back.
- **May a manager sign in the yard lead's place?** For now, no. So a yard lead's own request needs a second yard lead, and a manager's needs a second manager.
- **Does the day that the cages go back count as a day underwater?** For now, no. Cages that go back on March 1, with a 14-day period, can be harvested from March 15.
- **Which slips does a drying affect while the cages are still up?** For now it voids those that would be too early however soon the cages went back. Later slips on that line are on hold until the return is recorded, which voids or frees each one.

## Rules that must always hold
Who may do what:
- Only people whom a manager has invited can see or do anything.
- Everyone on the farm sees every line, drying, closure and slip. Only managers see email addresses.
- Anyone on the farm can request a harvest, record a drying, and record that the cages are back.
- Only a yard lead signs for the handling dates. Only a manager signs that the area is open.
- Whoever's turn it is to sign can decline instead, with a reason. Nobody else can.
- An unused slip can only be withdrawn by the person who requested it, or by a manager.
- A harvest can only be logged by the person who requested it, a yard lead or a manager.
- Only a yard lead or a manager can strike out a drying.
- Only a manager closes or reopens an area, or changes the settings, the lines or the crew.

Slips:
- The yard lead signs first, and the manager second.
- Nobody approves their own request, and nobody signs a slip twice.
- Nobody signs for someone else's account. A signature has the name that its account had then.
- A slip is requested and confirmed with its line's last drying. Its earliest eligible day is the first that the waiting period then allows.
- A harvest is logged with its line's last drying and the waiting period as they are then.
- What was requested never changes, and nor does a signature or the dates that it confirmed.
- No slip is signed, released or harvested for a day inside the waiting period, a day when its area is closed, or while its cages are up.
- A slip that isn't released by the end of its day has expired, and can't be signed or declined.
- A harvest is logged on its day or later. The count landed can't be more than the count released.
- A new drying, a closure or a longer waiting period voids every unused slip that it affects, and no other. Each is stamped with what voided it.
- A slip that's harvested, void, declined or withdrawn stays as it is for good. No slip is ever deleted.
- Releases are numbered 1, 2, 3 and so on, with no gap and no number used twice.

Records:
- A drying or a closure is never erased, and a drying's dates are never rewritten. Its cages don't go back before they were lifted.
- A closure's area, first day and reason never change, and reopening takes away no day that has passed.
- A line is never removed, or moved to another area.

## Other rules that a user would notice
- "Today" is the day in the farm's time zone, wherever the reader is.
- A new farm waits 14 days and is on New York time. The period can be from 1 to 90 days.
- A harvest can be requested for today or up to 120 days ahead. A request for a day that couldn't be released is refused at once.
- A line with no drying on record is eligible on any day.
- A slip's last drying is the one that ended last, of those that had begun by its harvest day. If two ended on the same day, it's the one that was recorded first.
- Until the yard lead signs, a slip shows the line's latest dates. After that it keeps the dates that were signed, and says so if they have changed since. A harvested slip keeps that correction as it stood when the harvest was logged. One that ends before the yard lead signs shows the dates that it was requested with.
- The CSV has a slip's corrected dates, and its last column has the signed ones if they differ.
- A release counts as unused until its harvest is logged. So log a morning's harvest before recording that afternoon's drying.
- A skipper's first screen warns them off a release that was voided, or that a manager withdrew, until a week after its day, or a week after it was stopped if that came later.
- A drying is recorded once it has begun, and less than a year back. A line that's up can't be recorded as up again, and a new entry can't have another's dates. A return is accepted even if that makes two entries alike.
- A drying that's struck out stays in the log and no longer counts. The slips that it voided stay void.
- A closure can begin up to six months before or after today, and any end is less than a year away. That catches a mistyped year. One with no end covers every later day until a manager reopens the area, and reopening brings no slip back.
- Nobody can be invited at an address that ends in @sample.invalid, since a manager can sign in as the sample's crew.
- No two areas share a name, and no two lines do. A slip keeps the names that they had when it was written, but always has the farm's current name.
- A line can be retired once it has no unused slip for today or later. A retired line takes no requests.
