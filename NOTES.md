# Notes

## Rules that must always hold
Who may do what:
- Only people whom a manager has invited can see or do anything. They all see every line, drying, closure, slip, delivery and recall, but only managers see email addresses.
- Anyone on the farm can request a harvest, record a drying, and record that the cages are back.
- Only a yard lead signs for the handling dates, and a manager never signs in their place. Only a manager signs that the area is open.
- Whoever's turn it is to sign can decline instead, with a reason. Nobody else can. Signing for changed dates has no decline, so a manager can't decline a slip that waits for a yard lead.
- An unused slip can only be withdrawn by the person who requested it, or by a manager.
- Only a slip's requester, a yard lead or a manager logs its harvest or records a delivery.
- Only a yard lead or a manager strikes out a drying or a delivery, or records a recall's answers.
- While a lot is under a recall, only a manager records or strikes out its deliveries.
- Only a manager records a landing on a stopped release, closes or reopens an area, or changes the settings, the lines or the crew.
- Only a manager ends a recall, and never on a slip that they requested. That includes clearing an entry's recalls.

Slips:
- The yard lead signs first, and the manager second. No slip is released or harvested until a yard lead has signed for its last drying.
- Nobody approves their own request, or signs a slip twice, except that a yard lead can sign for its last drying when that has changed. Nobody signs one slip as both yard lead and manager.
- Nobody signs for someone else's account. A signature has the name that its account had then.
- A slip is requested, confirmed, signed again and logged as harvested with its line's last drying and the waiting period as they are then. Its earliest eligible day is the first that this period allows.
- No slip is signed, released or harvested for a day inside the waiting period, a day when its area is closed, or while its cages are up.
- A slip that isn't released by the end of its day has expired, and can't be signed or declined. Only a release can be signed after its day, for changed dates.
- A harvest or a landing is recorded on its release's day or later, for 1 up to the count released.
- A new drying, a closure or a longer waiting period voids every unused slip that it affects, and no other. Each is stamped with what voided it.
- No slip is ever deleted. What was requested never changes, and nor does a signature or the dates that it confirmed.
- A slip that's harvested, void, declined or withdrawn stays as it is for good, except that a void or withdrawn release can gain one landing. That changes nothing else on the slip, and is never changed or removed.
- Releases are numbered 1, 2, 3 and so on, with no gap and no number used twice.

Lots, each of which is what was landed on one release:
- A lot has a cause for recall if a closure covers its area and day, if a drying that isn't struck out puts its day inside the waiting period or has its cages up that day, or if it was landed on a stopped release. The period is the latest one on its slip.
- A lot with a cause is under an open recall, unless a manager has closed its recall or cleared that very cause. No other lot gets one. That includes lots saved before there were recalls.
- A clearing made while a drying's cages were recorded as up never hides a return that rules out the harvest, unless the lift was on the harvest day. Recording that return recalls the lot again, if its recall isn't closed. Nothing else undoes a clearing, and a return that's already saved recalls nothing.
- A lot has one open recall at most, and further causes join it. Only a manager's closing or clearing ends it.
- Clearing the recalls of an entry, which is a drying or a closure, never ends a recall that has any other cause. If it's refused, it clears nothing.
- A lot's deliveries never add up to more than was landed. One that's struck out counts for nothing. Each is for a day from the harvest day to the day it's recorded.
- An answer is from 0 to its delivery's count. A recall is only closed once every delivery that counts has one, and with no more of the undelivered recovered than there are.
- Once its recall is closed, a lot takes no more deliveries, strike-outs, answers or recalls. A recall that follows a cleared one begins with no answers.
- Every delivery, strike-out, answer and ending has who made it and when. No delivery or recall changes a slip, or is ever erased.

Records:
- A drying or a closure is never erased, and a drying's dates are never rewritten. Its cages don't go back before they were lifted.
- A closure's area, first day and reason never change, and reopening takes away no day that has passed.
- A line is never removed, or moved to another area.
- No new name or reason is made only of spaces, control characters and Unicode's default-ignorable characters. One that's already saved still opens.

## Other rules that a user would notice
Days:
- The day that the cages go back doesn't count. Cages that go back on March 1, with a 14-day period, can be harvested from March 15. A line with no drying on record is eligible on any day.
- Cages that are still up void the slips that would be too early however soon they went back, and hold the later ones on that line.
- A longer period voids the slips that are now inside it, signed or not. A void slip stays void if the period is shortened, its drying is struck out or its area is reopened.
- A drying is recorded once it has begun, and less than a year back. A line that's up can't be recorded as up again, but its page takes a drying that has both dates, and it stays up. A new entry can't have another's dates, though a return is accepted even if it makes two entries alike.
- A closure with no end covers every later day until a manager reopens the area, however long that takes.

Slips:
- A request for a day that couldn't be released is refused at once.
- Until the yard lead signs, a slip shows the line's latest dates. After that it keeps the dates that were signed, and says so if they have changed since they were last signed for. A harvested slip keeps that correction as it stood when the harvest was logged. One that ends before the yard lead signs shows the dates that it was requested with.
- A slip that's on hold for a changed last drying can still be voided or withdrawn. A change of waiting period alone needs no signature, and the hold ends by itself if the last drying is the signed one again.
- Once its cages are back, that slip waits in the yard lead's tray. Any yard lead can sign for the new dates, including one who signed before, but not whoever requested or released it. The slip keeps its number and every signature, and shows the first three and the latest.
- Any manager can record a landing on a stopped release, even one whose name is already on it. The logbook and its CSV show the count as landed. A closure lists the harvests from its area and days, with such a landing marked as stopped.
- A skipper's first screen warns them off a release that was voided, or that a manager withdrew, until a week after its day, or a week after it was stopped if that came later.
- The logbook's CSV has a slip's newest dates. Its last two columns have the dates that were first signed, if they differ, and whoever last signed for changed dates.

Recalls:
- A stopped release is judged by the waiting period that a yard lead last signed for, even if a longer wait voided it.
- A lot that was saved before there were recalls is judged by the logs as they stand at the upgrade, so a drying that was already struck out doesn't recall it.
- The drying, return and closure forms list the lots that they will recall, and mark those whose open recall they will join. A return only recalls lots that were cleared of its drying, since the lift has already recalled the others.
- A slip's screen has its lot's deliveries and recalls, and none of that is printed. A recall shows each cause as its log has it now, with whoever has since struck it out or ended it. A stopped release counts as recorded by whoever recorded the landing.
- A later answer replaces an earlier one, which stays on show. Any answer to a delivery that's then struck out counts for nothing.
- An entry lists its open recalls by release number, even once it's struck out or ended. It marks those that have another cause, even one that has itself been struck out or ended, and for a manager those on their own requests.
- A manager is offered "Clear its recalls" if any of them is unmarked, and it's refused if none is. The entry then says which were cleared and which are still open.
- Ending a recall is refused if its causes, their entries in the logs, its deliveries or its answers have changed since the manager's screen showed them. Clearing an entry's recalls is refused if that's so of any of them, even one that would stay open, or if the entry has gained or lost one.
- Open recalls head everyone's first screen. The Recalls screen has the open ones first, and then goes by the latest harvest day.
- A recall's CSV has a row for each delivery that counts, and a last one whose buyer is "Undelivered", even if that's 0. The number recovered is blank until it's known. A cleared recall's has the deliveries that count today, with the answers that this recall got.

The farm and its crew:
- Nobody can be invited at an address that ends in @sample.invalid, since a manager can sign in as the sample's crew.
- The settings can still be saved with an invisible farm name that's left as it was.
- A slip keeps the names that its line and its area had when it was written.
- A line can be retired once it has no unused slip for today or later. A retired line takes no requests. Its page says "Retired", shows no days, and keeps its drying log.
