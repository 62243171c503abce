# Harvest slips

This is a web app that an oyster farm uses to approve its harvests. Crews lift cages into the air to dry off fouling, and those oysters then have to spend a set number of days back underwater. The app keeps those dates, and won't release a harvest too early or from an area that's closed.

Every harvest takes three people. A skipper requests it on a slip, which already has the line's last drying and earliest eligible day. A yard lead signs for those dates. A manager signs that the growing area is open, and the slip becomes a numbered release to print for the boat.

## From an empty farm to a printed release

You need Stet, and Node 22.15 or later. In this folder, start a trial farm:

    ADMIN_EMAIL=mara@example.com ADMIN_PASSWORD=try-it-out DATA=tmp/trial stet run

Wait for it to print `ready 8080`, and open http://127.0.0.1:8080. You'll play all three people.

1. **Sign in as the manager,** with `mara@example.com` and `try-it-out`.
2. **Add a line.** Go to **Farm**, which shows that a new farm waits 14 days and is on New York time. Type `Mill Cove` in "New growing area" and press **Add area**. Type `A1` in "New line" and press **Add line**.
3. **Invite the crew.** Go to **Crew**. Invite `Lena` at `lena@example.com` as a yard lead, and `Sam` at `sam@example.com` as a skipper. No mail is sent in a trial. Each invitation is printed in the terminal, with a link that begins `http://127.0.0.1:8080/reset#`.
4. **Request a harvest as Sam.** Open Sam's link, type `try-it-out`, and press **Set password** and then **Sign in with it**. Sign in as `sam@example.com`, and press **Request a harvest**. Choose the line A1, type a count of `500`, and press **Sign and send to the yard**. A1 has never been dried, so the slip is for today.
5. **Sign for the dates as Lena.** Open Lena's link, set her password in the same way, and sign in as `lena@example.com`. Open the slip on the first screen, and press **Sign for the dates**.
6. **Release it as the manager.** Choose **Sign out** from the menu under Lena's name, and sign in as `mara@example.com`. Open the slip, and press **Sign and release**.
7. **Print it.** The slip is now harvest release No. 0001, with three signatures. Press **Print release**.

Press Ctrl-C to stop the server, and delete tmp/trial to start again. To look around a fuller farm, press **Load a sample farm** after step 1. **Try out**, on the Crew screen, then lets you sign in as any of its crew.

## What else it does

**It stops a slip when things change.** Anyone can record a drying under **Lines**, and a manager records a closure under **Closures**. Either one voids the unused slips that it affects, and stamps the reason across them. If a signed slip's last drying changes but its day is still good, the slip is on hold until a yard lead signs again.

**It keeps track of what was landed.** Back at the dock, the skipper logs the harvest on the slip's screen. If oysters came ashore on a release that was then voided or withdrawn, a manager records that landing. What was landed on one release is a *lot*, and the same screen keeps its deliveries to buyers.

**It recalls a lot that shouldn't have been harvested.** That happens if a closure or a drying turns out to rule out its day, or if its release had been stopped. The yard records what each buyer sent back, and a manager closes the recall or clears it as a false alarm. The logs have no hours, so a lift or a closure on the harvest day counts, even if it came after the boat left, and a manager clears those.

**It clears a mistake's recalls together.** A drying or a closure is an *entry* in its log, where it lists its open recalls. With one reason, a manager can clear all of those that have no other cause.

**It keeps the records.** There's a three-week board of every line, and a logbook of every slip. The logbook downloads as CSV, and so does each recall.

The rest of this page gives the limits, and says what's proved and what's only tested. NOTES.md has the rules in full.

## Limits on what's typed

**A request.** Its day is from today to 120 days ahead, its count is from 1 to 1,000,000, and its note has up to 120 characters.

**The waiting period.** It's from 1 to 90 days.

**A closure's days.** Its first day is at most 182 days before or after today. The day that it's open again is at most 364 days from today, and at most 364 days after the first day. That catches either date typed a year out. Leave the end blank for a longer closure. One that's already saved stays as it is.

**The logbook's search.** A search that's just one of these lists exactly its slips, ignoring case, on the screen and in the CSV. If it can be read in several ways, it lists the slips of each.
- A harvest day as the logbook writes it: `Mon Mar 1, 2027`, `Mar 1, 2027`, `Mon Mar 1` or `Mar 1`. With no year it's that day in every year, though a weekday still has to fit, so `Mon Mar 1` lists only the Mondays. `March 1` and `Mar 1 2027` aren't read as days.
- `Slip` and a number.
- A line's whole name, with any accents. Its present name finds all of its slips, and a former name finds those written under it. A former name that no slip has isn't remembered.

Any other search, such as `mill sam` or `Cove 2 Mar 1`, lists the slips that have each of its words somewhere in their release number, line, area, requester or day, written as 2027-03-01.

**Names and reasons.** A name has up to 60 characters, and a reason up to 120. Spaces, control characters and Unicode's default-ignorable characters, such as a zero-width space, count as invisible. One with nothing else is refused as blank, and any other is kept as it was typed. No two lines share a name, and no two areas do. Case, spaces at either end, and control or ignorable characters don't make names differ. Other characters that look blank or alike, such as a Cyrillic А for an A, aren't caught. Whatever is already saved still opens, and a manager can rename an invisible person, line, area or farm.

## What's proved

Stet's prover shows that the rules below hold for every change that the server can make, and not just for those that a test tries. They all share these limits:
- They're about what's saved. That a slip, a drying, a closure, a setting or anything else is saved as it was typed is only tested. So is what a screen, a printout or a CSV shows.
- They don't promise that a valid step is accepted. That's only tested.
- A person is an account. That the server knows who is signed in, and reads their role correctly, is only tested.
- "Today" is the server's clock in the farm's time zone. That clock, Stet's table of zones and Stet's store are trusted.

A slip is *unused* until it's harvested, voided, declined or withdrawn. Its *last drying* is the one on its line that ended last, of those that had begun by its harvest day. A drying that's struck out doesn't count.

Days:
- No unused slip is ever for a day inside the waiting period of a recorded drying, or for a day when its area is recorded as closed.
- No slip is requested, approved or logged as harvested for such a day, or for a day when its cages are recorded as still up.
- No slip is requested, approved or declined once its day has passed, except that a release can be signed for changed dates. No harvest or landing is recorded before its day.

The dates on a slip:
- A slip gets its last drying and the farm's waiting period when it's requested, each time a yard lead signs it, and when its harvest is logged. If two dryings ended on the same day, the proof accepts either.
- A yard lead's signature is for the dates that their page sent with it.
- No slip is released or harvested unless a yard lead's latest signature is for its last drying.
- A slip is only signed again if its last drying has changed. While it waits for that signature, with its cages back, nobody can decline it.
- The dates that the server works out for a blank or an unused slip are the latest ones, and it gives the signed ones beside them. If a signed slip's last drying has changed, it adds a stamp.
- For a harvested slip it gives the dates that the harvest was logged with. One that was saved before the app kept those only has the signed ones.
- The earliest eligible day is the first day after the last drying that the waiting period allows, counting the line's earlier dryings too.

Voiding:
- Voiding stamps every unused slip that's inside a waiting period or a closure, and leaves every other slip untouched.
- A void slip is saved with what voided it: a drying, a closure or a longer wait. Its stamp is written from a drying or a closure that has just ruled out its day. The stamp's words, and the dates in them, are only tested.

People:
- The yard lead signs before the manager. Each signature on a slip is made by its own account, in the right role, and has that person's name and the time.
- Nobody approves their own request, or signs one slip as both yard lead and manager. That includes signing for changed dates.
- Only someone whose turn it is to sign declines a slip. Only its requester or a manager withdraws it. Only its requester, a yard lead or a manager logs its harvest. Only a manager records a landing, in their own name and with the time.
- Only a manager changes the settings, areas, lines, names or closures. A skipper can't strike out a drying.

Records:
- A request is for a line that's in use, and has that line's name and area. A line is never removed, or moved to another area.
- No slip is deleted. Its request, its signatures and the dates that were signed for never change. Once it's harvested, void, declined or withdrawn, nothing on it changes, except that it may gain a landing. It's still shown with the farm's current name and time zone.
- Each release takes the next number. A harvest is only logged against a release, for no more than its count.
- A landing is only recorded on a release that's void or withdrawn, for 1 up to its count. It changes nothing else on the slip, and is never changed or removed.
- No drying is erased, its dates aren't rewritten, and its cages don't go back before they were lifted.
- No closure is erased, and its area, first day and reason never change. Moving its end never opens or closes a day before today.
- No new name of a person, a line, an area, the farm or a buyer is invisible, and nor is a new reason for a decline, a closure or a clearing. Which characters count as invisible is only tested, though on every one. A signature still copies an invisible name that was saved earlier.

Deliveries:
- A lot's deliveries that aren't struck out never add up to more than was landed. Each is for a day from the harvest day to the day it's recorded.
- Only the slip's requester, a yard lead or a manager records one, and only a yard lead or a manager strikes one out. While the lot has an open recall, only a manager does either.

Recalls:
- A lot is recalled for each of its *causes*: a closure of its area on its day, a drying that rules out its day, or a landing on a stopped release. A drying is judged by the waiting period on the lot's slip, so a longer wait recalls nothing.
- There are two exceptions. A cause that a manager has cleared doesn't recall that lot again, apart from the return below. And once a lot's recall is closed, its record never changes, so no new cause recalls it.
- When a drying's return is recorded, each lot whose day it rules out is left under an open recall for that drying, whatever was cleared before. That leaves out a lot whose recall is closed, and one that was harvested on the day of the lift. Nothing else undoes a clearing, so a return that's already saved recalls nothing.
- A step at start-up recalls the lots that were saved before there were recalls. That the server runs that step is only tested.
- A lot is never recalled for a cause that it doesn't have at that moment. It has one open recall at most, which further causes join.
- Only a yard lead or a manager records an *answer*, which is how many came back from a delivery. It's from 0 to that delivery's count, and never for one that's struck out. A new recall has no answers.
- Only a manager closes or clears a recall, and never on a slip that they requested. It's only closed once every delivery that isn't struck out has an answer, and with no more undelivered oysters recovered than there are.
- When a manager clears an entry's recalls, each open recall that lists just that one cause is cleared with their reason, apart from those on their own requests. Nothing else changes, so a recall with any other cause stays as it is. A refusal changes nothing at all.
- Whoever records or strikes out a delivery, records an answer or ends a recall has their name and the time saved with it.
- None of that is ever erased or rewritten, and no recall loses a cause. No delivery or recall changes a slip.

## What's checked as it runs

- The proofs are about changes, so they take it that no saved slip was already ruled out. That's checked of all the saved slips when a release starts on rows that other code may have saved. It's proved that the check misses no such slip.
- The store also checks every change against the rules in src/state.stet, and saves nothing if one is broken.

## What's only tested

Tests check the following on chosen and generated examples, but nothing proves it.

- A step that should go through does. A server that refused everything would pass the proofs, so src/comparison.tests takes generated steps on both the server and a plain farm, and compares every answer, slip and lot.
- Each refusal says why, what's saved is what was typed, and the page is sent a slip's saved number, signatures and status.
- Of two dryings that ended on the same day, a slip gets the one that was recorded first.
- The right name is on a drying or a closure, and on striking it out or ending it. A date in the wrong year is refused.
- A skipper whose release was stopped is warned, the right slips wait on a yard lead's first screen, and the logbook and its CSV have the right contents.
- The logbook's search finds the right slips, and no two lines or areas get the same name.
- A closure lists every harvest and landing from its area and days.
- Closing or clearing a recall is refused if it has changed since it was shown.
- An entry lists the right recalls, offers its clearing to the right people, and says afterward what was cleared. The clearing is refused if there's nothing to clear, or if its recalls have changed since they were shown.
- A recall shows each cause and who recorded it, the answer that counts, and the totals recovered and not, and its CSV is right. The first screen and the Recalls screen have the right recalls, in order.
- Data that earlier builds saved still opens. The lots in src/farm_before_recalls/ are recalled at the start if they have a cause. src/farm_before_late_returns/ has invisible names, a closure of over a year and a return that recalled nothing.
- A line's page offers just the harvests that the server accepts, and takes a finished drying even while the line is up.
- Only managers manage accounts or see email addresses, and visitors and people who have left see nothing. No table is private, since the whole crew may read every row.
- People can act at once. Ten chosen races each run about 200 times with `--thorough`. So do two races of three generated steps, which have to end as they would if they came one at a time.
- The app copes with stale screens, lost replies, crashes and restarts.
- In Chromium's print styles, the paper has a release's number, day, dates and signatures, any landing, and the stamp on a void or held slip. A recall adds nothing to it, and a release fits one sheet with every text at its longest. No test can see ink or uses a printer, so src/ink.tests reads the style sheets to check that a stamp is dark enough for white paper.
- The slips that a form warns of are just those that it then voids, and the lots just those that it then recalls, on generated dates.
- The rest of the page works, including the example above, which src/readme.tests follows.

## What it can't do

The owner has settled on these limits:
- A closed recall is final, so a later cause doesn't reopen it.
- A release that's voided before its harvest is logged is only traced if someone tells a manager, who then records the landing.
- A count landed can't be corrected.
- A harvest that's logged late goes by the waiting period when it's logged, and not the one on its own day.
- The logbook and its CSV don't show recalls.
- A closure that's ended on its first day reads as called off, and no longer lists that day's harvests.

It has these limits too:
- It can't reach paper. A skipper whose release is voided is warned in the app, until at least a week after its day, and gets no mail or text.
- It doesn't contact buyers, and only knows the deliveries that are recorded.
- It tells people apart by account, so a manager could sign twice, by inviting a second address of their own or as one of the sample's crew. A manager can also change any name, including their own.
- It only knows the closures that a manager records.
- A manager who changes the farm's time zone can move "today" by up to two days, and every rule about today moves with it.
- It has no quotas. Recording a drying or a closure looks at each unused slip's dryings, and an expired slip counts as unused. That took a quarter of a second with 1,000 unused slips and 150 dryings on each line. With 5,000 of each on one line, it's refused for taking too long.
- Each start compares every lot with every drying and closure, which added a third of a second with 10,000 lots and 3,000 dryings. A form asks the server which lots it will recall, so on a slow connection that warning comes late.

## Changing it

To have the page follow your edits, add `--watch` to the command above, and open http://127.0.0.1:8081. To check a change, run `stet prove --thorough` and then `stet test --thorough --scripts`. After changing a saved type, run `stet accept`. AGENTS.md lists what a change has to keep in step.

| Where | What |
|-|-|
| share/waiting.stet, share/closed_days.stet | Which days a drying or a closure rules out |
| src/state.stet, src/*_rules.stet, src/safety.stet | What's saved, the rules for every change, and the harm that they prevent |
| src/rule_helpers.stet | What the rule files share |
| src/true_dates.stet, src/true_stamps.stet | What the proofs mean by a slip's right dates, and by a void's right reason |
| src/true_lots.stet | What they mean by a lot's causes, and by too many delivered |
| src/plain_farm.tests, src/plain_lot.tests | A plain farm, which the tests compare the server with |
| src/test_farm.tests, src/main.tests | The farm that most tests begin with, and the helpers that they share |
| src/access.stet | Who may do what |
| src/slips.stet, src/voiding.stet | A slip's way from request to harvest, and how it's voided |
| src/lot_record.stet, src/deliveries.stet | A lot, how its recalls are numbered, and its deliveries |
| src/hazards.stet, src/recalling.stet | Which lots a drying or a closure bears on, and which of them are recalled |
| src/recall_warning.stet | The lots that a form says it will recall |
| src/recalls.stet, src/recall_revision.stet | How a recall is answered and ended, and how a stale screen is noticed |
| src/entry_recalls.stet | An entry's open recalls, and which of them a manager can clear at once |
| share/inputs.stet, src/names.stet | What a name or a reason may be, and when two names are the same |
| src/logbook_search.stet | What a search of the logbook finds |
| site/src/ | The screens. paper.stet draws the slip |

The page uses Stet's look, data table, dialogs, menus, toasts, tooltips, combobox and icons. It leaves out tabs, since the three trays of slips are meant to be seen together. The logbook and the recalls are data tables. The line board is a calendar drawing, and the crew, dryings, closures and a lot's deliveries are lists with nothing to sort. A line is chosen with a plain select and not the combobox, since a phone's own picker needs no typing with wet hands.

## Putting it online
Stet's pages are experimental, and `stet doc KNOWN.pages` lists their known bugs.

For a hosting service, run `stet release --verify --target x86_64-linux-gnu` and then `stet deploy docker`, which adds a Dockerfile and out/backup. Ship everything in out/, and give it these settings. `stet doc DEPLOY BACKUPS` has the rest.
- HOST=0.0.0.0 serves other machines, and PORT is 8080 by default. HOSTS lists the names that people call it by, separated by commas, such as notes.example.com or a router's nas.lan or nas.fritz.box. The server refuses any other, apart from an address or a local name such as localhost.
- STET_BEHIND_PROXY=https says that a proxy in front of it handles TLS. With no proxy, as on a local network, set it to `none`. Passwords and cookies then travel unencrypted.
- DATA is the folder that it saves in, which has to be on a disk that lasts. After the first start, set DATA_THERE=1, so that it won't start empty if that disk is missing. Back it up with `out/backup --from FOLDER --to NEW_FOLDER`, and never with cp.
- ADMIN_EMAIL and ADMIN_PASSWORD add the first manager. Use an address that's yours, since its mail can reset the password. If no manager can sign in, a new address adds another. Any manager can demote or disable the others.
- SMTP is the mail relay's HOST:PORT, and SMTP_LOGIN is user:password@HOST if it needs a login. MAIL_FROM is the sender's address, and SITE_URL is where a mail's links lead.
