# Reviews

The owner has answered these. Both bugs are fixed, and questions 1, 5 and 11 led to changes. The other questions are settled as built.

## January 8, 2027: the whole app, at 7f0805b

**No bug found.**

What I tried, after reading the spec, the rules, the server and the screens:
- **The built server, with 10,000 lots, 30,000 deliveries and 960 dryings.** Closing their area and clearing all of its recalls each took 0.4 s. In Chromium the closure log drew in 2 s and showed the clearing in 1.3 s. The first screen took 7 s, with every lot harvested that day and recalled.
- **Repeats and restarts.** A closure and a clearing sent twice, a clearing sent again after `kill -9`, a restart while a clearing's reply was lost, and a delivery pressed again after a two-minute outage. Each was saved once.
- **Callers at once.** Two managers' clearings raced a new drying 60 times. At most one was accepted, and none ended a recall that had the drying as a cause.
- **Strangers.** A visitor reading the logs, a skipper reading the crew list, and an invitation to an address that's taken.
- **Edges.** The first eligible day, a wait one day longer, two dryings that end together, signing again and then striking the drying out, days 120 and 121, years 1 and 9999, and a half-typed date.
- **Odd text.** Buyers with a formula, quotes, a newline or the name "Undelivered" in the CSV, and bad logbook addresses. A void release with a landing, and the longest note, reason, and farm, area and line names, prints on one sheet.
- **Screens.** A form left open past midnight, Back and reload with a form half filled, an entry that's ended while a manager types, the Recalls table's order and pages, and four runs of 150 random steps.

### For the owner to decide
I saw each of these. None breaks a written rule, but each could hurt someone. The worst come first. Each starts on a fresh farm on March 1, with a 14-day wait and the line A1 in Mill Cove. Sam is a skipper, Lena a yard lead and Mara a manager.

1. **Should a return recall a lot that was cleared while the cages were recorded as up?** Sam logs a harvest from A1, and then records a lift on February 1 with no return. Mara clears its recalls with "They went back on Feb 2". Sam then records the return as February 27. The lot was harvested 2 days into a 14-day wait, but it stays cleared, and the form gives no warning.
2. **Should a new cause recall a lot whose recall is closed?** A lot is recalled for a drying, its buyer sends back 0 of 480, and Mara closes the recall. She then closes Mill Cove from March 1. No recall opens, though the buyer was only told of the drying. The closure just lists the lot as already harvested.
3. **Should a manager be asked whether a voided release was used?** Sam harvests on a release and doesn't log it. On March 3 Mara closes the area from March 1. The form warns her to log any harvest first. If she doesn't know of one, the slip is voided, nothing is recalled, and the closure's entry doesn't mention it. Her first screen shows a void slip and nothing waiting for her. The oysters are only traced if Sam tells her.
4. **Should a mistyped count be correctable?** Sam logs 48 for 480. Nobody can change it, and a delivery of 480 is refused, so 432 oysters can never be traced to a buyer.
5. **Should a line that's up take an earlier drying?** A1 is harvested on March 1 and lifted on March 3. Lena then finds that February 26 to 27 is missing from its log. The line's page only offers "Record return", so that lot isn't recalled until the cages are back or the lift is struck out. The server does accept the drying, and recalls the lot.
6. **Is it still right to trust managers this far?** Mara moved the zone to Pacific/Kiritimati and back, and in between a release for March 2, the first eligible day, was logged on March 1. She also renamed a second yard lead's account "Lena", and its signature reads as Lena's.
7. **Should a mistake that's recorded twice be clearable at once?** With the same closure entered twice, each recall has two causes, so neither entry offers "Clear its recalls". Every slip has to be opened, however many there are.

## January 8, 2027: where that review didn't look, at 5eb977c

**Two bugs found.** Neither lets an unsafe harvest through or loses data.

### Bugs
I saw both in Chromium, against the built server, on Friday, January 8, 2027. The farm has a 14-day wait, and the lines A1 and A2 in Mill Cove.

1. **A past closure whose end is typed with the wrong year is accepted, and closes the area for a year.**
   - **Input.** No. 0001 was harvested from A1 today. No. 0002 is released for January 11, and slip 3 is requested for February 7. A manager records last week's closure of Mill Cove, from December 28, 2026 and open again on December 31, but types this year in both dates. The form says "Check the year" of the first day alone. She corrects that to 2026, leaves the end as 2027-12-31, and presses "Close area".
   - **Right answer.** It's refused, with "Check the year" at the end too. NOTES.md says that the limits on a closure's first day and end catch a mistyped year, and README.md says that a date in the wrong year is refused. The closure that she meant voids and recalls nothing.
   - **What it did.** The form listed what it would void and recall, but didn't question the year. It then voided both slips for good, recalled No. 0001, and closed the area through December 30, 2027. The log reads "Closed from Mon Dec 28 through Thu Dec 30", with no year, and the January 11 release is stamped with those same days. So neither shows what went wrong.
2. **The logbook finds nothing when it's searched for a harvest day as it shows it.**
   - **Input.** The logbook has the row "Slip 1, No. 0001, Fri Jan 8, 2027, A1". Type `Jan 8` or `Fri Jan 8, 2027` in its search.
   - **Right answer.** That row. The search does cover the harvest day, and it's the only way to pick out one day's slips for an inspector.
   - **What it did.** It said "No results", and the CSV for that search had only its headings. Only `2027-01-08` finds the row, and the logbook neither shows nor suggests that form. `Slip 1` finds nothing either.

### What else I tried
- **Accounts and mail.** The link of someone who was disabled, withdrawn or invited again, a password reset, odd addresses, and 150 races of two managers demoting each other. A restart didn't restore a demoted or disabled ADMIN_EMAIL, or give it a yard lead's account. An invitation was mailed once after a six-hour mail outage and a crash.
- **The data folder.** A second server on it was refused. So was a log that was missing, or cut short after a clean stop. One that was cut short after `kill -9` started without its later changes, and the server's log warned of that.
- **Years of records.** With 20,000 lots and 20,000 dryings on 100 lines, the logbook, its CSV and the board each took under 0.1 s on the server. A start took 2.9 s, four times as long as with half of each. With 26,000 lots, on an eighth of a core, it took 41 s and still came up.
- **Slow and lost connections.** A late answer to a recall followed by its correction, a reload during a save, typing in a form that's being sent, and a release left on screen while the server was down.
- **The browser.** Ten tabs at once, a double click on "Sign and release", dark mode on a phone, three other languages and two far time zones, counts such as `1,200` and `1.200`, bad addresses and page numbers, and notes with `</script>`, a NUL or 120 emoji.
- **Not tried:** backups and `stet deploy docker`, whose tools weren't installed. `stet release` passed, but `--verify` needs one of those too.

### More for the owner to decide
I saw each of these, and none breaks a written rule. They start as the cases above do, on March 1.

8. **Should a harvest that's logged late go by the wait on its own day?** Sam harvests on March 1, under a 14-day wait. On March 2 Mara shortens the wait to 3 days, Sam logs the harvest, and she puts it back to 14. A drying of A1 from February 24 to 25 is then recorded. The lot was harvested 4 days into a 14-day wait, but isn't recalled.
9. **Should the logbook say that a lot is recalled?** With an open recall on No. 0001, the logbook's CSV for an inspector still reads "Harvested, 480 landed", like any other lot's.
10. **Should a closure that's ended on its first day read as "called off"?** Mara closes Mill Cove from March 1, which recalls that day's lot, and reopens it 12 hours later. The recall's cause now reads "closed from Mon Mar 1, but called off", and the entry no longer lists the lot as already harvested. Another manager could take a real closure for a false alarm.
11. **Should the logbook's search pick out one line?** With lines named as the sample's are, `Cove 2` also lists Cove 1 and Cove 3. And once a line is renamed, its new name finds none of its earlier slips.
