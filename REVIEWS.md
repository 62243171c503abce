# Reviews

## January 8, 2027: the whole app, at 7f0805b

**No bug found.**

What I tried, after reading the spec, the rules, the server and the screens:
- **The built server, with 10,000 lots, 30,000 deliveries and 960 dryings.** Closing their area and clearing all of its recalls each took 0.4 s. In Chromium the closure log drew in 2 s and showed the clearing in 1.3 s. The first screen took 7 s, with every lot harvested that day and recalled.
- **Repeats and restarts.** A closure and a clearing sent twice, a clearing sent again after `kill -9`, a restart while a clearing's reply was lost, and a delivery pressed again after a two-minute outage. Each was saved once.
- **Callers at once.** Two managers' clearings raced a new drying 60 times. At most one was accepted, and none ended a recall that had the drying as a cause.
- **Strangers.** A visitor reading the logs, a skipper reading the crew list, and an invitation to an address that's taken.
- **Edges.** The first eligible day, a wait one day longer, two dryings that end together, signing again and then striking the drying out, days 120 and 121, years 1 and 9999, and a half-typed date.
- **Odd text.** Buyers with a formula, quotes, a newline or the name "Undelivered" in the CSV, and bad logbook addresses. A void release with a landing, and the longest note, reason, and farm, area and line names, prints on one sheet.
- **Screens.** A form left open past midnight, Back and reload with a form half filled, an entry that's ended while a manager types, the Recalls table's order and pages, and four runs of 150 random steps.

### For the owner to decide
I saw each of these. None breaks a written rule, but each could hurt someone. The worst come first. Each starts on a fresh farm on March 1, with a 14-day wait and the line A1 in Mill Cove. Sam is a skipper, Lena a yard lead and Mara a manager.

1. **Should a return recall a lot that was cleared while the cages were recorded as up?** Sam logs a harvest from A1, and then records a lift on February 1 with no return. Mara clears its recalls with "They went back on Feb 2". Sam then records the return as February 27. The lot was harvested 2 days into a 14-day wait, but it stays cleared, and the form gives no warning.
2. **Should a new cause recall a lot whose recall is closed?** A lot is recalled for a drying, its buyer sends back 0 of 480, and Mara closes the recall. She then closes Mill Cove from March 1. No recall opens, though the buyer was only told of the drying. The closure just lists the lot as already harvested.
3. **Should a manager be asked whether a voided release was used?** Sam harvests on a release and doesn't log it. On March 3 Mara closes the area from March 1. The form warns her to log any harvest first. If she doesn't know of one, the slip is voided, nothing is recalled, and the closure's entry doesn't mention it. Her first screen shows a void slip and nothing waiting for her. The oysters are only traced if Sam tells her.
4. **Should a mistyped count be correctable?** Sam logs 48 for 480. Nobody can change it, and a delivery of 480 is refused, so 432 oysters can never be traced to a buyer.
5. **Should a line that's up take an earlier drying?** A1 is harvested on March 1 and lifted on March 3. Lena then finds that February 26 to 27 is missing from its log. The line's page only offers "Record return", so that lot isn't recalled until the cages are back or the lift is struck out. The server does accept the drying, and recalls the lot.
6. **Is it still right to trust managers this far?** Mara moved the zone to Pacific/Kiritimati and back, and in between a release for March 2, the first eligible day, was logged on March 1. She also renamed a second yard lead's account "Lena", and its signature reads as Lena's.
7. **Should a mistake that's recorded twice be clearable at once?** With the same closure entered twice, each recall has two causes, so neither entry offers "Clear its recalls". Every slip has to be opened, however many there are.
