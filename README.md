# Harvest slips

A web app for one oyster farm. A skipper requests a harvest on a carbon-copy slip that already has the line's last drying and earliest eligible day. The yard lead signs for those dates, the manager signs that the area is open, and the slip becomes a numbered release to print for the boat. A new drying or a closure voids the unused slips that it affects, and stamps the reason across them.

It also has a three-week board of every line, logs of dryings and closures, and a logbook of every slip, which downloads as CSV. NOTES.md has the rules, and some questions for the owner.

## Starting it

    ADMIN_EMAIL=you@example.com ADMIN_PASSWORD=… stet run --watch    # needs Node 22.15 or later

Open http://127.0.0.1:8081 and sign in. You're the manager. Add your lines and invite your crew, whose mail is printed in the terminal. Or press **Load a sample farm**, and then **Try out** on the Crew screen to sign in as a skipper or a yard lead.

To check a change, run `stet prove --thorough` and then `stet test --thorough --scripts`. After changing a saved type, run `stet accept`.

## What's proved

These hold for every change that the server can make, provided that Stet's store works as documented.

- No unused slip is ever for a day inside the waiting period of a recorded drying, or for a day when its area is recorded as closed. A drying that's struck out doesn't count.
- No slip is requested, signed or logged as harvested for such a day, or for a day when its cages are recorded as still up.
- Voiding stamps every unused slip that's inside a waiting period or a closure, and leaves every other slip untouched.
- The yard lead signs before the manager. Each signature on a slip is made by its own account, in the right role. Nobody approves their own request, or gives both approvals.
- A request, a signature and the dates that were confirmed never change. Nor does a slip that's harvested, void, declined or withdrawn, and no slip is deleted.
- Each release takes the next number. A harvest is only logged against a release, for no more than its count.
- Only a manager changes the settings, areas, lines, names or closures. A skipper can't strike out a drying. No drying or closure is erased, and a drying's dates aren't rewritten.

## What's only tested

- That a request or a signature that should go through does, and that each refusal says why.
- Which drying a slip shows, its earliest eligible day, the names and times on it, and the words of its stamp.
- Everything that depends on today's date, such as a slip expiring.
- Who may withdraw, decline, log a harvest or manage accounts, that visitors see nothing, and that only managers see email addresses. No table is private, since the whole crew may read every row.
- Stale screens, people acting at once, lost replies, crashes and restarts.
- The whole page, including the list of slips that a form warns it will void.

## What it can't do

- It can't reach paper. A skipper whose release is voided is warned when they open the app, and gets no mail or text.
- It tells people apart by account, so a manager who invites a second address of their own could sign twice.
- It only knows the closures that a manager records.

## Finding your way

| Where | What |
|-|-|
| share/waiting.stet, share/closed_days.stet | Which days a drying or a closure rules out |
| src/state.stet, src/*_rules.stet, src/safety.stet | What's saved, the rules for every change, and the harm that they prevent |
| src/access.stet | Who may do what |
| src/slips.stet, src/voiding.stet | A slip's way from request to harvest, and how it's voided |
| site/src/ | The screens. paper.stet draws the slip |

The page uses Stet's look, data table, dialogs, menus, toasts, tooltips, combobox and icons. It leaves out tabs, since the three trays of slips are meant to be seen together. The logbook is the only data table: the line board is a calendar drawing, and the crew, dryings and closures are lists with nothing to sort. A line is chosen with a plain select and not the combobox, since a phone's own picker needs no typing with wet hands.

## Putting it online
Stet's pages are experimental, and `stet doc KNOWN.pages` lists their known bugs.

For a hosting service, run `stet release --verify --target x86_64-linux-gnu` and then `stet deploy docker`, which adds a Dockerfile and out/backup. Ship everything in out/, and give it these settings. `stet doc DEPLOY BACKUPS` has the rest.
- HOST=0.0.0.0 serves other machines, and PORT is 8080 by default. HOSTS lists the names that people call it by, separated by commas, such as notes.example.com or a router's nas.lan or nas.fritz.box. The server refuses any other, apart from an address or a local name such as localhost.
- STET_BEHIND_PROXY=https says that a proxy in front of it handles TLS. With no proxy, as on a local network, set it to `none`. Passwords and cookies then travel unencrypted.
- DATA is the folder that it saves in, which has to be on a disk that lasts. After the first start, set DATA_THERE=1, so that it won't start empty if that disk is missing. Back it up with `out/backup --from FOLDER --to NEW_FOLDER`, and never with cp.
- ADMIN_EMAIL and ADMIN_PASSWORD add the first manager. Use an address that's yours, since its mail can reset the password. If no manager can sign in, a new address adds another. Any manager can demote or disable the others.
- SMTP is the mail relay's HOST:PORT, and SMTP_LOGIN is user:password@HOST if it needs a login. MAIL_FROM is the sender's address, and SITE_URL is where a mail's links lead.
