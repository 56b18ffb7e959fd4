# Good Weather Days

A weather routing firm's voyage portal. It judges a hired ship's promised speed by only the days that were calm enough to count.

- A **client** opens a voyage with the terms of their deal, including any margin and its rule on currents, and logs each day's distance and hours, by hand or pasted from a spreadsheet.
- An **analyst** works through a queue of voyages, adds each day's wind, waves and current, sets aside any day that wasn't a fair test, and issues a report, which can be printed or downloaded. The client is mailed a link.
- Both see which days count and why the others don't, the speed over them, the hours lost over the whole voyage and what those cost in hire. They can send each other messages, which bring a voyage to the top of the other side's list, and see who changed what. If the client changes or removes a day after it gets its weather, the voyage and its reports list that date as revised.
- A voyage's screen ends with the same ship's latest five other voyages, and its usual speed over them. A client gets only their own voyages there, and an analyst gets every client's, so their usual speeds can differ.
- An **admin** is an analyst who also gives out roles, and can delete a disabled client's voyage that has no weather, under its Edit details.

Limits to know of:
- A ship is known only by its name, ignoring capitals and any spaces at either end. So "MV Petrel" isn't "Petrel", and two ships that share a name are taken for one. Capitals follow Unicode's default rules, which don't pair Turkish İ with i, or I with ı.
- Accents and inner spaces make a different ship. So "Étoile" isn't "Etoile", and "Sea Star" isn't the same with two spaces in it.
- A voyage that's entered twice is judged twice, each time on its own terms, and counts twice in the ship's usual speed.
- A client whose history on a voyage is full can't mark the ship as arrived, and an analyst can't do it for them.
- In a paste of weather that has no headings, the columns are taken on trust as the date, the wind, the waves and any current. Paste the headings too, and they're checked.
- The form used to ask clients to take any margin off the promised speed. On a voyage where they did, put the speed back as written before you give it a margin, or that's allowed twice.
- A new day can't be dated before 1 January 2000. One that's already saved still opens, and can be removed.
- Where weather was saved by a release that didn't list revised dates, only changes after the upgrade are listed. The log as it stood at the upgrade gives those dates their first figures, so a day that had been removed by then is listed as "was removed" if it's logged again. Earlier changes are in the history, and earlier reports list nothing.

NOTES.md has the rules.

## Starting it

    ADMIN_EMAIL=you@example.com ADMIN_PASSWORD=choose-a-password stet run --watch

Open http://127.0.0.1:8081 and sign in as that admin, who is an analyst too, and can invite others on the People screen. Admins can demote or disable each other. Anyone can join as a client, with a code that's mailed to them. Until mail is set up, the server prints it instead.

That needs Node 22.15 or later. To check a change, run `stet prove` and `stet test --scripts`, which also needs Python 3.

Start reading at share/performance.stet, which has the sums. src/rules.stet has the rules on saved data, src/access.stet says who may do what, and site/src/ has the screens.

## What's proved, and what's tested

The proofs cover the sums, and what the server saves and lets a client see. They trust Stet's store, and that sign-in found the right person with the right role, and they say nothing of a call that panics. **What the screens show is only tested.** So is the step that hands a voyage's figures to its own screen and to the list of voyages.

Proved of the sums:
- A voyage's figures are its saved terms and every day in its log, each once and in order, with that date's weather and any reason for setting it aside.
- A day counts exactly when both its wind and its waves are within the limits, it isn't set aside, and it satisfies the rule on currents.
- There's a verdict exactly when some day counts. Its speed and its hours lost are right to the nearest hundredth, allowing for any margin and any correction for currents. The hours lost are left out only if the days that count come to no distance, or less once they're corrected.
- A storm day, or one that's set aside, never changes the totals that the speed comes from. Its distance is still in the whole voyage.
- A ship loses no hours if it makes the speed to meet on every day that counts, after any correction for currents. Currents that were all against it never shorten its distance.
- Each day's speed, its correction and the first reason that it doesn't count are right. So are the speed to meet, the two times in the working and the price of the hours lost.
- With no margin, currents ignored and nothing set aside, the days that count and the verdict follow the same rules as before the app had those. That the working is as before is only tested.

Proved of a ship's other voyages, as the server sends them (src/other_voyages.stet):
- Each line is another voyage of that ship, which has a verdict and which the viewer may see. It has that voyage's route and first day, and the right sums for its saved figures.
- There are at most five, with the latest first. A voyage is only left out if five that are no earlier are listed.
- The usual speed is right for those lines, to the nearest hundredth, with a corrected distance below 0 taken as 0.
- Only tested: which names count as the same ship, that no voyage is listed twice, and the "Another client's" mark.

Proved of every change that the server can make, even by a route that's added later (src/rules.stet):
- Only a client opens a voyage, and it never passes to another.
- Only its client changes its log, or says whether the ship has arrived. No day from before 2000 is added.
- It's deleted only before it has weather, and only by its client, or by an admin while that account is disabled.
- Once it has weather, only an analyst changes its details or terms. Weather and currents are never removed.
- If a date's log changes after it gets its weather, its first figures are kept for good. A voyage's revised dates are exactly those that differ from their first figures, each once and in order.
- Only an analyst changes the weather, a current or which days are set aside, or issues a report, and never on a voyage of their own.
- A new report has the next number, its voyage's figures and revised dates at that moment, and the verdict and the working for those figures. None of its days is awaiting weather.
- An issued report is never changed or removed, and nor is an entry in the history of a voyage that still exists.
- Only its client and the analysts add to a history, and each side marks messages as read only for itself.
- Every change to a voyage, short of deleting it, is put in its history, with who made it, their name at the time, and when. That the entry's words are right, and name every part of an amendment, is only tested.

Proved of what a client can learn, one call at a time (src/privacy.stet):
- A call that names another's voyage gets the same refusal as one for a voyage that doesn't exist.
- Other clients' voyages make no difference to a client's list, voyages, reports, histories or usual speeds, or to the answer that a change gets. The limits on what a client stores aren't covered, and it's only tested that they count just that client's voyages.
- That covers the calls on voyages that there are today, and a new one has to be added there. Even a new one can open a voyage's rows only for its client or an analyst, though that doesn't hide that the voyage exists, whose it is or which dates it has.
- Only tested: that a change copies nothing from one voyage to another and leaves the others alone, that the calls on accounts give nothing away, and that a client can't ask whether an admin may delete a voyage. Nothing checks how long a reply takes.

Also proved:
- A paste of weather changes a date only by giving it its first weather or a missing current.
- Issue saves the figures and the revised dates that the analyst's page says it was showing.
- A voyage's stage asks for weather exactly when a day has none, or lacks a current that the terms need. It asks for a report exactly when the ship has arrived, the weather is complete and no latest report has those figures. Finding the latest report is only tested.
- A voyage's figures, its stage and whether its report is out of date depend on no other voyage.
- A message is flagged exactly when it's the latest, is from the other side and hasn't been marked as read. "Mark as read" goes no further than the entry that the page names. That the page names the newest one on its screen, and that nothing else marks a message, is only tested.

Checked at run time, on every change: that only staff set someone else's name, that a voyage's rows belong to its client, that a deleted voyage leaves none behind, and the limits on what a client stores (src/limits.stet).

Only tested:
- Who may give out roles or disable an account, when an invitation ends, and the mail.
- That each fair call is accepted, and that a change saves what was asked for.
- How a paste is read, the dates that a log skips, the limits on a log's future dates and its length, and that only a logged day can be set aside.
- That the longest voyage's sums don't overflow.
- That weather is saved as it was typed and for the day that was meant, on a slow line or when a save fails, and that no analyst overwrites another's unseen.
- The order of the list and its number of messages, and that a report's remarks are kept until it's issued.
- What happens with a screen that's behind, people acting at once, a lost reply or a crash.

If the sums are ever changed:
- A report has saved which of its days count, its speed to meet, its correction, its working and its price, so it keeps them. Its wording and layout aren't saved.
- The compiler refuses a report screen or a spreadsheet that calls today's sums, but wouldn't notice a new sum that's written there.
- The list and a voyage's own screen always use the newest sums, even beside "Reported" or "As in report 1", so they could then disagree with the report.
- Reports from before the working was saved get theirs from a frozen copy of the sums, in src/first_reports.stet, which is only tested.

## Stet's parts

Every table is an extra/data_table. The revised dates aren't one, but a sentence each, so that they fit in a dialog and read the same in a spreadsheet. The days set aside are a list too, so that a long reason is never cut short, and so are the terms of a correction, which make one sum. A ship's other voyages stay a table on a phone, since cards would take more than a screen. The table's `grid` isn't used, since that saves one cell at a time, and a day's two figures have to be checked together. A paste has dates in it, so that a row can't land on the wrong day. The weather form and the reason for setting a day aside ask their own question about someone else's change, since a form that follows the saved value takes that change in unseen until the first key. A report's remarks are kept by drafts.Autosave. Nothing is uploaded, and no list of choices is long enough for a combobox. Stet has no part for charts here, so that's plain SVG.

## Putting it online
Stet's pages are experimental, and `stet doc KNOWN.pages` lists their known bugs.

For a hosting service, run `stet release --verify --target x86_64-linux-gnu` and then `stet deploy docker`, which adds a Dockerfile and out/backup. Ship everything in out/, and give it these settings. `stet doc DEPLOY BACKUPS` has the rest.
- HOST=0.0.0.0 serves other machines, and PORT is 8080 by default. HOSTS lists the names that people call it by, separated by commas, such as notes.example.com or a router's nas.lan or nas.fritz.box. The server refuses any other, apart from an address or a local name such as localhost.
- STET_BEHIND_PROXY=https says that a proxy in front of it handles TLS. With no proxy, as on a local network, set it to `none`. Passwords and cookies then travel unencrypted.
- DATA is the folder that it saves in, which has to be on a disk that lasts. After the first start, set DATA_THERE=1, so that it won't start empty if that disk is missing. Back it up with `out/backup --from FOLDER --to NEW_FOLDER`, and never with cp.
- ADMIN_EMAIL and ADMIN_PASSWORD add an admin. Use an address that's yours, since its mail can reset the password. If no admin can sign in, a new address adds another.
- SMTP is the mail relay's HOST:PORT, and SMTP_LOGIN is user:password@HOST if it needs a login. MAIL_FROM is the sender's address, and SITE_URL is where a mail's links lead.

Take a backup before you upgrade. An earlier release refuses data that has a margin, a current or a rule on them, a day set aside, a report's working, revised dates, messages marked as read, the names in a history or who offered a staff role, if it didn't save those itself.
