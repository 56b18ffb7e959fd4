# Good Weather Days

A weather routing firm's voyage portal. It judges a hired ship's promised speed by only the days that were calm enough to count.

- A **client** opens a voyage with the terms of their deal, including any margin and its rule on currents, and logs each day's distance and hours, by hand or pasted from a spreadsheet.
- An **analyst** works through a queue of voyages, adds each day's wind, waves and current, sets aside any day that wasn't a fair test, and issues a report, which can be printed or downloaded. The client is mailed a link.
- Both see which days count and why the others don't, the speed over them, the hours lost over the whole voyage and what those cost in hire. They can send each other messages, and see who changed what. If the client changes or removes a day after it gets its weather, the voyage and its reports list that date as revised.
- A voyage's screen ends with the same ship's latest five other voyages, and its usual speed over them. A client gets only their own voyages there, and an analyst gets every client's, so their usual speeds can differ.
- An **admin** is an analyst who can also delete a disabled client's voyage that has no weather, under its Edit details.

Four limits to know of:
- A ship is known only by its name, ignoring capitals and any spaces at either end. So "MV Petrel" isn't "Petrel", and two ships that share a name are taken for one. Capitals follow Unicode's default rules, which don't pair Turkish İ with i, or I with ı.
- The form used to ask clients to take any margin off the promised speed. On a voyage where they did, put the speed back as written before you give it a margin, or that's allowed twice.
- A new day can't be dated before 1 January 2000. One that's already saved still opens, and can be removed.
- Where weather was saved by a release that didn't list revised dates, only changes after the upgrade are listed. The log as it stood at the upgrade gives those dates their first figures, so a day that had been removed by then is listed as "was removed" if it's logged again. Earlier changes are in the history, and earlier reports list nothing.

NOTES.md has the rules.

## Starting it

    ADMIN_EMAIL=you@example.com ADMIN_PASSWORD=choose-a-password stet run --watch

Open http://127.0.0.1:8081 and sign in as that admin, who is an analyst too, and can invite others on the People screen. Admins can demote or disable each other. Anyone can join as a client, with a code that's mailed to them. Until mail is set up, the server prints it instead.

That needs Node 22.15 or later. To check a change, run `stet prove` and `stet test --scripts`, which also needs Python 3.

Start reading at share/performance.stet, which has the sums. src/rules.stet has the rules on saved data, src/access.stet says who may do what, and site/src/ has the screens.

## What's proved, and what's tested

Proved of the sums:
- A day counts exactly when both its wind and its waves are within the limits, it isn't set aside, and it satisfies the rule on currents.
- There's a verdict exactly when some day counts. Its speed and its hours lost are the exact answers, to the nearest hundredth, for the speed to meet and any correction for currents. The hours are left out only if the days that count come to no distance, or less once they're corrected.
- A storm day never changes the totals that the speed comes from. Nor does a day that's set aside, though its distance is in the whole voyage. A ship that makes the speed to meet on every good day loses no hours, and currents that were all against it never shorten its distance.
- With no margin, currents ignored and nothing set aside, the same days count as before there were such things, and the verdict obeys the same formula. That the working is as before is only tested.
- Each day's speed, its correction and the first reason that it doesn't count are right, and so are the speed to meet, the two times in the working and the price of the hours lost.
- A voyage is judged on its saved terms and on every day in its log, each once, in order, and with its own date's weather and any reason for setting it aside.

Proved of a ship's other voyages, as the server sends them (src/other_voyages.stet):
- Each line is another voyage that the viewer may see, with the same ship's name and a verdict. It has that voyage's route and first day, and the same sums on the same figures as its own screen.
- There are at most five, with the latest first, and such a voyage is only left out for five that are no earlier.
- The usual speed is the exact answer for those lines, to the nearest hundredth, with a corrected distance below 0 taken as 0.
- Which names are the same, that no voyage is listed twice, and which lines are marked as another client's, is only tested.

Proved of every change that the server can make, even by a route that's added later (src/rules.stet):
- Only a client opens a voyage, and it never passes to another.
- Only its client changes its log, or says whether the ship has arrived. No day from before 2000 is added.
- It's deleted only before it has weather, and only by its client, or by an admin while that account is disabled.
- Once it has weather, which is never removed, only an analyst changes its details or terms. A current is never removed either.
- A date that has weather can't be changed, removed or logged again without its first figures being kept, and those never change. A voyage's revised dates are exactly those that differ from them, each once and in order.
- Only an analyst changes the weather, a current or which days are set aside, or issues a report, and never on a voyage of their own.
- A new report has the next number, its voyage's figures and revised dates at that moment, no day that's awaiting weather, and the verdict and the working for those figures.
- Only its client and the analysts add to its history, and each side marks messages as read only for itself.
- An issued report is never changed or removed, and nor is an entry in the history of a voyage that still exists.
- Each opening, amendment, arrival, report and changed day, weather, current or reason for setting a day aside is put in the history, with who did it, their name at the time, and when. It has the words that src/change_texts.stet gives for that change. That those words are right, and name every part of an amendment, is only tested.

Proved of what a client can learn (src/privacy.stet):
- Any call that names another's voyage gets the same refusal as one for a voyage that doesn't exist.
- Whatever the other clients' voyages are, a client gets the same list, voyages, ship's other voyages, usual speeds, reports and histories, and the same reply or refusal to each change. That leaves out the limits on what they store, which are checked afterwards. That those count only their own voyages is only tested.
- That's about one call at a time, for the exports on voyages that there are today. A new one isn't covered until it's added there, though it can only look inside a voyage's rows through one function, which is proved to let in just its client and the analysts.
- That a change copies nothing from one voyage to another and leaves the others' rows alone, that the account routes give nothing away, and that a client can't ask whether an admin may delete a voyage, is only tested. Nothing checks how long a reply takes.

It's also proved that a paste of weather changes a date only by giving it its first weather or a missing current, and that Issue saves the figures and the revised dates that the analyst's page says it was showing. A voyage's stage asks for weather exactly when a day has none, or lacks a current that the terms need, and for a report exactly when the ship has arrived, its weather is complete and no latest report has those figures. Finding that report is only tested.

A side is proved to be flagged exactly when the latest message is the other side's and is beyond its mark. "Mark as read" is proved to move only that mark, and no further than the entry that the page names. That the page names the newest one on its screen, and that no other call moves a mark, is only tested.

A voyage's figures and its stage, and whether its report is out of date, are proved to depend on no other voyage's rows.

A report saves which of its days count, its speed to meet, its correction, its working and its price, so a change to the sums doesn't reach it. The compiler refuses a report screen or a spreadsheet that calls those sums. It wouldn't notice a new sum that's written there, and a report's wording and layout aren't saved. The list and a voyage's own screen always use today's sums, even beside "Reported" or "As in report 1", so a change to the sums has to deal with those. Reports from before the working was saved get theirs from a frozen copy of the sums, in src/first_reports.stet, which is only tested.

The proofs are about calls that don't panic. They trust Stet's store, and that sign-in found the right person.

Checked at run time, on every change: that only staff set someone else's name, that a voyage's rows belong to its client, that a deleted voyage leaves none behind, and the limits on what a client stores (src/limits.stet).

Only tested: that each fair change is accepted and saves what was asked for, everything that the screens show, the dates that a log skips, the limits on a log's future dates and its length, that the longest voyage's sums don't overflow, that only a logged day can be set aside, the rest of pasting, the mail, when an invitation ends, and what happens with a screen that's behind, people acting at once, a lost reply or a crash.

## Stet's parts

Every table is an extra/data_table. The revised dates aren't one, but a sentence each, so that they fit in a dialog and read the same in a spreadsheet. The days set aside are a list too, so that a long reason is never cut short, and so are the terms of a correction, which make one sum. A ship's other voyages stay a table on a phone, since cards would take more than a screen. The table's `grid` isn't used, since that saves one cell at a time, and a day's two figures have to be checked together. A paste has dates in it, so that a row can't land on the wrong day. Nothing is uploaded, and no list of choices is long enough for a combobox. Stet has no part for charts here, so that's plain SVG.

## Putting it online
Stet's pages are experimental, and `stet doc KNOWN.pages` lists their known bugs.

For a hosting service, run `stet release --verify --target x86_64-linux-gnu` and then `stet deploy docker`, which adds a Dockerfile and out/backup. Ship everything in out/, and give it these settings. `stet doc DEPLOY BACKUPS` has the rest.
- HOST=0.0.0.0 serves other machines, and PORT is 8080 by default. HOSTS lists the names that people call it by, separated by commas, such as notes.example.com or a router's nas.lan or nas.fritz.box. The server refuses any other, apart from an address or a local name such as localhost.
- STET_BEHIND_PROXY=https says that a proxy in front of it handles TLS. With no proxy, as on a local network, set it to `none`. Passwords and cookies then travel unencrypted.
- DATA is the folder that it saves in, which has to be on a disk that lasts. After the first start, set DATA_THERE=1, so that it won't start empty if that disk is missing. Back it up with `out/backup --from FOLDER --to NEW_FOLDER`, and never with cp.
- ADMIN_EMAIL and ADMIN_PASSWORD add an admin. Use an address that's yours, since its mail can reset the password. If no admin can sign in, a new address adds another.
- SMTP is the mail relay's HOST:PORT, and SMTP_LOGIN is user:password@HOST if it needs a login. MAIL_FROM is the sender's address, and SITE_URL is where a mail's links lead.

Take a backup before you upgrade. An earlier release refuses data that has a margin, a current or a rule on them, a day set aside, a report's working, revised dates, messages marked as read, the names in a history or who offered a staff role, if it didn't save those itself.
