# Good Weather Days

A company that hires a ship is promised a certain speed in good weather, with limits on the wind and the waves written into the deal. This web app is a weather routing firm's portal for checking that promise. It finds the ship's speed over only the days that were calm enough to count, and the hours that were lost if that speed is applied to the whole voyage.

Three kinds of people sign in to it:
- A **client** hires ships. They open a voyage with the terms of their deal, and log each day's distance and hours, by hand or pasted from a spreadsheet. The terms may allow a margin on the speed, and may have a rule on currents.
- An **analyst** works for the firm. They go through a queue of voyages, add each day's wind, waves and current, and set aside any day that wasn't a fair test. Then they issue a report, which can be printed or downloaded, and the client is mailed a link to it.
- An **admin** is an analyst who also gives out roles. An admin can delete a disabled client's voyage that has no weather, under its "Edit details".

The client and the analysts both see which days count and why the others don't, the speed, the hours lost and what those cost in hire. They can see who changed what, and send each other messages, which bring a voyage to the top of the other side's list. If the client changes or removes a day after it gets its weather, the voyage and its reports list that date as revised. A voyage's screen ends with the same ship's latest five other voyages, and its usual speed over them.

NOTES.md has the rules in full.

## From a voyage to its report

You need Stet, and Node 22.15 or later. Start the server from this folder, which also adds the first admin:

    ADMIN_EMAIL=you@example.com ADMIN_PASSWORD=choose-a-password stet run --watch

You'll play the client first, and then the analyst.

1. Open http://127.0.0.1:8081 and press "Create an account". Enter the email ann@example.com, the name Ann and the password anns-own-password, and press "Join". Mail isn't set up yet, so the server prints her code in its terminal. Enter that, and press "Join" again.

2. Press "New voyage", and enter these terms. Leave the margin blank and the currents ignored, and press "Open voyage".

   | Field | Value |
   |-|-|
   | Ship | Petrel |
   | Hired by | Northgate Grain |
   | From | Santos |
   | To | Rotterdam |
   | Promised speed (knots) | 13 |
   | Wind limit (Beaufort) | 4 |
   | Wave limit (meters) | 1.25 |
   | US dollars a day (optional) | 18000 |

3. Press "Paste days", paste these rows and press "Add rows". Then press "Mark as arrived".

   ```
   Date,Miles,Hours
   2026-03-01,288,24
   2026-03-02,200,24
   2026-03-03,162,12
   ```

4. Sign out, and sign in as you@example.com with the password choose-a-password. Open Petrel, press "Paste weather", paste these rows and press "Add rows".

   ```
   Date,Wind,Waves
   2026-03-01,4,1.25
   2026-03-02,7,3.5
   2026-03-03,2,0.5
   ```

5. Press "Issue a report", and then "Issue".

The report opens. It's a final report, which says "Promise missed" and has these figures:

| Good weather days | Good weather speed | Hours lost | Hire for those hours |
|-|-|-|-|
| 2 of 3 | 12.50 kn | 2.00 h | $1,500 |

The first day is exactly on both limits, so it counts, and the second is over them, so it doesn't. The two that count make 450 nautical miles in 36 hours, which is 12.5 knots. The whole 650 miles take 52 hours at that speed and 50 at the promised one, so 2 hours are lost.

Anyone can join as a client, as Ann did. An admin invites analysts and other admins on the People screen, and admins can demote or disable each other.

## What's proved, and what's tested

The proofs cover the sums, and what the server saves and lets a client see. They trust Stet's store, and that sign-in found the right person with the right role, and they say nothing of a call that panics. **What the screens show is only tested.** So is the step that hands a voyage's figures to its own screen and to the list of voyages.

These are proved of the sums:
- A voyage's figures are its saved terms and every day in its log, each once and in order, with that date's weather and any reason for setting it aside.
- A day counts exactly when both its wind and its waves are within the limits, it isn't set aside, and it satisfies the rule on currents.
- There's a verdict exactly when some day counts. Its speed and its hours lost are right to the nearest hundredth, allowing for any margin and any correction for currents. The hours lost are left out only if the days that count come to no distance, or less once they're corrected.
- A storm day, or one that's set aside, never changes the totals that the speed comes from. Its distance is still in the whole voyage.
- A ship loses no hours if it makes the speed to meet on every day that counts, after any correction for currents. Currents that were all against it never shorten its distance.
- Each day's speed, its correction and the first reason that it doesn't count are right. So are the speed to meet, the two times in the working and the price of the hours lost.
- With no margin, currents ignored and nothing set aside, only the wind and the waves decide which days count, and their speed as logged is held to the promise as written.

These are proved of a ship's other voyages, as the server sends them (src/other_voyages.stet):
- Each line is another voyage of that ship, which has a verdict and which the viewer may see. It has that voyage's route and first day, and the right sums for its saved figures.
- There are at most five, with the latest first. A voyage is only left out if five that are no earlier are listed.
- The usual speed is right for those lines, to the nearest hundredth, with a corrected distance below 0 taken as 0.
- It's only tested which names count as the same ship, that no voyage is listed twice, and that the right lines say "Another client's".

These are proved of every change that the server can make, even by a route that's added later (src/rules.stet):
- Only a client opens a voyage, and it never passes to another.
- Only its client changes its log, or says whether the ship has arrived. No day from before 2000 is added.
- It's deleted only before it has weather, and only by its client, or by an admin while that account is disabled.
- Once it has weather, only an analyst changes its details or terms. Weather and currents are never removed.
- If a date's log changes after it gets its weather, its first figures are kept for good. A voyage's revised dates are exactly those that differ from their first figures, each once and in order.
- Only an analyst changes the weather, a current or which days are set aside, or issues a report, and never on a voyage of their own.
- A new report has the next number, its voyage's figures and revised dates at that moment, and the verdict and the working for those figures. None of its days is awaiting weather.
- An issued report is never changed or removed, and nor is an entry in the history of a voyage that still exists.
- Only its client and the analysts add to a history, and each side marks messages as read only for itself.
- Every change to a voyage, short of deleting it, is put in its history, with who made it, their name at the time, and when. That the entry's words are right, and name every part of an amendment, is only tested.

These are proved of what a client can learn, one call at a time (src/privacy.stet):
- A call that names another's voyage gets the same refusal as one for a voyage that doesn't exist.
- Other clients' voyages make no difference to a client's list, voyages, reports, histories or usual speeds, or to the answer that a change gets. The limits on what a client stores aren't covered, and it's only tested that they count just that client's voyages.
- That covers the calls on voyages that there are today, and a new one has to be added there. Even a new one can open a voyage's rows only for its client or an analyst, though that doesn't hide that the voyage exists, whose it is or which dates it has.
- It's only tested that a change copies nothing from one voyage to another and leaves the others alone, that the calls on accounts give nothing away, and that a client can't ask whether an admin may delete a voyage. Nothing checks how long a reply takes.

These are proved too:
- A paste of weather changes a date only by giving it its first weather or a missing current.
- Issue saves the figures and the revised dates that the analyst's page says it was showing.
- A voyage's stage asks for weather exactly when a day has none, or lacks a current that the terms need. It asks for a report exactly when the ship has arrived, the weather is complete and no latest report has those figures. Finding the latest report is only tested.
- A voyage's figures, its stage and whether its report is out of date depend on no other voyage.
- A message is flagged exactly when it's the latest, is from the other side and hasn't been marked as read. "Mark as read" goes no further than the entry that the page names. That the page names the newest one on its screen, and that nothing else marks a message, is only tested.

Some rules aren't proved, but the server checks them on every change. Only staff set someone else's name, a voyage's rows belong to its client, a deleted voyage leaves none behind, and a client stores no more than src/limits.stet allows.

The rest is only tested:
- Tests check who may give out roles or disable an account, when an invitation ends, and the mail.
- They check that each fair call is accepted, and that a change saves what was asked for.
- They check how a paste is read, the dates that a log skips, the limits on a log's future dates and its length, and that only a logged day can be set aside.
- They check that the longest voyage's sums don't overflow.
- They check that weather is saved as it was typed and for the day that was meant, on a slow line or when a save fails, and that no analyst overwrites another's unseen.
- They check the order of the list and its number of messages, and that a report's remarks are kept until it's issued.
- They check what happens with a screen that's behind, people acting at once, a lost reply or a crash.
- The first reports were saved without their working, and get it from a frozen copy of the sums in src/first_reports.stet. Tests check that copy, and that today's sums give the same working for a voyage with no margin, currents ignored and nothing set aside.

## Limits to know of

- A ship is known only by its name, ignoring capitals and any spaces at either end. So "MV Petrel" isn't "Petrel", and two ships that share a name are taken for one. Capitals follow Unicode's default rules, which don't pair Turkish İ with i, or I with ı.
- Accents and inner spaces make a different ship. So "Étoile" isn't "Etoile", and "Sea Star" isn't the same with two spaces in it.
- A voyage that's entered twice is judged twice, each time on its own terms, and counts twice in the ship's usual speed.
- A client whose history on a voyage is full can't mark the ship as arrived, and an analyst can't do it for them.
- In a paste of weather that has no headings, the columns are taken on trust as the date, the wind, the waves and any current. Paste the headings too, and they're checked.
- A new day can't be dated before 1 January 2000.
- A client gets only their own voyages among a ship's others, and an analyst gets every client's, so their usual speeds can differ.

## Putting it online

Stet's pages are experimental, and `stet doc KNOWN.pages` lists their known bugs.

For a hosting service, run `stet release --verify --target x86_64-linux-gnu` and then `stet deploy docker`, which adds a Dockerfile and out/backup. Ship everything in out/, and give it these settings. `stet doc DEPLOY BACKUPS` has the rest.
- HOST=0.0.0.0 serves other machines, and PORT is 8080 by default. HOSTS lists the names that people call it by, separated by commas, such as notes.example.com or a router's nas.lan or nas.fritz.box. The server refuses any other, apart from an address or a local name such as localhost.
- STET_BEHIND_PROXY=https says that a proxy in front of it handles TLS. With no proxy, as on a local network, set it to `none`. Passwords and cookies then travel unencrypted.
- DATA is the folder that it saves in, which has to be on a disk that lasts. After the first start, set DATA_THERE=1, so that it won't start empty if that disk is missing. Back it up with `out/backup --from FOLDER --to NEW_FOLDER`, and never with cp.
- ADMIN_EMAIL and ADMIN_PASSWORD add an admin. Use an address that's yours, since its mail can reset the password. If no admin can sign in, a new address adds another.
- SMTP is the mail relay's HOST:PORT, and SMTP_LOGIN is user:password@HOST if it needs a login. MAIL_FROM is the sender's address, and SITE_URL is where a mail's links lead.

## Upgrading from an earlier release

- Take a backup before you upgrade. An earlier release refuses data that has a margin, a current or a rule on them, a day set aside, a report's working, revised dates, messages marked as read, the names in a history or who offered a staff role, if it didn't save those itself.
- The form used to ask clients to take any margin off the promised speed. On a voyage where they did, put the speed back as written before you give it a margin, or that's allowed twice.
- A day from before 2000 that's already saved still opens, and can be removed.
- Where weather was saved by a release that didn't list revised dates, only changes after the upgrade are listed. The log as it stood at the upgrade gives those dates their first figures, so a day that had been removed by then is listed as "was removed" if it's logged again. Earlier changes are in the history, and earlier reports list nothing.

## Changing the code

Start reading at share/performance.stet, which has the sums. src/rules.stet has the rules on saved data, src/access.stet says who may do what, and site/src/ has the screens. AGENTS.md says what a change has to keep to. To check one, run `stet prove` and `stet test --scripts`, which also needs Python 3.

Know this before you change the sums:
- A report has saved which of its days count, its speed to meet, its correction, its working and its price, so it keeps them. Its wording and layout aren't saved.
- The compiler refuses a report screen or a spreadsheet that calls today's sums, but wouldn't notice a new sum that's written there.
- The list and a voyage's own screen always use the newest sums, even beside "Reported" or "As in report 1", so they could then disagree with the report.

The page leaves a few of Stet's parts unused. Nothing is uploaded, and no list of choices is long enough for a combobox. A day isn't edited in a table's `grid`, since its figures have to be checked together. Where a screen has a list in place of a table, a comment there says why.
