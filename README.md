# Good Weather Days

A weather routing firm's voyage portal. It judges a hired ship's promised speed by only the days that were calm enough to count.

- A **client** opens a voyage with the terms of their deal, and logs each day's distance and hours, by hand or pasted from a spreadsheet.
- An **analyst** works through a queue of voyages, adds each day's wind and waves, and issues a report, which can be printed or downloaded. The client is mailed a link.
- Both see which days count, the speed over them, the hours lost over the whole voyage and what those cost in hire. They can send each other messages, and see who changed what.

NOTES.md has the rules and the open questions.

## Starting it

    ADMIN_EMAIL=you@example.com ADMIN_PASSWORD=choose-a-password stet run --watch

Open http://127.0.0.1:8081 and sign in as that admin, who is an analyst too, and can invite others on the People screen. Admins can demote or disable each other. Anyone can join as a client, with a code that's mailed to them. Until mail is set up, the server prints it instead.

That needs Node 22.15 or later. To check a change, run `stet prove` and `stet test --scripts`, which also needs Python 3.

Start reading at share/performance.stet, which has the sums. src/rules.stet has the rules on saved data, src/access.stet says who may do what, and site/src/ has the screens.

## What's proved, and what's tested

Proved of the sums:
- A day counts exactly when it has weather, and both its wind and its waves are within the limits.
- There's a verdict exactly when some day counts. Its speed and its hours lost are the exact answers, to the nearest hundredth. The hours are left out only if the ship didn't move on any day that counts.
- A storm day never changes the totals that the speed comes from, and a ship that makes its speed on every good day loses no hours.

Proved of every change that the server can make:
- Only an analyst changes the weather or issues a report, and never on a voyage of their own.
- Only a voyage's client changes its log, and a voyage never passes to another client. Once it has a report, its client can't change its terms.
- A new report has the figures that the server reads for its voyage at that moment, with weather on every day, and the verdict for them. Gathering those figures from the saved days is only tested.
- An issued report is never changed or removed, and nor is an entry in the history of a voyage that still exists.

Proved of reading: the one function that lets a query look inside a voyage's rows lets in just its client and the analysts. That no count or refusal gives anything away is only tested.

Also only tested: everything that the screens show, the price of the hours lost, pasting, the mail, that each change is put in the history, and what happens with a screen that's behind, people acting at once, a lost reply or a crash.

## Stet's parts

Every table is an extra/data_table. Its `grid` isn't used, since that saves one cell at a time, and a day's two figures have to be checked together. A paste has dates in it, so that a row can't land on the wrong day. Nothing is uploaded, and no list of choices is long enough for a combobox. Stet has no part for charts here, so that's plain SVG.

## Putting it online
Stet's pages are experimental, and `stet doc KNOWN.pages` lists their known bugs.

For a hosting service, run `stet release --verify --target x86_64-linux-gnu` and then `stet deploy docker`, which adds a Dockerfile and out/backup. Ship everything in out/, and give it these settings. `stet doc DEPLOY BACKUPS` has the rest.
- HOST=0.0.0.0 serves other machines, and PORT is 8080 by default. HOSTS lists the names that people call it by, separated by commas, such as notes.example.com or a router's nas.lan or nas.fritz.box. The server refuses any other, apart from an address or a local name such as localhost.
- STET_BEHIND_PROXY=https says that a proxy in front of it handles TLS. With no proxy, as on a local network, set it to `none`. Passwords and cookies then travel unencrypted.
- DATA is the folder that it saves in, which has to be on a disk that lasts. After the first start, set DATA_THERE=1, so that it won't start empty if that disk is missing. Back it up with `out/backup --from FOLDER --to NEW_FOLDER`, and never with cp.
- ADMIN_EMAIL and ADMIN_PASSWORD add an admin. Use an address that's yours, since its mail can reset the password. If no admin can sign in, a new address adds another.
- SMTP is the mail relay's HOST:PORT, and SMTP_LOGIN is user:password@HOST if it needs a login. MAIL_FROM is the sender's address, and SITE_URL is where a mail's links lead.
