# Notes

## Open questions
None.

## Rules that always hold
A *client* hires ships. An *analyst* works for the firm. An *admin* is an analyst who also gives out roles.

Who may see and do what:
- A client sees only their own voyages, and can't tell that anyone else's exist. Analysts see them all.
- Only a client opens a voyage, and they enter its terms. A client is one account, so colleagues don't share voyages.
- Only a voyage's client enters, corrects or removes its days' distances and hours, or says whether its ship has arrived.
- Only an analyst enters or changes the weather or a current, sets a day aside, brings one back, or issues a report.
- Nobody judges their own voyage. A client who becomes an analyst is still the client of the voyages that they opened.
- Once a voyage has any weather, only an analyst can change its details or its terms, which include the margin and the rule on currents. Wind and waves are enough for that. Weather and currents can be corrected, but never removed.
- A voyage can be deleted only before it has any weather, and only by its client, or by an admin while that client's account is disabled.
- Every change to a voyage is added to its history, with who made it and when. Only the two sides can read that or add to it, and nobody can rewrite it.
- A voyage never passes to another client, and keeps the time that it was opened.

How a voyage is judged:
- A day counts exactly when its wind and its waves are both within that voyage's limits, it isn't set aside, and it satisfies the rule on currents. Exactly on a limit is within it. Every other day shows why not.
- The *speed to meet* is the promised speed less any margin, and is at least 1 knot. The promise is always stated as written, with its margin.
- The good weather speed is the distance of the days that count, divided by their hours.
- The hours lost are the time that the whole distance takes at that speed, less the time that it takes at the speed to meet. A ship that makes that speed has kept its promise, and loses none.
- The whole distance and each day's own speed are as logged, whatever the currents, and whichever days are set aside.
- If no day counts, there's no verdict: no speed, and no hours lost.
- With no margin, currents ignored and nothing set aside, every answer is what it was before the app had those.

Currents, which are plus when they help the ship. The terms choose one rule:
- *Ignored*, the default: they affect no sum.
- *Corrected for*: each counting day's current times its hours comes off its distance, unrounded, before the good weather speed is found. If those distances total 0 or less, the ship didn't move.
- *No adverse current*: a day with a current below 0 doesn't count, and nothing is corrected.
- A day is *awaiting weather* if it has no wind and waves, or if it has no current under either of the last two rules. That goes for a stormy day too, and for one that's set aside. It doesn't count, and keeps its voyage in the queue.

Days set aside:
- An analyst can set aside a logged day that has wind and waves, with a reason that both sides see in full. They can change the reason, or bring the day back.
- That belongs to the date, so it outlasts corrections, removal and logging again. It doesn't make the date revised.
- Another analyst's reason never gets into an open form, and is only replaced once it has been shown.

Entering weather:
- A day's weather is saved only as an analyst typed it, for the day that they meant, however slow the line.
- If a figure misses its field, a day doesn't fit or a save fails, the analyst is told which day to start again from. Nothing that they typed after that is saved until they've answered, which figures, Tab and Enter can't do.
- No analyst overwrites another's weather unseen. Someone else's save never gets into an open form, and is only replaced once the analyst has been shown it and has chosen their own. That goes for a current and a correction too.

Revised dates:
- A date is *revised* while its distance or hours differ from what they were when it first got its wind and waves, or while it's removed. Only putting those figures back ends that.
- A voyage lists exactly its revised dates, in order, each with its first figures and its present ones. The sums use the present ones.

Reports:
- A report has the voyage's figures and its list of revised dates as they stood when it was issued, which are the ones that the analyst was looking at. A change to either puts it out of date. The figures include the terms, each current, and each reason for setting a day aside.
- A report keeps which of its days count, its speed to meet, its correction, its working and its price, even if the firm later changes its sums.
- An issued report is never changed or removed. A correction is a new report, with the next number.
- A report isn't issued until the voyage has a day, and no day is awaiting weather.

A ship's other voyages:
- A voyage's screen lists only voyages that the viewer may see, and the usual speed comes from just those listed. So another client's voyage never reaches a client's list, its five places or its usual speed, even for the same ship.
- An analyst's list and usual speed have every client's voyages, so they can differ from the client's. The analyst's screen says when a line is another client's.
- It's the same ship if it has the same name, ignoring capitals and any spaces at either end.
- The list has the latest five that have a verdict, by their first logged day and then by when they were opened. A voyage never lists itself, and each line agrees with that voyage's own screen.
- The *usual speed* is the distance of the listed voyages' days that count, divided by those days' hours. Each is judged on its own terms, and one that's corrected for currents gives its corrected distance, or 0 if that's below 0.
- It's only there to be read, and isn't in a report, a spreadsheet or a history. A change to one voyage never changes another's verdict, or puts its report out of date.

## Other rules that a user would notice
- Distances are in nautical miles, speeds in knots, wind in Beaufort force and waves in meters. A distance can have one decimal place, a force none, and the rest two.
- A margin is from 0 to 2 knots, and blank is none. A current is from -5 to 5 knots, and blank isn't zero. A reason for setting a day aside has up to 200 characters, and can't be blank.
- A log has one entry for each UTC date, even if the ship crosses the date line.
- A day has more than 0 and at most 25 hours, since a ship's clocks go back as it sails west. It can't average over 50 knots. It may have no distance, and still counts if it's calm.
- A day from before 2000 can't be logged again once it's removed. So if it had weather, it stays in the list of revised dates.
- A day can't be logged before its date has begun somewhere on Earth. A voyage has at most 366 days.
- A client can have at most 50 voyages that have no weather yet. Their changes and messages on one voyage can come to about 1 MB, which is some 4,000 changes, and any more are refused. Analysts have no limit.
- Speeds and hours are shown to the nearest hundredth, but the verdict and the hours lost come from unrounded figures. The price is for the hours as they're shown.
- If the ship didn't move on any day that counts, it missed its promise, but the hours lost can't be worked out.
- Removing a day leaves its weather, which applies again if that date is logged again. Until then it can't be given a current, set aside or brought back.
- The weather form goes through the days that awaited weather when it was opened, even if someone else has since filled one in or logged another. It shows the next day at once, and only closes when the days before have been saved.
- When saving stops, the analyst answers with a click or Space, and types that day again. A correction that doesn't fit stops nothing, and is put right in its form. If they've left the screen by the time that a save fails, a notice names the day.
- If someone else has just saved the same figures for a day, the typing goes on with no question. If theirs differ, either answer goes on from the next day. Their current stays if the analyst's own figures have none.
- A day that fails in several ways shows the first of these: awaiting weather, over a limit, against the current. If it's set aside, it always shows that too.
- The screens and the spreadsheet show a margin, currents and days set aside only for a voyage that has them, and give the rule on currents if it has any of the three. A margin of 0 that was typed is shown as written.
- The working gives each term of the correction for currents its date, and never breaks one across lines. That goes for a report's working too, even an earlier one's.
- A ship's other voyages come last on a voyage's screen, under any tab, and are left out if there are none. They may be later than this one, or still under way, and are listed even if this one has no verdict. Two with the same first day that were opened in the same millisecond come in a fixed but arbitrary order.
- A report is marked as interim unless the client had marked the ship as arrived. The log can still be corrected after that.
- A report's remarks are kept on the analyst's device, for that voyage, until the report is issued or they press Cancel, or Discard once the remarks have been brought back. They outlast closing the dialog, a reload and a sign-out.
- A log may skip dates, as for days in port. The voyage and its reports list the dates that were skipped between its first and last days.
- A report's spreadsheet has its totals, its hire, any correction for currents, its remarks, its revised dates and its screen's warnings, as they stood when it was downloaded.
- A message is flagged for the other side until that side replies or presses "Mark as read", and nothing else clears it. Any analyst acts for the firm.
- The list opens with the voyages that are flagged for the viewer, and gives their number if there are any. Within each group, a client's are newest first, and an analyst's are by stage and then newest first. Sorting by a column sorts them all together.
- Marking covers only the messages that were on that screen, but a reply covers all that came before it. A mark isn't put in the history, and the sender isn't told of it.
- An entry in a history keeps the name that its author had then, and shows their present name too if that's different. Entries from before names were saved with them have only the present one.
- A paste adds all of its rows or none, and never overwrites a day. Its dates are written as 2027-02-28.
- A paste of weather may have the current as a fourth column. That fills in a missing current if the row's wind and waves are those that are saved. A row with no current leaves a saved one alone.
- A paste of weather is refused if it has headings, and those after the date's don't contain "wind", "wave" and then, for any fourth column, "current", in any capitals. So is a figure with no heading above it. A first row with a digit in it isn't taken for headings.
- With no headings and commas between its columns, a paste of weather is refused if a row's third and fourth are both just digits, since that may be a decimal comma.
- When an admin is disabled or demoted, anyone whom they'd invited as an analyst or an admin, and who hasn't accepted yet, loses their invitation.
- A client is mailed a link to each new report, unless their account is disabled when it's issued. The mail has no figures.
