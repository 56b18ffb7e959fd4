# Notes

## Rules that always hold
README.md says what a *client*, an *analyst* and an *admin* are.

Who may see and do what:
- A client sees only their own voyages, and can't tell that anyone else's exist. Analysts see them all.
- Only a client opens a voyage, and they enter its terms. It never passes to another client, and keeps the time that it was opened. A client is one account, so colleagues don't share voyages.
- Only a voyage's client enters, corrects or removes its days' distances and hours, or says whether its ship has arrived.
- Only an analyst enters or changes the weather or a current, sets a day aside, brings one back, or issues a report. Weather and currents can be corrected, but never removed.
- Nobody judges their own voyage. A client who becomes an analyst is still the client of the voyages that they opened.
- Once any day has wind and waves, only an analyst can change the voyage's details or its terms, which include the margin and the rule on currents.
- A voyage can be deleted only before it has any weather, and only by its client, or by an admin while that client's account is disabled.
- Every change to a voyage is added to its history, with who made it and when. Only the two sides can read that or add to it, and nobody can rewrite it.

How a voyage is judged:
- A day counts exactly when its wind and its waves are both within that voyage's limits, it isn't set aside, and it satisfies the rule on currents. Exactly on a limit is within it.
- Every other day shows why not, by the first of these that applies: awaiting weather, over a limit, against the current. If it's set aside, it always shows that too.
- The *speed to meet* is the promised speed less any margin, and is at least 1 knot. The promise is always stated as written, with its margin, even if that's 0.
- The good weather speed is the distance of the days that count, divided by their hours.
- The hours lost are the time that the whole distance takes at that speed, less the time that it takes at the speed to meet. A ship that makes that speed has kept its promise, and loses none.
- The whole distance and each day's own speed are as logged, whatever the currents, and whichever days are set aside.
- If no day counts, there's no verdict: no speed, and no hours lost. If the ship didn't move on any day that counts, it missed its promise, but the hours lost can't be worked out.

Currents, which are plus when they help the ship. The terms choose one rule:
- *Ignored*, the default: they affect no sum.
- *Corrected for*: each counting day's current times its hours comes off its distance, unrounded, before the good weather speed is found. If those distances total 0 or less, the ship didn't move.
- *No adverse current*: a day with a current below 0 doesn't count, and nothing is corrected.
- A day is *awaiting weather* if it has no wind and waves, or if it has no current under either of the last two rules. That goes for a stormy day too, and for one that's set aside. It doesn't count, and keeps its voyage in the queue.

Days set aside:
- An analyst can set aside a logged day that has wind and waves, with a reason that both sides see in full. They can change the reason, or bring the day back.
- That belongs to the date, so it outlasts corrections, removal and logging again. It doesn't make the date revised.
- Another analyst's reason never gets into an open form, and is only replaced once it has been shown.

The weather form:
- A day's weather is saved only as an analyst typed it, for the day that they meant, however slow the line. The form goes through the days that awaited weather when it was opened, even if someone else has since filled one in or logged another. It shows the next day at once, and only closes when the days before have been saved.
- If a figure misses its field, a day doesn't fit or a save fails, saving stops, and the analyst is told which day to type again. A notice names the day if they've left the screen by then. Nothing that they typed after that is saved until they've answered with a click or Space, which figures, Tab and Enter can't do. But a correction that doesn't fit stops nothing, and is put right in its form.
- No analyst overwrites another's weather unseen, even in a current or a correction. Someone else's save never gets into an open form. If it has the same figures, the typing goes on with no question. If it differs, it's only replaced once the analyst has been shown it and has chosen their own, and its current stays if their own figures have none. Either answer goes on from the next day.

Revised dates:
- A date is *revised* while its distance or hours differ from what they were when it first got its wind and waves, or while it's removed. Only putting those figures back ends that.
- A voyage lists exactly its revised dates, in order, each with its first figures and its present ones. The sums use the present ones.

Reports:
- A report isn't issued until the voyage has a day, and no day is awaiting weather. It's marked as interim unless the client had marked the ship as arrived. The log can still be corrected after that.
- A report has the voyage's figures and its list of revised dates as they stood when it was issued, which are the ones that the analyst was looking at. A change to either puts it out of date. The figures include the terms, each current, and each reason for setting a day aside.
- An issued report is never changed or removed. It keeps which of its days count, its speed to meet, its correction, its working and its price, even if the firm later changes its sums. A correction is a new report, with the next number.
- Its spreadsheet has its totals, its hire, any correction for currents, its remarks, its revised dates and its screen's warnings, as they stood when it was downloaded.
- Until it's issued, its remarks are kept on the analyst's device, for that analyst and that voyage. They outlast closing the dialog, a reload and a sign-out, but not Cancel, or Discard once they've been brought back.
- Its client is mailed a link to it, unless their account is disabled when it's issued. The mail has no figures.

A ship's other voyages:
- A voyage's screen lists only voyages that the viewer may see, and the usual speed comes from just those listed. So another client's voyage never reaches a client's list, its five places or its usual speed, even for the same ship. An analyst's list has every client's, and says when a line is another client's.
- The list has the latest five that have a verdict, by their first logged day and then by when they were opened. Two that tie to the millisecond come in a fixed but arbitrary order. They may be later than this voyage, or still under way. A voyage never lists itself, and each line agrees with that voyage's own screen.
- The *usual speed* is the distance of the listed voyages' days that count, divided by those days' hours. Each is judged on its own terms, and one that's corrected for currents gives its corrected distance, or 0 if that's below 0.
- The list comes last on a voyage's screen, under any tab, even if that voyage has no verdict. It's left out if it's empty, and is never in a report, a spreadsheet or a history. A change to one voyage never changes another's verdict, or puts its report out of date.

## Other rules that a user would notice
Figures:
- Distances are in nautical miles, speeds in knots, wind in Beaufort force and waves in meters. A distance can have one decimal place, a force none, and the rest two.
- A margin is from 0 to 2 knots, and blank is none. A current is from -5 to 5 knots, and blank isn't zero. A reason for setting a day aside has up to 200 characters, and can't be blank.
- Speeds and hours are shown to the nearest hundredth, but the verdict and the hours lost come from unrounded figures. The price is for the hours as they're shown.
- The screens and the spreadsheet show a margin, currents and days set aside only for a voyage that has them, and give the rule on currents if it has any of the three.
- Every working, even an old report's, gives each term of the correction for currents its date, and never breaks one across lines.

The log:
- A log has one entry for each UTC date, even if the ship crosses the date line, and at most 366. A day can't be logged before its date has begun somewhere on Earth.
- A day has more than 0 and at most 25 hours, since a ship's clocks go back as it sails west. It can't average over 50 knots. It may have no distance, and still counts if it's calm.
- A log may skip dates, as for days in port. The voyage and its reports list the dates that were skipped between its first and last days.
- Removing a day leaves its weather, which applies again if that date is logged again. Until then it can't be given a current, set aside or brought back.
- A day from before 2000 can't be logged again once it's removed. So if it had weather, it stays in the list of revised dates.

Pastes:
- A paste adds all of its rows or none, and never overwrites a day. Its dates are written as 2027-02-28. A first row with a digit in it isn't taken for headings.
- A paste of weather may have the current as a fourth column. That fills in a missing current if the row's wind and waves are those that are saved. A row with no current leaves a saved one alone.
- A paste of weather is refused if it has headings, and those after the date's don't contain "wind", "wave" and then, for any fourth column, "current", in any capitals. So is a figure with no heading above it.
- With no headings and commas between its columns, a paste of weather is refused if a row's third and fourth are both just digits, since that may be a decimal comma.

Messages and the history:
- A message is flagged for the other side until that side replies or presses "Mark as read", and nothing else clears it. Any analyst acts for the firm.
- Marking covers only the messages that were on that screen, but a reply covers all that came before it. A mark isn't put in the history, and the sender isn't told of it.
- The list of voyages opens with those that are flagged for the viewer, and gives their number if there are any, whatever is searched for. Within each group, a client's are newest first, and an analyst's are by stage and then newest first. Sorting by a column sorts them all together.
- An entry in a history keeps the name that its author had then, and shows their present name too if that's different. Entries from before names were saved with them have only the present one.

Accounts:
- A client can have at most 50 voyages that have no weather yet. Their changes and messages on one voyage can come to about 1 MB, which is some 4,000 changes, and any more are refused. Analysts have no limit.
- When an admin is disabled or demoted, anyone whom they'd invited as an analyst or an admin, and who hasn't accepted yet, loses their invitation.
