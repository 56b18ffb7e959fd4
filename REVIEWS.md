# Reviews

## 8 January 2027, of bad124f

I read the code and the claims, and tried the built server, with its page in Chromium:
- **Sums:** 45 random voyages of up to 366 days, with margins and each rule on currents. Each one's screen and report matched exact fractions.
- **Input:** pastes with odd headings, separators and dates, numbers typed in English and German browsers, and ships' names in other alphabets.
- **Screens:** printing, a phone, far time zones, a slow line, and another person's change under an open form.
- **Server:** a stranger, a client who sets the weather, four Issues at once, invitations and a disabled admin, a kill amid eight writers who then repeat their calls, a mail relay that's down or puts off one address, an upgrade from 7682b56, and 3,000 voyages.

I found one bug, and no wrong sum, leak, panic or changed report.

### Bug: on a slow line, "Save and next" saves a day's figures in the wrong fields

**Input.** A voyage has limits of force 4 and 1.25 m, currents ignored, and four days that await weather. An analyst presses "Enter weather". With 600 ms of latency set in Chromium, they type this at one key every 250 ms:

    3 Tab 1 Tab 0.2 Enter   7 Tab 3 Tab 0.5 Enter   4 Tab 1 Tab 0.3 Enter

**Right answer.** The second day has force 7, 3 m and a current of 0.5, and doesn't count, since it's over both limits. If some keys were missed, that day shouldn't be saved until the analyst has checked it. "Add day" does stop in that case.

**What it did.** It saved the second day as force 3 with 0.5 m waves, so **the storm counts as good weather**. It saved the third as force 1 with 0.3 m, and went on to the fourth. A notice says "The form was busy, so it didn't take what you typed: “7”", but it names no day, and doesn't say that other figures were saved in its place.

That happened in all six runs from 550 to 750 ms. At 400 ms every day was right. At 800 and 1,000 ms only the first day was saved, with the same notice.

### For the owner to decide

I saw each of these. They may be as you want them, but could hurt a user.

1. **Should a paste of weather check what its fourth column is?** It's always taken for the current, whatever its heading. Under "Date, Wind, Waves, Swell", a swell of 2.5 was saved as a current of 2.5 kn. And `2025-01-01, 4, 1,5`, with the decimal comma that the app's own fields take in a German browser, was saved as 1 m waves and a current of 5 kn. So a day with 1.5 m waves counted, and a 312 nm day corrected for currents lost 15 hours. Neither got a warning, and a current can't be removed.
2. **Should an analyst's usual speed include other clients' voyages?** This is the open question in NOTES.md. Where another client had five later voyages of the ship, the client saw 13 kn and the analyst 10 kn, on the same voyage. The analyst's list had none of that client's own, so it couldn't show them the client's figure.
3. **Should more spellings be the same ship?** README.md gives "MV" and the Turkish i as limits, and "İzmir" is indeed not "İZMİR". Nor is "Αθηνά" "ΑΘΗΝΑ", though Greek drops its accents in capitals. Nor is "Sea Star" the same with two spaces or a no-break space in it, which look alike on the screen. Such a voyage is left out of the usual speed with no sign.
4. **Should the firm be able to help a client whose history is full?** After about 450 messages of 2,000 characters on one voyage, "Mark as arrived" is refused too, with "Please contact the firm". But an analyst can neither mark it nor make room, so that voyage can never have a final report.
5. **Should the screens warn of README.md's two limits on older voyages?** A fast last day that was removed before the upgrade isn't listed as revised or as skipped, and the voyage still says "Reported". And where 13 kn less 0.5 was entered as 12.5, adding the margin turns a miss at 12.25 kn into "Promise kept".

## 8 January 2027, of 38b5fff: a second look

The code is the same as above, so that bug and those questions still stand. I tried the built server and Chromium where that review hadn't:
- **Forms:** two analysts on one day, fast typing on a fast line, double clicks, removing a day and logging it again, leaving half-typed text, and numbers in ten browser locales.
- **Accounts:** a role or a session that ends under an open screen, joining with an invited address, and ADMIN_EMAIL set to a client's address.
- **Data:** an upgrade from the first release (10d326f), whose 12 reports read the same afterwards, a tab left open through it, going back to that release, a data file that's cut short or missing, and two servers on one folder.
- **Output and limits:** sorting and searching the list, formulas and quotes in a spreadsheet, printing in dark mode, years from 0 to 9999, the slowest 366-day voyages, and a history of 3,700 entries.

I found one more bug, and no wrong sum, leak, panic or changed report. I couldn't try README.md's Dockerfile or out/backup, since `stet deploy docker` doesn't work with this copy of Stet.

### Bug: two analysts who both enter force 1 for a day save it as force 11

**Input.** A voyage is promised 13 kn, with limits of force 4 and 1.25 m, and hire of $18,000 a day. 1 Mar has 312 nm in 24 h, with force 3 and 1 m. 2 Mar has 264 nm in 24 h, and awaits weather. Two analysts each press "Enter weather", and get an empty form for 2 Mar. The first types this, and then the second types the same, without looking at the form again:

    1 Tab 0.2 Enter

**Right answer.** 2 Mar has force 1 and counts, so the promise is missed by 3.69 hours, or $2,768. Both analysts gave it force 1. Or else the second should be stopped and told that someone has just entered that day, as they are if they'd typed even one key before the first one saved.

**What it did.** The first analyst's figures appeared in the second's form, with no notice, and the second's "1" went after the "1" that was now there. It saved **force 11**, so the calm day no longer counted, and the verdict became **"Promise kept", with $0 lost**. Neither analyst was warned, and the history has it as the second one's correction from force 1 to force 11.

That happened in all six runs in which the first had saved force 1, with up to 3 seconds between them and no added latency. A second analyst's "2" was saved as force 12. It needs a light wind: after force 0, the second's figures just replaced the first's with no warning, and after force 3 the form refused "33".

### For the owner to decide

1. **Should a click beside the "New report" dialog throw away its remarks?** I typed 270 characters of remarks and clicked on the page behind. The dialog closed with no question or notice, and was empty when I opened it again, even after a reload. Remarks can have 2,000 characters. If a client's new day closes that dialog, or a message is left for another tab, the text is at least quoted in a notice.
2. **Should analysts be able to find the voyages that have a message?** With 30 reported voyages, a client wrote "We dispute report 1" on the oldest. The first page of the analyst's list had no sign of it, and said that nothing needed weather or a report. Searching for "Message" found nothing, no column sorts by that flag, and no mail is sent. So a dispute about an older report is only found by paging through the list.
3. **Should a voyage that's entered twice be pointed out?** A client whose report said "Promise kept" opened the same ship, route and days again, with limits of force 5 and 2 m, now that they'd seen the weather. Once an analyst had entered its weather, its report gave 8.62 hours lost and $6,465. Neither that report nor the dialog that issued it had a warning, and the only sign was a line under "This ship's other voyages". That gets round the fixed terms, unless the analyst notices. A copy also counts twice in the usual speed, which one took from 12 to 12.33 kn.
