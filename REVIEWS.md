# Reviews

## 8 January 2027, of bad124f

I read the code and the claims, and tried the built server, with its page in Chromium:
- **Sums:** 45 random voyages of up to 366 days, with margins and each rule on currents. Each one's screen and report matched exact fractions.
- **Input:** pastes with odd headings, separators and dates, numbers typed in English and German browsers, and ships' names in other alphabets.
- **Screens:** printing, a phone, far time zones, a slow line, and another person's change under an open form.
- **Server:** a stranger, a client who sets the weather, four Issues at once, invitations and a disabled admin, a kill amid eight writers who then repeat their calls, a mail relay that's down or puts off one address, an upgrade from 7682b56, and 3,000 voyages.

I found one bug, and no wrong sum, leak, panic or changed report.

### Bug: on a slow line, "Save and next" saves a day's figures in the wrong fields

**Input.** A voyage has limits of force 4 and 1.25 m, currents ignored, and four days that await weather. An analyst presses "Enter weather". With 600 ms of latency set in Chromium, they type this at one key every 250 ms:

    3 Tab 1 Tab 0.2 Enter   7 Tab 3 Tab 0.5 Enter   4 Tab 1 Tab 0.3 Enter

**Right answer.** The second day has force 7, 3 m and a current of 0.5, and doesn't count, since it's over both limits. If some keys were missed, that day shouldn't be saved until the analyst has checked it. "Add day" does stop in that case.

**What it did.** It saved the second day as force 3 with 0.5 m waves, so **the storm counts as good weather**. It saved the third as force 1 with 0.3 m, and went on to the fourth. A notice says "The form was busy, so it didn't take what you typed: “7”", but it names no day, and doesn't say that other figures were saved in its place.

That happened in all six runs from 550 to 750 ms. At 400 ms every day was right. At 800 and 1,000 ms only the first day was saved, with the same notice.

### For the owner to decide

I saw each of these. They may be as you want them, but could hurt a user.

1. **Should a paste of weather check what its fourth column is?** It's always taken for the current, whatever its heading. Under "Date, Wind, Waves, Swell", a swell of 2.5 was saved as a current of 2.5 kn. And `2025-01-01, 4, 1,5`, with the decimal comma that the app's own fields take in a German browser, was saved as 1 m waves and a current of 5 kn. So a day with 1.5 m waves counted, and a 312 nm day corrected for currents lost 15 hours. Neither got a warning, and a current can't be removed.
2. **Should an analyst's usual speed include other clients' voyages?** This is the open question in NOTES.md. Where another client had five later voyages of the ship, the client saw 13 kn and the analyst 10 kn, on the same voyage. The analyst's list had none of that client's own, so it couldn't show them the client's figure.
3. **Should more spellings be the same ship?** README.md gives "MV" and the Turkish i as limits, and "İzmir" is indeed not "İZMİR". Nor is "Αθηνά" "ΑΘΗΝΑ", though Greek drops its accents in capitals. Nor is "Sea Star" the same with two spaces or a no-break space in it, which look alike on the screen. Such a voyage is left out of the usual speed with no sign.
4. **Should the firm be able to help a client whose history is full?** After about 450 messages of 2,000 characters on one voyage, "Mark as arrived" is refused too, with "Please contact the firm". But an analyst can neither mark it nor make room, so that voyage can never have a final report.
5. **Should the screens warn of README.md's two limits on older voyages?** A fast last day that was removed before the upgrade isn't listed as revised or as skipped, and the voyage still says "Reported". And where 13 kn less 0.5 was entered as 12.5, adding the margin turns a miss at 12.25 kn into "Promise kept".
