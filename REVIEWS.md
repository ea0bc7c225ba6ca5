# Reviews

## 2027-01-09, after "I'm back" (0c52340)
Three bugs, none of which breaks a rule on pairs or privacy.

**What I tried,** on the built server, over HTTP and in Chromium:
- "I'm back" by other members, a clerk and a stranger, six times at once, against a binding pair, and in the hour that repeats as the clocks go back.
- Six helpers taking one request at once, cards that change while they're open, edits and reloads in the forms, a clerk demoted with a screen open, Back after signing out, and restarts after a kill.
- Dates from the year 0 to 9999 in four time zones, odd names, and repeated invitations.
- 650 members, 200 votes and 6,500 absences, where no call that I timed took over 0.3 s. With eleven members at the limit of 2,000 absences, the forecast took 1.1 s. Pairing and canceling 3,000 times left a history that still opened.

### Bugs
1. **Typing a new first day can overwrite an absence's last day.**
   - *Input:* Ann is away from January 28 to February 10, 2027, and has asked for a favor on a vote on February 8. In Chromium, with month-first dates, she presses Edit, types `0203` in "First day", and presses Enter.
   - *Right answer:* February 3 to February 10. She never touched the last day, and it's still after the first.
   - *What it did:* "Last day" changed to February 3 as she typed, and the absence was saved as that one day, with no warning. The forecast for February 8 went from 2–2 to 3–2, counting her as voting, and her request ended for good. The form for a new absence also loses a last day that was typed, if the first day is then corrected in this way.
2. **After "I'm back", a member is told to edit an absence that can't be edited.**
   - *Input:* Al is away from January 8 to 14, and confirms "I'm back" on the 9th. He has to leave again that day, or pressed it by mistake, so he enters January 9 to 14 with no times.
   - *Right answer:* The overlap may be refused, but with advice that he can follow, such as to give a time of leaving after his return.
   - *What it did:* "You're already away for some of that time. Edit that absence instead." That absence is under "Earlier" and has no Edit button. The time that's shown as his return, given as the time of leaving, gets the same message.
3. **Coming back in the hour that repeats blocks the next absence.** This can only happen for one hour a year.
   - *Input:* With a TZ rule that puts the clocks back from 09:41 to 08:41, Ann leaves at the first 09:06, and confirms "I'm back" at the second 08:46. She then enters an absence that leaves at 08:48.
   - *Right answer:* It's accepted, since NOTES.md says that the next absence can leave from the minute after.
   - *What it did:* It was refused as an overlap. The ended absence runs from 09:06 to 08:46 on one day.

### For the owner to decide
README.md or NOTES.md already names each of these. I tried each, and it could hurt someone.
- **One binding pair stops all of "I'm back"** (the open question in NOTES.md). Ann was paired on a vote that day and on three later ones. She was refused, and all four still counted her as away. With the usual cutoff, that's anyone who is paired on a vote in the next 24 hours.
- **An offer can bind its maker to a time that they never saw.** Amy offered a pair for Thursday. A clerk moved the vote to that same evening, Amy got no news, and Bo accepted. She couldn't cancel.
- **A clerk can undo a cutoff that has passed.** Once a clerk had set it to 0 hours, Ann canceled a binding pair alone.
- **A member can find out who will be away, and leave no record.** Al entered a year's absence, read from the suggestions which votes Bo would miss unpaired, and removed it.
- **A clerk can seat their own second address,** by inviting it, with nobody else's approval. They'd then be a member who can read every reason.
- **Names that look the same can both be seated.** "Аnn" with a Cyrillic А, and "Ann" with a zero-width space, were both seated while Ann had a seat. A name is all that an opponent sees.

The owner has already accepted that a favor counts even if its helper later enters an absence, and it does.
