# Reviews

## 2027-01-09, after "I'm back" (0c52340)
Three bugs, none of which breaks a rule on pairs or privacy.

**What I tried,** on the built server, over HTTP and in Chromium:
- "I'm back" by other members, a clerk and a stranger, six times at once, against a binding pair, and in the hour that repeats as the clocks go back.
- Six helpers taking one request at once, cards that change while they're open, edits and reloads in the forms, a clerk demoted with a screen open, Back after signing out, and restarts after a kill.
- Dates from the year 0 to 9999 in four time zones, odd names, and repeated invitations.
- 650 members, 200 votes and 6,500 absences, where no call that I timed took over 0.3 s. With eleven members at the limit of 2,000 absences, the forecast took 1.1 s. Pairing and canceling 3,000 times left a history that still opened.

### Bugs
1. **Typing a new first day can overwrite an absence's last day.**
   - *Input:* Ann is away from January 28 to February 10, 2027, and has asked for a favor on a vote on February 8. In Chromium, with month-first dates, she presses Edit, types `0203` in "First day", and presses Enter.
   - *Right answer:* February 3 to February 10. She never touched the last day, and it's still after the first.
   - *What it did:* "Last day" changed to February 3 as she typed, and the absence was saved as that one day, with no warning. The forecast for February 8 went from 2–2 to 3–2, counting her as voting, and her request ended for good. The form for a new absence also loses a last day that was typed, if the first day is then corrected in this way.
2. **After "I'm back", a member is told to edit an absence that can't be edited.**
   - *Input:* Al is away from January 8 to 14, and confirms "I'm back" on the 9th. He has to leave again that day, or pressed it by mistake, so he enters January 9 to 14 with no times.
   - *Right answer:* The overlap may be refused, but with advice that he can follow, such as to give a time of leaving after his return.
   - *What it did:* "You're already away for some of that time. Edit that absence instead." That absence is under "Earlier" and has no Edit button. The time that's shown as his return, given as the time of leaving, gets the same message.
3. **Coming back in the hour that repeats blocks the next absence.** This can only happen for one hour a year.
   - *Input:* With a TZ rule that puts the clocks back from 09:41 to 08:41, Ann leaves at the first 09:06, and confirms "I'm back" at the second 08:46. She then enters an absence that leaves at 08:48.
   - *Right answer:* It's accepted, since NOTES.md says that the next absence can leave from the minute after.
   - *What it did:* It was refused as an overlap. The ended absence runs from 09:06 to 08:46 on one day.

### For the owner to decide
README.md or NOTES.md already names each of these. I tried each, and it could hurt someone.
- **One binding pair stops all of "I'm back"** (the open question in NOTES.md). Ann was paired on a vote that day and on three later ones. She was refused, and all four still counted her as away. With the usual cutoff, that's anyone who is paired on a vote in the next 24 hours.
- **An offer can bind its maker to a time that they never saw.** Amy offered a pair for Thursday. A clerk moved the vote to that same evening, Amy got no news, and Bo accepted. She couldn't cancel.
- **A clerk can undo a cutoff that has passed.** Once a clerk had set it to 0 hours, Ann canceled a binding pair alone.
- **A member can find out who will be away, and leave no record.** Al entered a year's absence, read from the suggestions which votes Bo would miss unpaired, and removed it.
- **A clerk can seat their own second address,** by inviting it, with nobody else's approval. They'd then be a member who can read every reason.
- **Names that look the same can both be seated.** "Аnn" with a Cyrillic А, and "Ann" with a zero-width space, were both seated while Ann had a seat. A name is all that an opponent sees.

The owner has already accepted that a favor counts even if its helper later enters an absence, and it does.

## 2027-01-09, a second look (21211be)
Six small bugs, none of which breaks a rule on pairs or privacy, or loses data. The code hasn't changed since the review above, so its bugs still stand.

**What I tried,** where that review didn't. It was on the built server, over HTTP and in Chromium, except that scenes moved the clock.
- The searches and the orders, with odd names, and the register with odd addresses. Readers in another time zone and with other languages, and the main screens on a phone.
- Double clicks, unticked votes through a refusal and a reload, a half-typed time, one absence edited from two places, and a vote that moves while a clerk edits or withdraws it.
- A session that ends with a reason on the screen, and another member signing in there or in a second tab.
- Invitations that have expired, are disabled or outrank the clerk, joining under an invited address, a member who becomes a clerk, and a member's address as ADMIN_EMAIL.
- A mail relay that's down, stalls or refuses one address, a data file cut short, a second server on the same folder, and a misspelled TZ.
- 1,000 votes with the longest titles and notes, all accepted at one go, and a register of 18,000 pairs. No call that I timed took over 0.3 s.

### Bugs
1. **An extra space makes a member's search say that an opponent isn't there.**
   - *Input:* Zoe Young could pair with Ann. Ann types "Zoe Young " in "Find an opponent", with a space at the end, as a phone's keyboard adds. Or a member's name was saved as "Sam  Lee", with two spaces, and Ann types "Sam Lee", which is how the page shows it.
   - *Right answer:* Their card. NOTES.md says that any opponent can be found by name, and that names which differ only in such spaces are the same.
   - *What it did:* "Nobody of that name can be offered a pair." When Zoe had a request that Ann could take, "Zoe Young " in "Find a request" gave "There's no such request for you to take."
2. **An opponent whose name is part of twelve others can't be found.** It takes a very short name.
   - *Input:* Al will miss one of Ann's votes. Twelve other opponents will miss three, and have "al" in their names, such as Alan Roy, Sally Day and Tom Hall. Ann searches for "Al".
   - *Right answer:* Al can be reached, since NOTES.md says that any opponent beyond the best 12 can be found by name.
   - *What it did:* It listed the other twelve, and said "These are the best 12 of 13. Find any other by name." She had typed his whole name, so she had no way to offer him a pair.
3. **The time of a piece of news is the reader's, and not the House's.**
   - *Input:* The House is in Europe/London, and Ann's browser is in Pacific/Honolulu. Her offer is accepted on January 9 at 09:07. She points at the "now" beside that news.
   - *Right answer:* January 9, 09:07, as in the vote's history. NOTES.md says that every date and time is the House's, wherever the reader is.
   - *What it did:* The tooltip is "Jan 8, 2027, 11:07 PM", with no zone, on a screen whose cutoffs are in the House's time.
4. **A clerk who used to be a member is shown as "Away, unpaired".**
   - *Input:* Amy is away from January 12 to 14. Her seat is vacated, she's made a clerk, and she opens Votes.
   - *Right answer:* No badge, since she has no seat and can't vote or pair. The forecast rightly leaves her out.
   - *What it did:* All three votes on those days said "Away, unpaired", with no name, which a clerk could take for the state of the vote. She can't remove the absence, since her own Absences screen refuses her.
5. **A name that begins with an accented letter is put after Z.**
   - *Input:* Alan Roy, Émile Roy and Zoe Young each have a pair, and a clerk sorts the register by "Opposition".
   - *Right answer:* Alan, Émile, Zoe, as People has them.
   - *What it did:* Alan, Zoe, Émile. Tied suggestions also put Émile and Łukasz after Zoe.
6. **A long name runs off the screen.**
   - *Input:* Ann is paired with "The Rt Hon. Sir Alexander Montgomery-Featherstonehaugh KC", which is well within the limit of 100 characters.
   - *Right answer:* The name wraps, as it does in the news.
   - *What it did:* At 390 pixels wide, her Pairs, Absences and Votes screens scroll sideways, and "Paired with …" is cut off. On the clerks' screen for that vote the name does the same, and at 1,280 pixels it runs into the History column.

### For the owner to decide
README.md already names both of these. I tried each, and it could hurt someone.
- **Setting the server's clock back undoes a cutoff, or a vote.** Bo refused to release Ann, the clock went back two hours to before the cutoff, and she canceled alone. In another run Bo crossed the floor after their vote, and the clock went back to before it. The two were then paired from the same side on a vote to come, and the forecast was a tie where the Government would lead by 2 if both voted.
- **Changing TZ once votes are listed moves every time that's shown,** and no screen warns of it. After a restart from Europe/London to America/New_York, the votes at 14:00 were at 09:00, and an absence of whole days ran from 19:00 on the day before. That's what an owner would get by setting TZ late, after starting in a container's UTC.
