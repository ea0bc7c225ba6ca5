# Notes

## Rules that always hold

### Who may see and do what
- **Someone who has joined but has no seat** sees only their own account.
- **A member** has a seat on the Government or the Opposition side. They see the votes, but not the margins, and their own absences, offers, pairs and counts of favors. They enter their own absences, offer, accept and cancel their own pairs, and ask for and take favors.
- **A clerk** lists the votes and seats the members. They see every absence with its reason, every pair, every open request for a favor, the expected margins, and how many favors each side has done. They can't enter an absence, ask for a favor or agree to a pair for anyone.
- **An admin** is a clerk who can also appoint clerks and admins.
- Nobody is both a clerk and a member.
- **Nobody who is or has been a clerk or an admin is given a seat,** since they could read the reasons. A former member can become a clerk. Those who lost the role before this was a rule aren't known, and don't count.

### Pairs
1. Nobody has two partners for one vote.
2. A partner is always from the other side, and both are away for the vote, except that the helper in a favor needn't be. Every expected margin is what it would be if both members of every pair voted.
3. Nobody is paired on a vote that doesn't allow it.
4. Nobody is paired without agreeing to it: one member offers and the other accepts, or one asks for a favor and the other takes the request.
5. Before a vote's cutoff, either partner can cancel. From the cutoff on, neither can cancel alone, and nor can they get out of it by changing their absence.
6. Once a vote has been held, neither it nor its pairs can change.
7. A pair that's made, changed or ended goes into its vote's history, and each of its members is told, unless they did it themselves.

### Favors
A favor is a pair in which a member who could attend, the helper, stays away for an opponent who asked. Every rule on pairs covers it.

8. Nobody stays away as a favor unless they took an open request themselves, for that vote on that day.
9. A request is only open while its asker sits on the side that they asked from, will miss the vote and has no partner on it, and the vote is to come and allows pairing. Once it has ended, only asking again opens one.

### Privacy
10. No member is ever shown another member's reason for being away.
11. All that a member learns of someone else's absence is that an opponent will miss a vote on which the two could pair, by an offer or by a favor that the opponent has asked for.
12. A request reaches no other member who couldn't take it. Those who could are the asker's opponents who aren't away for that vote and have no partner on it. The asker isn't shown who they are.

### Names
13. No change gives two seated members the same name, whatever their sides. Someone without a seat may share a name with anyone.
14. Changing a name never makes, changes or ends a pair.

### Coming back early
15. Only a member can end their own absence.
16. "I'm back" cancels no pair that its confirmation didn't list.
17. It's one change. Either all of it is saved, or none is and the member is told why.

### Days and times
18. An absence is saved with the days that the member chose.
19. Every date and time that's shown is the House's, wherever the reader is.

### Searches
20. A member can find, by their whole name, any opponent whom they could pair with or help, and no search shows anyone else.

## Other rules that a user would notice

### Votes and margins
- A cutoff is a whole number of hours before its vote, from 0 to 720, and 24 unless the clerk changes it. A pair binds from that very moment.
- A clerk can reopen a cutoff that has passed, by postponing the vote or shortening its cutoff. Both members of a pair are told of the change, and either can then cancel alone.
- In the margin, everyone who is neither away nor paired votes with their side, and an invited member counts from when they're given a seat. An absence on a vote that allows no pairs counts as unmatched.
- A vote that has been held keeps its pairs and their history, but has no margin. The Votes screen lists the latest 100 such votes. A withdrawn vote's history is kept, but no screen shows it.

### Absences
- An absence covers whole days, unless it has a time of leaving or of return. A vote at the very time of leaving is missed, and one at the time of return isn't.
- In a new absence, the last day follows the first until the member enters or clears it. After that, and in a saved absence, only the member changes it. A first day that's after the last is refused, and so is an absence that would have ended already.
- A reason is optional, and its form says that clerks can read it.
- An absence that overlaps another of the member's is refused, with the advice to edit the one that's in the way. If it only overlaps ones that have ended, the refusal says so instead, and gives the day and the first whole minute at which the member can leave after them.
- A member can keep 2,000 absences, counting those that have ended, and then has to remove one to enter another.
- A member has to cancel a pair, or be released from it, before they can remove the absence that it depends on, or shorten it by editing.
- An absence has an "I'm back" button from just after it begins until it ends.
  - Confirming ends the absence at that very moment, and keeps its reason. The time is shown to the minute, so the next absence can leave from the minute after.
  - It cancels the member's pairs on the votes to come within that absence, except for the favors that they're doing. Their offers and requests on those votes end for good, as do the offers made to them.
  - The confirmation lists those pairs as they were when the button was pressed, each with its vote's title and time, and the partner. Nothing is saved if that list has changed since, even by getting shorter.
  - One pair that's past its cutoff stops all of it, unless the partner has asked to be released from that pair. Then both have agreed, so the confirmation says that it releases them, and so do the news and the history.

### Finding a partner
- Suggestions are ranked by how many votes the two could still pair on, and then by name.
- Requests are listed by asker: first those whom the reader owes most (favors received less favors done, and never below zero), then by the soonest vote that the reader could take, and then by name.
- Both lists show twelve at most, and have a search that finds any part of a name. It ignores capitals, accents, spaces at either end and how many part the words, so spaces alone list everyone. Anyone whose whole name is the same as the search comes first, and the rest keep their order.
- Suggestions show who is away. So a member who enters a long absence that they don't mean learns which unpaired opponents will miss each vote, but never why. They can remove that absence at once, and it leaves no record for the clerks.

### Offers and requests
- An offer can be for several votes. Accepting some of them declines the rest.
- An offer ends when it can no longer be accepted, as when either member pairs with someone else. It just leaves both their screens.
- A member can ask for a favor on a vote whether or not they have suggestions or offers on it, and can take the request back on any of its votes. Neither is news, or goes into the history.
- A helper takes some or all of a request's votes, and the rest stay open. Nothing is saved if a vote that they ticked has been taken, has changed or has passed its cutoff since they looked. A change to one that they didn't tick doesn't stop them, though it does stop someone who is accepting an offer.
- A pair can be made after the cutoff, until the vote is held. It binds at once, and both members are warned.
- An offer or a request stays open when its vote moves, even to another day, or its cutoff passes, and its card says so. Its maker gets no news of the move, so they can be bound at once, at a time that they never saw.

### Helpers and their favors
- A helper needs no absence, and none is made for them. They can enter, change and remove absences freely. The pair stays a favor, and its asker sees no difference.
- A favor counts as done once its vote is held with the pair standing, and for the side that the helper then sat on, whatever seats change later. A member's counts are on their first screen, and the sides' are on the register.

### Ending a pair
- A pair on a vote to come lapses, even after the cutoff, if:
  - either member changes sides, gives up their seat or is disabled;
  - its vote is withdrawn, stops allowing pairs, or moves to a time when a member who has to be away isn't; or
  - it's a favor, and its vote moves to another day, even one on which both are away.

  Through any other change to its vote it stands, under the new cutoff.
- A member can ask for a release 10 times on one vote, and after that only their partner can ask. Each time, it stays open until it's answered or taken back, even if the vote is postponed.
- There's no limit on how often two members pair and cancel, though that could make a vote's history too long for a clerk to open. It would name them both.

### News
- A member is told on their first screen when someone else answers their offer, takes their request, or changes or ends their pair. That isn't mailed, so one who has lost their seat only sees it if they're seated again.
- Each piece of news says how long ago it was, and pointing at that gives its day and time.

### Roles and names
- Being invited as a clerk or an admin counts as having been one. Until that's accepted it can be withdrawn, and the address invited afresh as a member.
- People asks an admin to confirm before it first appoints or invites someone as a clerk or an admin. Someone who has lost that role is shown as a "Former clerk", and their own first screen says that they can't be seated.
- Two names are the same if they differ only in capitals, in spaces at either end, in how many spaces part their words, or in how a space or an accented letter was typed. Accents count, and capitals go by Unicode's default rules, which pair i with I even in a Turkish name.
- A clerk can rename anyone who is neither a clerk nor an admin, and an admin anyone but themselves. The new name is shown everywhere, in earlier news and history too. Nobody is told of the change.
- In older data, two seated members may have the same name. They keep their seats, and can change sides, pair, be invited again, or have that name's capitals or spaces changed. People marks both "Same name" until one is renamed or unseated.
