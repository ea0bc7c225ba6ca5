// What the tests of the House share. Each scene begins on Monday, March 1, 2027, just after 09:00.
// Starting the server is in main.tests, and accounts are in account.tests and people.tests.
import calls { CallError, Edit, Seen }
import test_tabs { BrowserTab, css }
import time
import server/scenarios { TestClient, move_clock, wait }
import ../share/sides { Side }
import ./absences { AbsenceDetails, Comeback }
import ./favor_counts
import ./favors
import ./forecast
import ./offers { Proposal }
import ./pairs { OwnPair }
import ./people { invited }
import ./spans { Span }
import ./state { Absence, State, UserName, Vote }
import ./votes { ListedVote, VoteDetails }
import ./account

// ## People

pub data Person { client: TestClient, id: Text }

pub fn clerk() -> TestClient { invited("Clerk", :clerk).0 }

pub fn member(name: Str, side: Side) -> Person {
  (client, id) = invited(name, side: side)
  Person { client, id }
}

pub fn rename(office: TestClient, id: Str, name: Str) fails CallError {
  seen = office.send(Server.people.list()).first_where(it => it.id == id) else panic("not listed")
  _ = office.send(Server.people.rename(id, Edit.of(UserName(seen.name), UserName(name))))
}

// ## Days and times

pub fn march(day: Int) -> time.Date { time.Date.of(2027, 3, day) else panic("no such day") }

pub fn o_clock(hour: Int) -> time.TimeOfDay {
  time.TimeOfDay.of(hour, 0, 0) else panic("no such hour")
}

// Moves the server's clock to a time such as "2027-01-09T09:00:00Z".
pub fn set_clock(to: Str) {
  move_clock((time.parse(to) else panic("no such time")) - Clock.now())
}

pub fn wait_until(day: Int, at_hour: Int) {
  wait(march(day).at(o_clock(at_hour)) - Clock.now(), jumps: 4)
}

// A vote on that day of March, whose cutoff is 24 hours before it.
pub fn vote_on(title: Str, day: Int, hour: Int = 14) -> VoteDetails {
  VoteDetails { title, date: march(day), time: o_clock(hour) }
}

pub fn days(first: Int, last: Int) -> Span {
  Span { first_day: march(first), last_day: march(last) }
}

// ## Where a scene starts from

// Returns a clerk, Ann of the Government and Bo of the Opposition, who are both away all week.
// Roads is on Tuesday and Ferries on Wednesday, at 14:00.
pub fn short_week(clerk_name: Str = "Clerk") -> (TestClient, Person, Person) {
  office = invited(clerk_name, :clerk).0
  (ann, bo) = (member("Ann", :government), member("Bo", :opposition))
  for vote in [vote_on("Roads", 2), vote_on("Ferries", 3)] {
    _ = office.send(Server.votes.add(vote))
  }

  away(ann, 1, 5, "Surgery")
  away(bo, 1, 5, "Trade mission")
  (office, ann, bo)
}

// The same, with Schools on Thursday and the Budget, which allows no pairs, on Friday.
pub fn sitting_week() -> (TestClient, Person, Person) {
  (office, ann, bo) = short_week()
  budget = VoteDetails { ..vote_on("Budget", 5), allows_pairing: false }
  for vote in [vote_on("Schools", 4), budget] { _ = office.send(Server.votes.add(vote)) }
  (office, ann, bo)
}

// Adds three members to the sitting week, which makes it three against two, and returns the clerk.
// Ann and Bo are paired on Roads and Ferries. Amy is away on Wednesday and Thursday, Al on
// Thursday, and Ben on Friday.
pub fn busy_week() -> TestClient {
  (office, ann, bo) = sitting_week()
  pair_up(ann, bo, ["Roads", "Ferries"])
  away(member("Amy", :government), 3, 4, "Funeral")
  away(member("Al", :government), 4, 4)
  away(member("Ben", :opposition), 5, 5)
  office
}

pub data FavorWeek {
  office: TestClient,
  ann: Person,
  amy: Person,
  al: Person,
  bo: Person,
  ben: Person,
}

// It's Friday the 5th, and three of the Government face two of the Opposition. Roads is on Tuesday
// the 9th, and Ferries on Wednesday. So is the Budget, which allows no pairs, unless the scene has
// another third vote. Only Ann is away, until Wednesday night.
pub fn favor_week(third_vote: VoteDetails? = none, ann_leaves_on: Int = 9) -> FavorWeek {
  wait(96h, jumps: 4)
  week = FavorWeek {
    office: clerk(),
    ann: member("Ann", :government),
    amy: member("Amy", :government),
    al: member("Al", :government),
    bo: member("Bo", :opposition),
    ben: member("Ben", :opposition),
  }

  budget = VoteDetails { ..vote_on("Budget", 10, 19), allows_pairing: false }
  for vote in [vote_on("Roads", 9), vote_on("Ferries", 10), third_vote else budget] {
    _ = week.office.send(Server.votes.add(vote))
  }

  away(week.ann, ann_leaves_on, 10, "Surgery")
  week
}

// ## What people do

pub fn away(person: Person, first: Int, last: Int, reason: Str = "") {
  _ = person.client.send(Server.absences.add(AbsenceDetails { span: days(first, last), reason }))
}

// Changes the member's first absence to those days.
pub fn move_absence(person: Person, first: Int, last: Int) {
  seen = copy person.client.send(Server.absences.mine())[0].absence
  details = AbsenceDetails { ..seen.details, span: days(first, last) }
  _ = person.client.send(Server.absences.update(seen.id, Edit.of(seen.details, details)))
}

pub fn remove_absence(person: Person) {
  seen = Seen.of(person.client.send(Server.absences.mine())[0].absence)
  person.client.send(Server.absences.withdraw(seen))
}

// What the member would be asked to confirm for their first absence.
pub fn planned_comeback(person: Person) -> Comeback {
  id = copy person.client.send(Server.absences.mine())[0].absence.id
  person.client.send(Server.absences.plan_comeback(id))
}

pub fn come_back(person: Person) {
  person.client.send(Server.absences.come_back(Seen.of(planned_comeback(person))))
}

pub fn listed_vote(client: TestClient, title: Str) -> ListedVote {
  entries = client.send(Server.votes.list(false))
  entries.first_where(it => it.vote.details.title == title)?.vote else panic("it isn't listed")
}

pub fn edit_vote(office: TestClient, title: Str, details: VoteDetails) {
  seen = listed_vote(office, title)
  _ = office.send(Server.votes.update(seen.id, Edit.of(seen.details, details)))
}

pub fn vote_ids(person: Person, titles: [Str]) -> List<Text> {
  entries = person.client.send(Server.votes.list(false))
  entries.filter(it => titles.has(it.vote.details.title)).map(it => copy it.vote.id)
}

pub fn proposal_with(opponent: Person, proposals: [Proposal]) -> Proposal {
  proposals.first_where(it => it.opponent_id == opponent.id) else panic("there's no such proposal")
}

pub fn offer(from: Person, to: Person, titles: [Str]) {
  seen = proposal_with(to, from.client.send(Server.offers.list()).suggested)
  from.client.send(Server.offers.make(Seen.of(seen), vote_ids(from, titles)))
}

pub fn accept(to: Person, from: Person, titles: [Str]) {
  seen = proposal_with(from, to.client.send(Server.offers.list()).received)
  to.client.send(Server.offers.accept(Seen.of(seen), vote_ids(to, titles)))
}

pub fn pair_up(one: Person, other: Person, titles: [Str]) {
  offer(one, other, titles)
  accept(other, one, titles)
}

pub fn listed_votes(person: Person, titles: [Str]) -> List<ListedVote> {
  titles.map(title => listed_vote(person.client, title))
}

pub fn ask(asker: Person, titles: [Str]) {
  asker.client.send(Server.favors.ask(Seen.of(listed_votes(asker, titles))))
}

pub fn take_back(asker: Person, titles: [Str]) {
  asker.client.send(Server.favors.withdraw(Seen.of(listed_votes(asker, titles))))
}

// The asker's request on those votes, as a helper would see it now.
pub fn request_on(asker: Person, titles: [Str]) -> Seen<Proposal> {
  opponent = asker.client.send(Server.account.me()).name
  Seen.of(Proposal { opponent_id: asker.id, opponent, votes: listed_votes(asker, titles) })
}

pub fn take_up(helper: Person, asker: Person, titles: [Str]) {
  helper.client.send(Server.favors.take_up(request_on(asker, titles)))
}

// ## What they're shown

// Each vote's expected count, as in "Roads 2–1", with the Government first.
pub fn counts(office: TestClient) -> List<Text> {
  office.send(Server.forecast.list()).map(it => {
    "{it.vote.details.title} {it.tally.government.voting}–{it.tally.opposition.voting}"
  })
}

// A line for each, as in "Ann: Roads, Ferries".
pub fn summary(proposals: [Proposal]) -> List<Text> {
  proposals.map(it => "{it.opponent}: {it.votes.map(vote => Text(vote.details.title)).join(", ")}")
}

// The requests that the member could take.
pub fn requests_for(person: Person, search: Str = "") -> List<Text> {
  summary(person.client.send(Server.favors.list(search)).listed)
}

// The titles of the votes on which the member has an open request.
pub fn asked(asker: Person) -> List<Text> {
  asker.client.send(Server.favors.mine()).asked.map(vote => Text(vote.details.title))
}

// The member's pairs on the votes to come, as in "Roads: Bo".
pub fn partners(person: Person) -> List<Text> {
  entries = person.client.send(Server.votes.list(false))
  entries.filter_map(it => it.partner.map(partner => "{it.vote.details.title}: {partner}"))
}

pub fn first_pair(person: Person) -> Seen<OwnPair> {
  Seen.of(person.client.send(Server.pairs.mine())[0])
}

// The member's counts, as in "Bo: 1 done, 0 received".
pub fn favors_of(person: Person) -> List<Text> {
  shown = person.client.send(Server.favor_counts.mine())
  shown.map(it => "{it.name}: {it.done} done, {it.received} received").sorted()
}

// Newest first.
pub fn news_for(person: Person) -> List<Text> {
  tab = person.client.open_tab("/pairs")
  shown = tab.texts(css(".news li > span"))
  tab.close()  // An open page asks again for each minute that a scene then skips.
  shown
}

// The cells in one column of the table, counting from 1.
pub fn column(tab: BrowserTab, number: Int) -> List<Text> {
  tab.texts(css("tbody td:nth-child({number})"))
}

// ## Without a server
// Some tests call the exports on a State of their own, which can have any time, and more rows than
// a scene could enter.

pub fn hour(number: Int) -> Moment { Moment.epoch() + 1h * number }

pub const small_opposition: List<Text> = ["bo", "ben", "bea"]

// It's hour 0, and there's a vote on each of the next 30. Ann and her opponents will miss them all.
pub fn small_house() -> State {
  var db = State {}
  for number in 1..=30 {
    at = hour(number)
    db.votes.put("{number}", Vote {
      title: "Roads",
      note: "",
      at,
      cutoff: at,
      allows_pairing: true,
    })
  }

  for id in small_opposition + ["ann"] {
    db.seats.put(id, if id == "ann" { :government } else { :opposition })
    db.absences.put(id, Absence { member_id: id, from: hour(0), until: hour(31) })
  }

  db
}

// Gives the member a thousand more absences, of an hour each.
pub fn with_pile(take db: State, member_id: Str, first_hour: Int) -> State {
  for number in first_hour..first_hour + 1000 {
    absence = Absence { member_id, from: hour(number), until: hour(number + 1) }
    db.absences.put("{member_id} {number}", absence)
  }

  db
}
