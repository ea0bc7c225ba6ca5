// Plays random sessions against the real server. After each step, what the clerk and the members
// are shown is compared with a plain model of who sits where and who is away.
import calls { CallError, Edit, Seen }
import server/scenarios { TestClient, wait }
import ../share/sides { Side }
import ./absences { AbsenceDetails }
import ./forecast
import ./house { Person, away, clerk, days, edit_vote, member, pair_up, vote_on }
import ./main { play }
import ./offers
import ./pairs { OwnPair }
import ./seats
import ./votes { ListedVote, VoteDetails }

type Who = Int where 0 <= it <= 3
type Day = Int where 2 <= it <= 6
type Hours = Int where 1 <= it <= 20

type Step =
  | offer(Who)
  | accept(Who)
  | cancel(Who)
  | ask_for_release(Who)
  | release(Who)
  | change_absence(Who, Day, Day)
  | change_vote(Day, Bool)
  | cross_floor(Who)
  | let_time_pass(Hours)

const names: List<Text> = ["Ann", "Amy", "Bo", "Ben"]

// What the test knows of a member, without asking the server.
data Modeled { person: Person, side: Side, first_day: Int, last_day: Int }
data Session { office: TestClient, members: List<Modeled> }

test "whatever is done, pairs cancel out, bind after the cutoff, and margins are right" (
  steps: [Step; 14],
) with scenarios {
  set_time_limit(5m)
  play(() => {
    var session = begin()
    for step in steps {
      before = session.all_pairs()
      session.take_step(step) catch refusal {
        // A broken rule or a panic would be the server's fault, and not one of these.
        expect refusal.kind is :invalid | :not_found
      }

      session.check_pairs()
      session.check_forecast()
      session.check_still_bound(before, step)
    }
  })
}

// Everyone is away all week. Ann and Bo are paired on Roads, whose cutoff has passed, and on
// Ferries.
fn begin() -> Session {
  office = clerk()
  for vote in [vote_on("Roads", 2, 8), vote_on("Ferries", 3), vote_on("Schools", 5)] {
    _ = office.send(Server.votes.add(vote))
  }

  members = List.filled_by(names.size, i => {
    side: Side = if i < 2 { :government } else { :opposition }
    Modeled { person: member(names[i], side), side, first_day: 2, last_day: 6 }
  })

  for one in members { away(one.person, 2, 6) }
  pair_up(members[0].person, members[2].person, ["Roads", "Ferries"])
  Session { office, members }
}

fn Session.take_step(edit self, step: Step) fails CallError {
  match step {
    :offer(who) => {
      proposal = @client(who).send(Server.offers.list()).suggested.first() else return
      @client(who).send(Server.offers.make(Seen.of(proposal), proposal.votes.map(it => copy it.id)))
    }
    :accept(who) => {
      proposal = @client(who).send(Server.offers.list()).received.first() else return
      @client(who)
        .send(Server.offers.accept(Seen.of(proposal), proposal.votes.map(it => copy it.id)))
    }
    :cancel(who) => @client(who).send(Server.pairs.cancel(@first_pair(who) else return))
    :ask_for_release(who) =>
      @client(who).send(Server.pairs.ask_for_release(@first_pair(who) else return))
    :release(who) => @client(who).send(Server.pairs.release(@first_pair(who) else return))
    :change_absence(who, first, last) => {
      seen = copy @client(who).send(Server.absences.mine())[0].absence
      change = Edit.of(seen.details, AbsenceDetails { span: days(first, last) })
      _ = @client(who).send(Server.absences.update(seen.id, change))
      (@members[who].first_day, @members[who].last_day) = (first, last)
    }
    :change_vote(day, allows_pairing) => {
      title = @office.send(Server.votes.list(false)).first()?.vote.details.title else return
      edit_vote(@office, title, VoteDetails { ..vote_on(title, day), allows_pairing })
    }
    :cross_floor(who) => {
      edit crosser = @members[who]
      side: Side = if crosser.side == :government { :opposition } else { :government }
      @office.send(Server.seats.move(crosser.person.id, crosser.side, side))
      crosser.side = side
    }
    :let_time_pass(hours) => wait(1h * hours)
  }
}

fn Session.client(self, who: Int) -> TestClient { @members[who].person.client }
fn Session.pairs_of(self, who: Int) -> List<OwnPair> { @client(who).send(Server.pairs.mine()) }

fn Session.all_pairs(self) -> List<List<OwnPair>> {
  List.filled_by(names.size, who => @pairs_of(who))
}

fn Session.first_pair(self, who: Int) -> Seen<OwnPair>? {
  @pairs_of(who).first().map(it => Seen.of(it))
}

fn Modeled.misses(self, vote: ListedVote) -> Bool {
  @first_day <= vote.details.date.day <= @last_day
}

fn Session.check_pairs(self) {
  everyones = @all_pairs()
  for who, own in everyones {
    for pair in own {
      partner = names.find(pair.partner) else panic("the partner is a member")
      expect own.count(it => it.vote.id == pair.vote.id) == 1
      expect everyones[partner].any(it => it.id == pair.id and it.partner == names[who])
      expect @members[partner].side != @members[who].side
      expect @members[who].misses(pair.vote) and pair.vote.details.allows_pairing
    }
  }
}

// The model's count knows nothing of pairs, so this also shows that they don't change a margin.
fn Session.check_forecast(self) {
  for expected in @office.send(Server.forecast.list()) {
    voting = @members.filter(it => not it.misses(expected.vote))
    expect expected.tally.margin()
      == voting.count(it => it.side == :government) - voting.count(it => it.side == :opposition)
    expect expected.tally.government.paired == expected.tally.opposition.paired
  }
}

fn Session.check_still_bound(self, before: [List<OwnPair>], step: Step) {
  (who, is_release) = match step {
    :change_vote(..) | :cross_floor(_) | :let_time_pass(_) => return
    :release(who) => (who, true)
    :offer(who)
      | :accept(who)
      | :cancel(who)
      | :ask_for_release(who)
      | :change_absence(who, _, _) => (who, false)
  }

  after = @pairs_of(who)
  for pair in before[who] {
    is_free =
      pair.vote.stage is :before_cutoff or (is_release and pair.release is :asked_by_partner)
    expect is_free or after.any(it => it.id == pair.id)
  }
}
