// Plays sessions against the real server and against the model in model.tests. The model says
// whether each action has to succeed or be refused, and what everyone has to be shown after it.
import calls { CallError, Edit, Seen }
import sim
import server/scenarios { TestClient, wait }
import ../share/sides { Side }
import ../share/tally { Bench, Tally }
import ./absences { AbsenceDetails, OwnAbsence }
import ./account { signed_in }
import ./favors
import ./forecast
import ./house { Person, clerk, days, favors_of, march, member, proposal_with, rename, vote_on }
import ./main { play }
import ./model { Action, Days, Model, Timing, Vote }
import ./news
import ./offers { Proposal }
import ./pairs { OwnPair, Release }
import ./people
import ./report
import ./roles { Role }
import ./seats
import ./spans { Span }
import ./unmatched
import ./votes { CutoffHours, ListedVote, VoteDetails }
import ./favor_counts

const names: List<Text> = ["Amy", "Ann", "Ben", "Bo"]
const new_names: List<Text> = ["Ann", "BO", "Sam Lee", " sam  LEE ", "SamLee"]

data Session {
  office: TestClient,
  admin: TestClient,
  people: Map<Text, Person>,
  vote_ids: Map<Text, Text> = Map(),  // by title
  model: Model,
}

test "whatever is done, the server answers as the model does" (kinds: [Kind; 24]) with scenarios {
  set_time_limit(5m)
  play(() => {
    var session = begin()
    for kind in kinds {
      actions = session.choices(kind)
      if actions.is_empty() { continue }
      _ = session.act(sim.one_of(actions))
      session.check()
    }
  })
}

// A quick run of the test above tries only a few sessions, so these three take every kind of
// action.
test "a session with every kind of action agrees with the model" with scenarios {
  set_time_limit(5m)
  script: List<(Action, Bool)> = [
    (:cancel("Ann", "Roads"), false),
    (:release("Ann", "Roads"), false),
    (:ask_for_release("Bo", "Roads"), false),
    (:keep("Bo", "Roads"), true),
    (:ask_for_release("Bo", "Roads"), true),
    (:keep("Bo", "Roads"), true),
    (:accept("Ben", "Amy", []), false),
    (:accept("Ben", "Amy", ["Roads", "Ferries"]), true),
    (:decline("Ann", "Ben"), true),
    (:offer("Amy", "Bo", ["Schools"]), true),
    (:withdraw_offer("Amy", "Bo"), true),
    (:change_vote("Ferries", Timing { day: 3, cutoff_hours: 53 }), true),
    (:cancel("Bo", "Ferries"), false),
    (:change_vote("Ferries", Timing { day: 3, cutoff_hours: 52 }), true),
    (:remove_absence("Bo", all_week), false),
    (:cancel("Bo", "Ferries"), true),
    (:change_absence("Bo", all_week, Days { first: 3, last: 6 }), false),
    (:change_absence("Bo", all_week, Days { first: 2, last: 2 }), true),
    (:add_absence("Bo", Days { first: 2, last: 3 }), false),
    (:add_absence("Bo", Days { first: 5, last: 6 }), true),
    (:remove_absence("Bo", Days { first: 5, last: 6 }), true),
    (:ask_for_release("Amy", "Roads"), true),
    (:release("Ben", "Roads"), true),
    (:dismiss_news("Amy"), true),
    (:let_time_pass(23), true),
    (:withdraw_vote("Roads"), false),
    (:add_vote("Canals", Timing { day: 2, hour: 8 }), false),
    (:add_vote("Canals", Timing { day: 4 }), true),
    (:offer("Ann", "Ben", ["Canals", "Schools"]), true),
    (:accept("Ben", "Ann", ["Canals", "Schools"]), true),
    (:withdraw_vote("Ferries"), true),
    (:change_vote("Canals", Timing { day: 7 }), true),
    (:seat("Ann", none), true),
    (:add_absence("Ann", Days { first: 7, last: 7 }), false),
    (:seat("Ann", :opposition), true),
    (:offer("Amy", "Ann", ["Schools"]), true),
    (:accept("Ann", "Amy", ["Schools"]), true),
    (:rename("Ann", "Sam Lee"), true),
    (:rename("Bo", " sam  LEE "), false),
    (:change_vote("Schools", Timing { day: 5, allows_pairing: false }), true),
    (:set_role("Bo", :clerk), false),
    (:seat("Bo", none), true),
    (:rename("Bo", " sam  LEE "), true),
    (:seat("Bo", :opposition), false),
    (:rename("Bo", "BO"), true),
    (:set_role("Bo", :clerk), true),
    (:set_role("Bo", :member), true),
    (:seat("Bo", :opposition), false),
  ]

  play(() => follow(script))
}

test "a session of favors agrees with the model" with scenarios {
  set_time_limit(5m)
  script: List<(Action, Bool)> = [
    (:ask("Ann", ["Water"]), false),
    (:ask("Amy", ["Water"]), false),
    (:take_up("Ann", "Amy", ["Water"]), false),
    (:take_up("Ben", "Amy", ["Water"]), false),
    (:take_up("Ann", "Ben", ["Mines"]), true),
    (:cancel("Ann", "Mines"), true),
    (:take_back("Ben", ["Mines"]), false),
    (:let_time_pass(5), true),
    (:ask("Ben", ["Roads", "Schools"]), true),
    (:take_back("Ben", ["Roads"]), true),
    (:accept("Ann", "Ben", ["Schools"]), true),
    (:change_vote("Water", Timing { day: 8, hour: 23 }), true),
    (:add_absence("Ann", Days { first: 8, last: 9 }), true),
    (:remove_absence("Ben", Days { first: 8, last: 9 }), false),
    (:change_vote("Water", Timing { day: 9, hour: 0 }), true),
    (:ask("Ann", ["Water"]), true),
    (:take_up("Bo", "Ann", ["Water"]), true),
    (:seat("Bo", :government), true),
    (:seat("Amy", :opposition), true),
    (:ask("Ben", ["Water"]), true),
    (:ask("Amy", ["Water"]), true),
    (:take_up("Bo", "Amy", ["Water"]), true),
    (:let_time_pass(200), true),
  ]

  play(() => follow(script))
}

test "a session of comebacks agrees with the model" with scenarios {
  set_time_limit(5m)
  (monday, next_week) = (Days { first: 1, last: 1 }, Days { first: 8, last: 9 })
  script: List<(Action, Bool)> = [
    (:come_back("Ann", all_week), false),
    (:come_back("Amy", monday), true),
    (:come_back("Amy", monday), false),
    (:add_absence("Amy", monday), false),
    (:change_absence("Amy", monday, monday), true),
    (:let_time_pass(15), true),
    (:come_back("Ben", monday), false),
    (:come_back("Ann", all_week), false),
    (:come_back("Bo", all_week), true),
    (:add_absence("Bo", Days { first: 3, last: 6 }), true),
    (:accept("Ben", "Amy", ["Roads", "Schools"]), true),
    (:come_back("Amy", all_week), false),
    (:let_time_pass(8), true),
    (:come_back("Amy", all_week), true),
    (:remove_absence("Amy", Days { first: 2, last: 2 }), true),
    (:add_absence("Ann", next_week), true),
    (:let_time_pass(140), true),
    (:come_back("Ann", next_week), true),
    (:come_back("Ben", next_week), false),
    (:come_back("Amy", next_week), true),
  ]

  play(() => follow(script))
}

// Each action comes with whether it has to be allowed.
fn follow(script: [(Action, Bool)]) {
  var session = begin()
  for (action, is_allowed) in script {
    expect session.act(action) == is_allowed
    session.check()
  }
}

const all_week = Days { first: 2, last: 6 }

// Everyone is away all week, and two offers are open. Ann and Bo are paired on Ferries and on
// Roads, whose cutoff has passed, and from which Ann has asked to be released. Amy and Ben are
// also away for Mines, which is today, and for Water, and on each one of them has a helper and the
// other is still asking.
fn begin() -> Session {
  var session = Session {
    office: clerk(),
    admin: signed_in("admin"),
    people: Map(),
    model: Model {},
  }

  for name in names {
    side: Side = if name.starts_with("A") { :government } else { :opposition }
    session.people[name] = member(name, side)
    session.model.seats[name] = side
    expect session.act(:add_absence(name, all_week))
  }

  opening: List<Action> = [
    :add_vote("Roads", Timing { day: 2, hour: 8 }),
    :add_vote("Ferries", Timing { day: 3 }),
    :add_vote("Schools", Timing { day: 5 }),
    :offer("Ann", "Bo", ["Roads", "Ferries"]),
    :accept("Bo", "Ann", ["Roads", "Ferries"]),
    :ask_for_release("Ann", "Roads"),
    :offer("Amy", "Ben", ["Roads", "Ferries", "Schools"]),
    :offer("Ben", "Ann", ["Schools"]),
    :add_vote("Mines", Timing { day: 1, cutoff_hours: 0 }),
    :add_vote("Water", Timing { day: 8 }),
    :add_absence("Amy", Days { first: 1, last: 1 }),
    :add_absence("Ben", Days { first: 1, last: 1 }),
    :add_absence("Amy", Days { first: 8, last: 9 }),
    :add_absence("Ben", Days { first: 8, last: 9 }),
    :ask("Amy", ["Mines", "Water"]),
    :ask("Ben", ["Mines", "Water"]),
    :take_up("Bo", "Amy", ["Mines"]),
    :take_up("Ann", "Ben", ["Water"]),
  ]

  for action in opening { expect session.act(action) }
  session
}

// ## Choosing an action

type Kind =
  | offer
  | accept
  | decline
  | withdraw_offer
  | ask
  | take_back
  | take_up
  | cancel
  | ask_for_release
  | release
  | keep
  | add_absence
  | change_absence
  | remove_absence
  | come_back
  | dismiss_news
  | add_vote
  | move_vote
  | change_hour
  | change_cutoff
  | switch_pairing
  | withdraw_vote
  | seat
  | rename
  | set_role
  | let_time_pass

// Everything of that kind that someone could try from their screen, whether or not it's allowed.
fn Session.choices(self, kind: Kind) -> List<Action> {
  couples = names.flat_map(one => names.map(other => (copy one, copy other)))
  with_offers = couples.filter(((from, to)) => not @model.offered(from, to).is_empty())
  places = @model.to_come().flat_map(vote => {
    names
      .filter(name => @model.pair_of(name, vote.title) is not none)
      .map(name => (copy name, copy vote.title))
  })

  seated = names.filter(name => @model.seats.has(name))
  own_absences = @model.absences.filter(it => @model.seats.has(it.name))
  week = [1, 2, 3, 4, 5, 6, 7, 8, 9]
  spans = week.flat_map(first => [-1, 0, 1, 4].map(more => Days {
    first: first + 1,
    last: first + 1 + more,
  }))

  sides: List<Side?> = [:government, :opposition, none]
  match kind {
    :offer => couples.flat_map(((from, to)) => {
      ticks(@model.suggested(from, to)).map(titles => Action.offer(from, to, titles))
    })
    :accept => with_offers.flat_map(((from, to)) => {
      ticks(@model.offered(from, to)).map(titles => Action.accept(to, from, titles))
    })
    :decline => with_offers.map(((from, to)) => Action.decline(to, from))
    :withdraw_offer => with_offers.map(((from, to)) => Action.withdraw_offer(from, to))
    :ask =>
      seated.flat_map(name => ticks(@model.needs(name)).map(titles => Action.ask(name, titles)))
    :take_back => seated.flat_map(
      name => ticks(@model.asked(name)).map(titles => Action.take_back(name, titles))
    )
    :take_up => couples.filter(it => seated.has(it.0)).flat_map(((name, asker)) => {
      open = @model.could_take(name, asker).map(it => copy it.title)
      forged = @model.asked(asker).map(title => [copy title])
      ticks(open).map(titles => Action.take_up(name, asker, titles))
        + forged.map(titles => Action.take_up(name, asker, titles))
    })
    :cancel => places.map(((name, title)) => Action.cancel(name, title))
    :ask_for_release => places.map(((name, title)) => Action.ask_for_release(name, title))
    :release => places.map(((name, title)) => Action.release(name, title))
    :keep => places.map(((name, title)) => Action.keep(name, title))
    :add_absence => names.flat_map(name => spans.map(span => Action.add_absence(name, span)))
    :change_absence =>
      own_absences.flat_map(it => spans.map(span => Action.change_absence(it.name, it.days, span)))
    :remove_absence => own_absences.map(it => Action.remove_absence(it.name, it.days))
    :come_back => {
      // Few absences are under way at once, so each of those gets more chances.
      under_way = own_absences.filter(it => @model.is_under_way(it))
      (own_absences + under_way + under_way).map(it => Action.come_back(it.name, it.days))
    }
    :dismiss_news =>
      @model.notices.filter(it => @model.seats.has(it.name)).map(it => Action.dismiss_news(it.name))
    :add_vote => week.map(day => Action.add_vote("Bill {@vote_ids.size}", Timing { day }))
    :move_vote => @model.votes.flat_map(it => {
      week.map(day => Action.change_vote(it.title, Timing { ..it.timing, day }))
    })
    :change_hour => @model.votes.flat_map(it => {
      [0, 14, 23].map(hour => Action.change_vote(it.title, Timing { ..it.timing, hour }))
    })
    :change_cutoff => @model.votes.flat_map(it => {
      [0, 24, 60, 720].map(cutoff_hours => Action.change_vote(it.title, Timing {
        ..it.timing,
        cutoff_hours,
      }))
    })
    :switch_pairing => @model.votes.map(it => {
      Action.change_vote(it.title, Timing {
        ..it.timing,
        allows_pairing: not it.timing.allows_pairing,
      })
    })
    :withdraw_vote => @model.votes.map(it => Action.withdraw_vote(it.title))
    :seat => names.flat_map(name => sides.map(side => Action.seat(name, side)))
    :rename => names.flat_map(name => new_names.map(new_name => Action.rename(name, new_name)))
    :set_role => names.flat_map(name => Role.all.map(role => Action.set_role(name, role)))
    :let_time_pass => [1, 5, 18, 23, 29].map(hours => Action.let_time_pass(hours))
  }
}

// Ways to tick some of a card's votes: all of them, all but one, and just one.
fn ticks(titles: [Text]) -> List<List<Text>> {
  titles.flat_map(one => [titles.filter(_ => true), titles.filter(it => it != one), [copy one]])
}

// ## Taking it

// Returns whether the action was allowed.
fn Session.act(edit self, action: Action) -> Bool {
  expected = @model.after(action)
  @send(action) catch refusal {
    has_no_seat = action is :add_absence(name, _) and not @model.seats.has(name)
    expect expected is none
    expect refusal.kind == if has_no_seat { :forbidden } else { :invalid }
    return false
  }

  @model = expected else panic("the server allowed what the model refuses")
  true
}

fn Session.send(edit self, action: Action) fails CallError {
  match action {
    :offer(name, to, titles) => {
      seen = @card(to, @client(name).send(Server.offers.list()).suggested)
      @client(name).send(Server.offers.make(seen, titles.map(it => @vote_id(it))))
    }
    :accept(name, from, titles) => {
      seen = @card(from, @client(name).send(Server.offers.list()).received)
      @client(name).send(Server.offers.accept(seen, titles.map(it => @vote_id(it))))
    }
    :decline(name, from) => {
      seen = @card(from, @client(name).send(Server.offers.list()).received)
      @client(name).send(Server.offers.decline(seen))
    }
    :withdraw_offer(name, to) => {
      seen = @card(to, @client(name).send(Server.offers.list()).sent)
      @client(name).send(Server.offers.withdraw(seen))
    }
    :ask(name, titles) =>
      @client(name).send(Server.favors.ask(Seen.of(titles.map(it => @vote(it)))))
    :take_back(name, titles) =>
      @client(name).send(Server.favors.withdraw(Seen.of(titles.map(it => @vote(it)))))
    :take_up(name, asker, titles) => {
      seen = Proposal {
        opponent_id: @person(asker).id,
        opponent: @model.shown(asker),
        votes: titles.map(it => @vote(it)),
      }

      @client(name).send(Server.favors.take_up(Seen.of(seen)))
    }
    :cancel(name, title) => @client(name).send(Server.pairs.cancel(@pair(name, title)))
    :ask_for_release(name, title) =>
      @client(name).send(Server.pairs.ask_for_release(@pair(name, title)))
    :release(name, title) => @client(name).send(Server.pairs.release(@pair(name, title)))
    :keep(name, title) => @client(name).send(Server.pairs.keep(@pair(name, title)))
    :add_absence(name, span) =>
      _ = @client(name).send(Server.absences.add(absence_details(name, span)))
    :change_absence(name, was, span) => {
      seen = @absence(name, was)
      change = Edit.of(seen.details, absence_details(name, span))
      _ = @client(name).send(Server.absences.update(seen.id, change))
    }
    :remove_absence(name, span) =>
      @client(name).send(Server.absences.withdraw(Seen.of(@absence(name, span))))
    :come_back(name, span) => {
      plan = @client(name).send(Server.absences.plan_comeback(@absence(name, span).id))
      before = @client(name).send(Server.pairs.mine())
      @client(name).send(Server.absences.come_back(Seen.of(plan)))
      after = @client(name).send(Server.pairs.mine())
      expect plan.pairs.map(it => (copy it.vote_title, copy it.partner))
        == before
          .filter(it => not after.has(it))
          .map(it => (Text(it.vote.details.title), copy it.partner))
    }
    :dismiss_news(name) =>
      @client(name).send(Server.news.dismiss(@client(name).send(Server.news.list())[0].id))
    :add_vote(title, timing) =>
      @vote_ids[title] = @office.send(Server.votes.add(vote_details(title, timing)))
    :change_vote(title, timing) => {
      seen = @vote(title)
      _ = @office.send(
        Server.votes.update(seen.id, Edit.of(seen.details, vote_details(title, timing)))
      )
    }
    :withdraw_vote(title) => @office.send(Server.votes.withdraw(Seen.of(@vote(title))))
    :seat(name, side) =>
      @office.send(Server.seats.move(@person(name).id, @model.seats.get(name), side))
    :rename(name, new_name) => rename(@admin, @person(name).id, new_name)
    :set_role(name, role) => @admin.send(Server.people.set_role(@person(name).id, role))
    :let_time_pass(hours) => wait(1h * hours, jumps: 4)
  }
}

fn Session.person(self, name: Str) -> Person { @people.get(name) else panic("no such member") }
fn Session.client(self, name: Str) -> TestClient { @person(name).client }
fn Session.vote_id(self, title: Str) -> Text { @vote_ids.get(title) else panic("no such vote") }

fn Session.card(self, opponent: Str, proposals: [Proposal]) -> Seen<Proposal> {
  Seen.of(proposal_with(@person(opponent), proposals))
}

fn Session.vote(self, title: Str) -> ListedVote {
  @office.send(Server.report.on_vote(@vote_id(title))).vote
}

fn Session.pair(self, name: Str, title: Str) -> Seen<OwnPair> {
  own = @client(name).send(Server.pairs.mine())
  Seen.of(own.first_where(it => it.vote.details.title == title) else panic("no such pair"))
}

fn Session.absence(self, name: Str, span: Days) -> OwnAbsence {
  own = @client(name).send(Server.absences.mine()).map(it => copy it.absence)
  own.first_where(it => it.details.span.first_day == march(span.first))
    else panic("no such absence")
}

// Each absence has a reason of its own, so one that's shown in the wrong place is noticed.
fn absence_details(name: Str, span: Days) -> AbsenceDetails {
  AbsenceDetails { span: days(span.first, span.last), reason: "{name}'s, from day {span.first}" }
}

fn vote_details(title: Str, timing: Timing) -> VoteDetails {
  VoteDetails {
    ..vote_on(title, timing.day, timing.hour),
    allows_pairing: timing.allows_pairing,
    cutoff_hours: CutoffHours(timing.cutoff_hours),
  }
}

// ## Comparing what's shown

fn Session.check(self) {
  for name in names {
    if not @model.seats.has(name) {
      expect @client(name).send(Server.offers.list()) fails e and e.kind is :forbidden
      continue
    }

    @check_absences(name)
    @check_proposals(name)
    @check_favors(name)
    @check_pairs(name)
    @check_news(name)
  }

  @check_people()
  @check_side_counts()
  @check_forecast()
  @check_unmatched()
  for vote in @model.votes { @check_report(vote.title) }
}

fn Session.check_absences(self, name: Str) {
  shown = @client(name).send(Server.absences.mine())
  expected = @model.absences.filter(it => it.name == name).sorted_by(it => it.days.first)
  expect shown.size == expected.size
  for i, absence in expected {
    details = shown[i].absence.details
    expect AbsenceDetails { ..details, span: Span { ..details.span, returns: none } }
      == absence_details(name, absence.days)
    expect details.span.returns.map(it => Int(it.hour)) == absence.back_at.map(it => it % 24)
    expect shown[i].is_under_way == @model.is_under_way(absence)
    expect shown[i].has_ended == @model.has_ended(absence)
  }
}

fn Session.check_proposals(self, name: Str) {
  shown = @client(name).send(Server.offers.list())
  expect cards(shown.received) == @ranked(other => @model.offered(other, name))
  expect cards(shown.sent) == @ranked(other => @model.offered(name, other))
  expect cards(shown.suggested) == @ranked(other => @model.suggested(name, other))
  expect shown.suggested_count == shown.suggested.size
}

fn cards(proposals: [Proposal]) -> List<(Text, List<Text>)> {
  proposals.map(it => (copy it.opponent, it.votes.map(vote => Text(vote.details.title))))
}

fn Session.ranked(self, titles_with: fn(Str) -> List<Text>) -> List<(Text, List<Text>)> {
  all = names.map(name => (@model.shown(name), titles_with(name)))
  all.filter(it => not it.1.is_empty()).sorted_by(it => (-it.1.size, it.0.trim().lower_ascii()))
}

fn Session.check_favors(self, name: Str) {
  own = @client(name).send(Server.favors.mine())
  expect own.asked.map(it => Text(it.details.title)) == @model.asked(name)
  expect own.unasked.map(it => Text(it.details.title))
    == @model.needs(name).filter(it => not @model.asked(name).has(it))

  askers = names.filter(asker => not @model.could_take(name, asker).is_empty()).sorted_by(asker => {
    owed = max(0, @model.done_for(asker, name) - @model.done_for(name, asker))
    (-owed, @model.could_take(name, asker)[0].timing.at(), @model.shown(asker).trim().lower_ascii())
  })

  shown = @client(name).send(Server.favors.list())
  expect shown.count == askers.size
  expect cards(shown.listed) == askers.map(
    asker => (@model.shown(asker), @model.could_take(name, asker).map(it => copy it.title))
  )

  expect favors_of(@person(name))
    == names
      .filter_map(other => {
        (done, received) = (@model.done_for(name, other), @model.done_for(other, name))
        if done + received == 0 { return none }
        "{@model.shown(other)}: {done} done, {received} received"
      })
      .sorted()
}

fn Session.check_side_counts(self) {
  (shown, done) = (@office.send(Server.favor_counts.by_side()), @model.favors_done())
  expect shown.government == done.count(it => it.favor?.helper == it.government)
  expect shown.opposition == done.count(it => it.favor?.helper == it.opposition)
}

fn Session.check_pairs(self, name: Str) {
  expected = @model.to_come().filter_map(vote => {
    pair = try @model.pair_of(name, vote.title)
    release: Release = match pair.asked_by {
      none => :not_asked
      some(asker) => if asker == name { :asked_by_me } else { :asked_by_partner }
    }

    (
      copy vote.title,
      @model.shown(pair.partner_of(name)),
      pair.part_of(name),
      release,
      vote.timing.cutoff() <= @model.now,
    )
  })

  shown = @client(name).send(Server.pairs.mine()).map(it => {
    (
      Text(it.vote.details.title),
      copy it.partner,
      it.part,
      it.release,
      it.vote.stage is :after_cutoff,
    )
  })

  expect shown == expected
}

fn Session.check_news(self, name: Str) {
  shown = @client(name).send(Server.news.list()).reversed().flat_map(it => {
    it.vote_titles.map(title => model.Notice {
      name,
      what: it.what,
      partner: it.partner,
      title,
      part: it.part,
    })
  })

  own = @model.notices.filter(it => it.name == name)
  expect shown == own.map(it => model.Notice { ..it, partner: @model.shown(it.partner) })
}

fn Session.check_people(self) {
  everyone = @office.send(Server.people.list())
  for name in names {
    shown = everyone.first_where(it => it.id == @person(name).id) else panic("they aren't listed")
    expect shown.name == @model.shown(name) and not shown.has_namesake
    expect shown.role == @model.role(name) and shown.side == @model.seats.get(name)
    expect shown.has_been_clerk == @model.ever_clerks.has(name)
  }
}

fn Session.check_forecast(self) {
  shown = @office.send(Server.forecast.list())
  expected = @model.to_come().map(vote => {
    tally = Tally { government: @bench(vote, :government), opposition: @bench(vote, :opposition) }
    (vote_details(vote.title, vote.timing), tally)
  })

  expect shown.map(it => (copy it.vote.details, it.tally)) == expected
  expect shown.all(it => it.tally.government.paired == it.tally.opposition.paired)
  expect shown.map(it => it.tally.margin())
    == @model.to_come().map(vote => @margin_if_pairs_vote(vote))
}

fn Session.margin_if_pairs_vote(self, vote: Vote) -> Int {
  voters = names.filter(
    name => not @model.misses(name, vote) or @model.pair_of(name, vote.title) is not none
  )
  Int(voters.count(name => @model.seats.get(name) == :government))
    - voters.count(name => @model.seats.get(name) == :opposition)
}

fn Session.bench(self, vote: Vote, side: Side) -> Bench {
  seated = names.filter(name => @model.seats.get(name) == side)
  Bench {
    voting: seated.count(
      name => not @model.misses(name, vote) and @model.pair_of(name, vote.title) is none
    ),
    paired: seated.count(name => @model.pair_of(name, vote.title) is not none),
    unmatched: seated.count(name => {
      @model.misses(name, vote) and @model.pair_of(name, vote.title) is none
    }),
  }
}

fn Session.check_unmatched(self) {
  shown = @office.send(Server.unmatched.absences()).sorted_by(it => (copy it.member, it.from))
  expected = @model.absences
    .filter(it => @model.seats.has(it.name) and not @model.has_ended(it))
    .sorted_by(it => (@model.shown(it.name), it.days.first))
  expect shown.size == expected.size
  for i, absence in expected {
    (line, name) = (shown[i], absence.name)
    missed = @model.to_come().filter(vote => absence.days.cover(vote))
    unmatched = missed.filter(vote => @model.pair_of(name, vote.title) is none)
    expect line.member == @model.shown(name) and line.side == @model.seats.get(name)
    expect AbsenceDetails { span: line.span, reason: line.reason }
      == absence_details(name, absence.days)
    expect line.paired == missed.size - unmatched.size
    expect line.unmatched.map(it => (copy it.title, it.allows_pairing, it.has_request))
      == unmatched.map(
        it => (copy it.title, it.timing.allows_pairing, @model.asked(name).has(it.title))
      )
  }
}

// This covers the votes that have been held too.
fn Session.check_report(self, title: Str) {
  shown = @office.send(Server.report.on_vote(@vote_id(title)))
  expect shown.pairs.map(
    it => (described(it.government, it.opposition, it.helper), copy it.release_asked_by)
  )
    == @model.pairs
      .filter(it => it.title == title)
      .map(it => (@as_shown(it), it.asked_by.map(name => @model.shown(name))))
  askers = names.filter(name => @model.asked(name).has(title))
  expect shown.asker_ids.sorted() == askers.map(name => copy @person(name).id).sorted()

  events = @model.history.filter(it => it.pair.title == title).reversed()
  expect shown.history.map(
    it => "{it.what.name} by {it.by}: {described(it.government, it.opposition, it.helper)}"
  ) == events.map(it => "{it.what.name} by {@model.shown(it.by)}: {@as_shown(it.pair)}")
}

fn described(government: Str, opposition: Str, helper: Side?) -> Text {
  "{government}, {opposition}, helped by {helper?.name else "neither"}"
}

fn Session.as_shown(self, pair: model.Pair) -> Text {
  helper = pair.favor.map(it => if it.helper == pair.government {
    Side.government
  } else {
    Side.opposition
  })

  described(@model.shown(pair.government), @model.shown(pair.opposition), helper)
}
