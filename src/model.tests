// A plain model of the House, written from NOTES.md. It shares no code with the server, and
// sessions.tests compares the two. A member goes by the name that they began with, a vote by its
// title, and a time by the hours since the end of February.
import ../share/sides { Side }
import ./roles { Role }
import ./state { Happening, Part }

// Both days are included.
pub data Days { first: Int, last: Int }
pub data Timing { day: Int, hour: Int = 14, cutoff_hours: Int = 24, allows_pairing: Bool = true }

// The first name in each is who does it, unless that's the clerk or the admin.
pub type Action =
  | offer(Text, Text, List<Text>)
  | accept(Text, Text, List<Text>)
  | decline(Text, Text)
  | withdraw_offer(Text, Text)
  | ask(Text, List<Text>)
  | take_back(Text, List<Text>)
  | take_up(Text, Text, List<Text>)
  | cancel(Text, Text)
  | ask_for_release(Text, Text)
  | release(Text, Text)
  | keep(Text, Text)
  | add_absence(Text, Days)
  | change_absence(Text, Days, Days)
  | remove_absence(Text, Days)
  | come_back(Text, Days)
  | dismiss_news(Text)
  | add_vote(Text, Timing)
  | change_vote(Text, Timing)
  | withdraw_vote(Text)
  | seat(Text, Side?)
  | rename(Text, Text)
  | set_role(Text, Role)
  | let_time_pass(Int)

pub data Vote { title: Text, timing: Timing }
pub data Absence { name: Text, days: Days, back_at: Int? = none }
pub data Offer { title: Text, from: Text, to: Text }
pub data Request { title: Text, asker: Text }
pub data Favor { helper: Text, day: Int }

pub data Pair {
  title: Text,
  government: Text,
  opposition: Text,
  asked_by: Text? = none,
  favor: Favor? = none,
}

pub data Event { pair: Pair, what: Happening, by: Text }
pub data Notice { name: Text, what: Happening, partner: Text, title: Text, part: Part? = none }

pub data Model {
  now: Int = 24 + 9,
  seats: Map<Text, Side> = Map(),
  new_names: Map<Text, Text> = Map(),
  roles: Map<Text, Role> = Map(),
  ever_clerks: Set<Text> = Set(),
  votes: List<Vote> = [],
  absences: List<Absence> = [],
  offers: List<Offer> = [],
  requests: List<Request> = [],
  pairs: List<Pair> = [],
  history: List<Event> = [],
  notices: List<Notice> = [],
}

pub fn Timing.at(self) -> Int { 24 * @day + @hour }
pub fn Timing.cutoff(self) -> Int { @at() - @cutoff_hours }
pub fn Days.cover(self, vote: Vote) -> Bool { @first <= vote.timing.day <= @last }
pub fn Pair.has(self, name: Str) -> Bool { name == @government or name == @opposition }

pub fn Pair.partner_of(self, name: Str) -> Text {
  if name == @government { @opposition } else { @government }
}

pub fn Pair.part_of(self, name: Str) -> Part? {
  if (try @favor).helper == name { :helper } else { :asker }
}

// ## Questions

pub fn Model.shown(self, name: Str) -> Text { @new_names.get(name) else name }
pub fn Model.role(self, name: Str) -> Role { @roles.get(name) else :member }
pub fn Model.vote(self, title: Str) -> Vote? { @votes.first_where(it => it.title == title) }

pub fn Model.has_ended(self, absence: Absence) -> Bool {
  absence.back_at is not none or 24 * (absence.days.last + 1) <= @now
}

pub fn Model.is_under_way(self, absence: Absence) -> Bool {
  24 * absence.days.first <= @now and not @has_ended(absence)
}

pub fn Model.to_come(self) -> List<Vote> {
  @votes.filter(it => @now < it.timing.at()).sorted_by(it => it.timing.at())
}

pub fn Model.misses(self, name: Str, vote: Vote) -> Bool {
  @absences.any(it => {
    it.name == name
      and it.days.cover(vote)
      and (it.back_at is not some(at) or vote.timing.at() <= at)
  })
}

pub fn Model.pair_of(self, name: Str, title: Str) -> Pair? {
  @pairs.first_where(it => it.title == title and it.has(name))
}

// The titles of the votes on which `from` has made `to` an offer.
pub fn Model.offered(self, from: Str, to: Str) -> List<Text> {
  @to_come().map(it => copy it.title).filter(title => @offers.has(Offer { title, from, to }))
}

// The titles of the votes on which the two could pair, and neither has made an offer.
pub fn Model.suggested(self, one: Str, other: Str) -> List<Text> {
  taken = @offered(one, other) + @offered(other, one)
  titles = @to_come().map(it => copy it.title)
  titles.filter(title => @can_pair(title, one, other) and not taken.has(title))
}

// The titles of the votes that the member will miss, could pair on and has no partner for.
pub fn Model.needs(self, name: Str) -> List<Text> {
  if not @seats.has(name) { return [] }
  missed = @to_come().filter(vote => vote.timing.allows_pairing and @misses(name, vote))
  missed.map(it => copy it.title).filter(title => @pair_of(name, title) is none)
}

pub fn Model.asked(self, asker: Str) -> List<Text> {
  @to_come().map(it => copy it.title).filter(title => @requests.has(Request { title, asker }))
}

// The votes on which `name` could take that member's request.
pub fn Model.could_take(self, name: Str, asker: Str) -> List<Vote> {
  if not @seats.has(name) or @seats.get(name) == @seats.get(asker) { return [] }
  @to_come().filter(vote => {
    @asked(asker).has(vote.title) and not @misses(name, vote) and @pair_of(name, vote.title) is none
  })
}

pub fn Model.favors_done(self) -> List<Pair> {
  @pairs.filter(it => it.favor is not none and @is_held(it.title))
}

pub fn Model.done_for(self, helper: Str, asker: Str) -> Int {
  @favors_done().count(it => it.favor?.helper == helper and it.partner_of(helper) == asker)
}

fn Model.is_fair(self, title: Str, one: Str, other: Str, favor: Favor? = none) -> Bool {
  vote = @vote(title) else return false
  vote.timing.allows_pairing
    and (favor is none or favor?.day == vote.timing.day)
    and [one, other].all(
      name => @seats.has(name) and (favor?.helper == name or @misses(name, vote))
    )
    and @seats.get(one) != @seats.get(other)
}

fn Model.can_pair(self, title: Str, one: Str, other: Str) -> Bool {
  not @is_held(title)
    and @is_fair(title, one, other)
    and [one, other].all(name => @pair_of(name, title) is none)
}

fn Model.is_held(self, title: Str) -> Bool {
  @vote(title) is some(vote) and vote.timing.at() <= @now
}

fn Model.unfair_pairs(self) -> List<Pair> {
  @pairs.filter(
    it => not @is_held(it.title) and not @is_fair(it.title, it.government, it.opposition, it.favor)
  )
}

fn Model.has_fit_benches(self) -> Bool {
  seated = @seats.keys()
  spellings = Set.of(seated.map(name => @shown(name).lower_ascii().words().list().join(" ")))
  spellings.size == seated.size and not seated.any(name => @ever_clerks.has(name))
}

// ## Changes

// Returns none if the action has to be refused.
pub fn Model.after(self, action: Action) -> Model? {
  var next = copy self

  // A clerk's change ends the pairs that it makes unfair, so any that's left was a member's doing.
  if not next.apply(action) or not next.unfair_pairs().is_empty() { return none }
  if not next.has_fit_benches() { return none }
  next.offers = next.offers.filter(it => next.can_pair(it.title, it.from, it.to))
  next.requests = next.requests.filter(it => next.needs(it.asker).has(it.title))
  next
}

fn Model.apply(edit self, action: Action) -> Bool {
  match action {
    :offer(from, to, titles) => {
      if titles.is_empty() { return false }
      for title in titles { @offers.push(Offer { title, from, to }) }
    }
    :accept(name, from, titles) => {
      if titles.is_empty() { return false }
      @answer(name, from, titles)
    }
    :decline(name, from) => @answer(name, from, [])
    :withdraw_offer(name, to) => @offers.retain(it => it.from != name or it.to != to)
    :ask(asker, titles) => {
      if titles.is_empty() { return false }
      for title in titles {
        if not @needs(asker).has(title) or @asked(asker).has(title) { return false }
        @requests.push(Request { title, asker })
      }
    }
    :take_back(asker, titles) => {
      if titles.is_empty() or not titles.all(title => @asked(asker).has(title)) { return false }
      @requests.retain(it => it.asker != asker or not titles.has(it.title))
    }
    :take_up(name, asker, titles) => {
      if titles.is_empty() { return false }
      for title in titles {
        vote = @could_take(name, asker).first_where(it => it.title == title) else return false
        @make_pair(name, asker, title, Favor { helper: name, day: vote.timing.day })
      }
    }
    :cancel(name, title) => {
      if @vote(title) is some(vote) and vote.timing.cutoff() <= @now { return false }
      @end(@own_pair(name, title), :canceled, name)
    }
    :ask_for_release(name, title) => {
      requests = @history.filter(it => it.what == :release_asked and it.pair.title == title)
      if @own_pair(name, title).asked_by is not none { return false }
      if requests.count(it => it.by == name) == 10 { return false }
      @set_release_asker(@own_pair(name, title), name, :release_asked, name)
    }
    :release(name, title) => {
      pair = @own_pair(name, title)
      if pair.asked_by != pair.partner_of(name) { return false }
      @end(pair, :released, name)
    }
    :keep(name, title) => {
      pair = @own_pair(name, title)
      asker = pair.asked_by else return true
      @set_release_asker(
        pair,
        none,
        if asker == name { :request_withdrawn } else { :release_refused },
        name,
      )
    }
    :add_absence(name, days) => return @add_absence(name, days)
    :change_absence(name, was, days) => {
      @absences.retain(it => it.name != name or it.days != was)
      return @add_absence(name, days)
    }
    :remove_absence(name, days) => @absences.retain(it => it.name != name or it.days != days)
    :come_back(name, days) => return @come_back(name, days)
    :dismiss_news(name) => @notices.retain(it => it.name != name)
    :add_vote(title, timing) => {
      if timing.at() <= @now { return false }
      @votes.push(Vote { title, timing })
    }
    :change_vote(title, timing) => {
      if @is_held(title) or timing.at() <= @now { return false }
      edit vote = @votes[@votes.find_where(it => it.title == title) else panic("it isn't listed")]
      has_moved = (timing.at(), timing.cutoff()) != (vote.timing.at(), vote.timing.cutoff())
      vote.timing = timing
      for pair in @pairs.filter(it => it.title == title) {
        if @unfair_pairs().has(pair) {
          @end(pair, :vote_changed, "Clerk")
        } else if has_moved {
          @record(pair, :rescheduled, "Clerk")
        }
      }
    }
    :withdraw_vote(title) => {
      if @is_held(title) { return false }
      @votes.retain(it => it.title != title)
      for pair in @unfair_pairs() { @end(pair, :vote_withdrawn, "Clerk") }
    }
    :seat(name, side) => {
      if side != @seats.get(name) { @requests.retain(it => it.asker != name) }
      if side is some(new_side) { @seats[name] = new_side } else { _ = @seats.swap_remove(name) }
      for vote in @to_come() {
        pair = @pair_of(name, vote.title) else continue
        if @unfair_pairs().has(pair) { @end(pair, :seat_changed, "Clerk") }
      }
    }
    :rename(name, new_name) => @new_names[name] = new_name
    :set_role(name, role) => {
      @roles[name] = role
      if role is not :member { _ = @ever_clerks.add(name) }
    }
    :let_time_pass(hours) => @now += hours
  }

  true
}

fn Model.add_absence(edit self, name: Str, days: Days) -> Bool {
  overlaps = @absences.any(it => {
    it.name == name and it.days.first <= days.last and days.first <= it.days.last
  })

  absence = Absence { name, days }
  @absences.push(absence)
  @seats.has(name) and days.first <= days.last and not @has_ended(absence) and not overlaps
}

// The pairs that end are found by shortening the absence, and seeing which that leaves unfair.
fn Model.come_back(edit self, name: Str, days: Days) -> Bool {
  at = @absences.find_where(it => it.name == name and it.days == days) else panic("there's none")
  if not @is_under_way(@absences[at]) { return false }
  @absences[at] = Absence { name, days: Days { ..days, last: @now / 24 }, back_at: @now }
  for vote in @to_come() {
    pair = @pair_of(name, vote.title) else continue
    if not @unfair_pairs().has(pair) { continue }
    is_binding = vote.timing.cutoff() <= @now
    if is_binding and pair.asked_by != pair.partner_of(name) { return false }
    @end(pair, if is_binding { :released } else { :canceled }, name)
  }

  true
}

fn Model.answer(edit self, name: Str, from: Str, accepted: [Text]) {
  for title in @offered(from, name) {
    @offers.retain(it => it != Offer { title, from, to: name })
    if accepted.has(title) {
      @make_pair(name, from, title, none)
    } else {
      @notices.push(Notice { name: from, what: :declined, partner: name, title })
    }
  }
}

fn Model.make_pair(edit self, name: Str, other: Str, title: Str, favor: Favor?) {
  (government, opposition) = if @seats.get(name) == :government {
    (name, other)
  } else {
    (other, name)
  }

  pair = Pair { title, government, opposition, favor }
  @pairs.push(pair)
  @record(pair, :paired, name)
}

fn Model.own_pair(self, name: Str, title: Str) -> Pair {
  @pair_of(name, title) else panic("they aren't paired")
}

fn Model.end(edit self, pair: Pair, what: Happening, by: Str) {
  @pairs.retain(it => it != pair)
  @record(pair, what, by)
}

fn Model.set_release_asker(edit self, pair: Pair, asker: Str?, what: Happening, by: Str) {
  @pairs[@pairs.find(pair) else panic("it has ended")].asked_by = asker.map(it => Text(it))
  @record(pair, what, by)
}

fn Model.record(edit self, pair: Pair, what: Happening, by: Str) {
  @history.push(Event { pair, what, by })
  for name in [copy pair.government, copy pair.opposition] {
    if name == by { continue }
    @notices.push(Notice {
      name,
      what,
      partner: pair.partner_of(name),
      title: pair.title,
      part: pair.part_of(name),
    })
  }
}
