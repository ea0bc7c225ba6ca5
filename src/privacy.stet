// Proves what's kept from a member. Nothing calls this code.
// - Under Queries and Mutations, a proof makes one call on two States that differ in one secret,
//   and compares what comes of it, refusals included. The secret is another member's reason, or in
//   `queries_hide_requests` their request for a favor.
// - Under Copies, it makes the call once, and shows that the reason is saved nowhere else.
import calls { Edit, Seen }
import extra/data_table
import server/backend { Now, ServerZone, Staff, Tx, User }
import server/private_rows { Private }
import ./absences { AbsenceDetails, Comeback, OwnAbsence }
import ./account
import ./favor_counts
import ./favors
import ./forecast
import ./news
import ./offers { Proposal }
import ./pairs { OwnPair }
import ./register
import ./report
import ./spans { Span }
import ./state { OfferKey, Reason, Request, RequestKey, State }
import ./unmatched
import ./votes
import ./votes { ListedVote }

// A reason that's written, changed or removed.
pub data Secret { member_id: Text, absence_id: Text, reason: Private<Reason>? }

fn Secret.saved_in(self, take db: State) -> State {
  key = (copy @member_id, copy @absence_id)
  if @reason is some(reason) { db.reasons.put(key, reason) } else { db.reasons.remove(key) }
  db
}

type Outcome<T, E> = replied(T) | refused(E)

fn outcome<T, E>(f: fn() -> T fails E) -> Outcome<T, E> {
  :replied(f() catch failure { return :refused(failure) })
}

// ## Queries

// Every query that a member may call. Add a case for each new one.
pub type MemberQuery =
  | me
  | absences
  | titles_missed(Span?)
  | plan_comeback(id: Text)
  | favor_counts
  | own_requests
  | open_requests(search: Text)
  | news
  | offers(search: Text)
  | pairs
  | votes(are_held: Bool)

pub fn queries_tell_nothing(
  db: State,
  user: User,
  now: Now,
  house: ServerZone,
  query: MemberQuery,
  secret: Secret,
) -> ProofOnly<Bool> fails nothing {
  claim result

  if secret.member_id == user.id { return proof_only(true) }
  same_for_member(db, secret.saved_in(copy db), user, now, house, query)
}

// Nor does any of them depend on someone else's request for a favor, but for the two in
// favors.stet. There the list of those that the member could take has a claim of its own.
pub fn queries_hide_requests(
  db: State,
  user: User,
  now: Now,
  house: ServerZone,
  query: MemberQuery,
  key: RequestKey,
  request: Request,
) -> ProofOnly<Bool> fails nothing {
  claim result

  if key.1 == user.id or query is :open_requests(_) | :own_requests { return proof_only(true) }
  same_for_member(db, with_request(copy db, key, request), user, now, house, query)
}

fn with_request(take db: State, key: RequestKey, request: Request) -> State {
  db.requests.put(key, request)
  db
}

fn same_for_member(
  db: State,
  other: State,
  user: User,
  now: Now,
  house: ServerZone,
  query: MemberQuery,
) -> ProofOnly<Bool> {
  match query {
    :me => same_on_both(db, other, it => account.me(user, it))
    :absences => same_on_both(db, other, it => absences.mine(user, it, now, house))
    :titles_missed(span) =>
      same_on_both(db, other, it => absences.titles_missed(user, it, now, house, span))
    :plan_comeback(id) =>
      same_on_both(db, other, it => absences.plan_comeback(user, it, now, house, id))
    :favor_counts => same_on_both(db, other, it => favor_counts.mine(user, it, now))
    :own_requests => same_on_both(db, other, it => favors.mine(user, it, now, house))
    :open_requests(search) =>
      same_on_both(db, other, it => favors.list(user, it, now, house, search))
    :news => same_on_both(db, other, it => news.list(user, it, house))
    :offers(search) => same_on_both(db, other, it => offers.list(user, it, now, house, search))
    :pairs => same_on_both(db, other, it => pairs.mine(user, it, now, house))
    :votes(are_held) => same_on_both(db, other, it => votes.list(user, it, now, house, are_held))
  }
}

// Every query for clerks that takes the State.
pub type ClerkQuery =
  | favor_counts
  | forecast
  | register(data_table.Query)
  | report(id: Text)
  | unmatched

// A member would learn nothing even if they had a clerk's role too.
pub fn clerks_queries_tell_nothing(
  db: State,
  staff: Staff,
  now: Now,
  house: ServerZone,
  query: ClerkQuery,
  secret: Secret,
) -> ProofOnly<Bool> fails nothing {
  claim result

  if not db.seats.has(staff.id) { return proof_only(true) }
  match query {
    :favor_counts => same_reply(db, secret, it => favor_counts.by_side(staff, it, now))
    :forecast => same_reply(db, secret, it => forecast.list(staff, it, now, house))
    :register(page) => same_reply(db, secret, it => register.page(staff, it, now, house, page))
    :report(id) => same_reply(db, secret, it => report.on_vote(staff, it, now, house, id))
    :unmatched => same_reply(db, secret, it => unmatched.absences(staff, it, now, house))
  }
}

fn same_reply<T, E>(db: State, secret: Secret, ask: fn(State) -> T fails E) -> ProofOnly<Bool> {
  same_on_both(db, secret.saved_in(copy db), ask)
}

fn same_on_both<T, E>(db: State, other: State, ask: fn(State) -> T fails E) -> ProofOnly<Bool> {
  (one, two) = (outcome(() => ask(db)), outcome(() => ask(other)))
  proof_only(identical(one, two))
}

// ## Mutations

// Every mutation that a member may call on the House's data. Add a case for each new one. Only
// `offers.accept` and `favors.take_up` are left out. The prover can't tell that their loops fail
// alike in both runs, so they only have the claims in main.stet.
pub type MemberMutation =
  | add_absence(AbsenceDetails)
  | update_absence(id: Text, change: Edit<AbsenceDetails>)
  | withdraw_absence(Seen<OwnAbsence>)
  | come_back(Seen<Comeback>)
  | make_offer(seen: Seen<Proposal>, vote_ids: List<Text>)
  | decline_offer(Seen<Proposal>)
  | withdraw_offer(Seen<Proposal>)
  | ask_for_favor(Seen<List<ListedVote>>)
  | withdraw_request(Seen<List<ListedVote>>)
  | cancel(Seen<OwnPair>)
  | ask_for_release(Seen<OwnPair>)
  | release(Seen<OwnPair>)
  | keep(Seen<OwnPair>)
  | dismiss_news(through_id: Text)

// All that a mutation starts from, and the reason that mustn't affect its answer.
pub data Attempt { user: User, db: State, tx: Tx, secret: Secret }

pub fn mutations_tell_nothing(
  attempt: Attempt,
  house: ServerZone,
  call: MemberMutation,
) -> ProofOnly<Bool> fails nothing {
  claim result

  match call {
    :add_absence(details) =>
      attempt.same_answer((user, db, tx) => absences.add(user, edit db, edit tx, house, details))
    :update_absence(id, change) => attempt.same_answer(
      (user, db, tx) => absences.update(user, edit db, edit tx, house, id, change)
    )
    :withdraw_absence(seen) =>
      attempt.same_answer((user, db, tx) => absences.withdraw(user, edit db, edit tx, house, seen))
    :come_back(seen) =>
      attempt.same_answer((user, db, tx) => absences.come_back(user, edit db, edit tx, house, seen))
    :make_offer(seen, vote_ids) => attempt.same_answer(
      (user, db, tx) => offers.make(user, edit db, edit tx, house, seen, vote_ids)
    )
    :decline_offer(seen) =>
      attempt.same_answer((user, db, tx) => offers.decline(user, edit db, edit tx, house, seen))
    :withdraw_offer(seen) =>
      attempt.same_answer((user, db, tx) => offers.withdraw(user, edit db, edit tx, house, seen))
    :ask_for_favor(seen) =>
      attempt.same_answer((user, db, tx) => favors.ask(user, edit db, edit tx, house, seen))
    :withdraw_request(seen) =>
      attempt.same_answer((user, db, tx) => favors.withdraw(user, edit db, edit tx, house, seen))
    :cancel(seen) =>
      attempt.same_answer((user, db, tx) => pairs.cancel(user, edit db, edit tx, house, seen))
    :ask_for_release(seen) => attempt.same_answer(
      (user, db, tx) => pairs.ask_for_release(user, edit db, edit tx, house, seen)
    )
    :release(seen) =>
      attempt.same_answer((user, db, tx) => pairs.release(user, edit db, edit tx, house, seen))
    :keep(seen) =>
      attempt.same_answer((user, db, tx) => pairs.keep(user, edit db, edit tx, house, seen))
    :dismiss_news(through_id) =>
      attempt.same_answer((user, db, _) => news.dismiss(user, edit db, through_id))
  }
}

fn Attempt.same_answer<T, E>(
  self,
  change: fn(User, edit State, edit Tx) -> T fails E,
) -> ProofOnly<Bool> {
  // This is proved for each case above in turn. They're too slow to prove as one.
  claim result

  if @secret.member_id == @user.id { return proof_only(true) }
  same_reply(@db, @secret, it => {
    var trial = copy it, trial_tx = copy @tx

    // allow(lost-edit): only the reply is compared.
    change(@user, edit trial, edit trial_tx)
  })
}

// ## Copies

// The only mutations that have a reason in hand. A new one goes here as well as above.
pub type AbsenceMutation =
  | add(AbsenceDetails)
  | update(id: Text, change: Edit<AbsenceDetails>)
  | withdraw(Seen<OwnAbsence>)

// They save nothing but the reason and its absence, so it can't reach a notice, say, that someone
// else is shown.
pub fn no_reason_is_copied(
  edit db: State,
  edit tx: Tx,
  user: User,
  house: ServerZone,
  call: AbsenceMutation,
) -> ProofOnly<Bool> fails nothing {
  claim result

  before = copy db
  _ = outcome(() => match call {
    :add(details) => _ = absences.add(user, edit db, edit tx, house, details)
    :update(id, change) => _ = absences.update(user, edit db, edit tx, house, id, change)
    :withdraw(seen) => absences.withdraw(user, edit db, edit tx, house, seen)
  })

  proof_only(only_saves_absences(before, db))
}

// Offers and requests can go with an absence, but none is added or edited.
spec fn only_saves_absences(before: State, after: State) -> Bool {
  identical(after, State {
    ..before,
    absences: after.absences,
    reasons: after.reasons,
    offers: after.offers,
    requests: after.requests,
  })
    and (every key: RequestKey {
      after.requests.row(key) is none or after.requests.row(key) == before.requests.row(key)
    })
    and every key: OfferKey {
      after.offers.row(key) is none or after.offers.row(key) == before.offers.row(key)
    }
}
