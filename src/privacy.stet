// Proves that nothing a member is sent depends on another member's reason. Each proof makes one
// call on two States that differ only in a reason, and compares what comes of it, refusals
// included. Nothing calls this code.
import calls { Edit, Seen }
import extra/data_table
import server/backend { Now, ServerZone, Staff, Tx, User }
import server/private_rows { Private }
import ./absences { AbsenceDetails, Comeback, OwnAbsence }
import ./account
import ./favor_counts
import ./favors
import ./forecast
import ./news
import ./offers { Proposal }
import ./pairs { OwnPair }
import ./register
import ./report
import ./spans { Span }
import ./state { OfferKey, Reason, Request, RequestKey, State }
import ./unmatched
import ./votes
import ./votes { ListedVote }

// A reason that's written, changed or removed.
pub data Secret { member_id: Text, absence_id: Text, reason: Private<Reason>? }

fn Secret.saved_in(self, take db: State) -> State {
  key = (copy @member_id, copy @absence_id)
  if @reason is some(reason) { db.reasons.put(key, reason) } else { db.reasons.remove(key) }
  db
}

type Outcome<T, E> = replied(T) | refused(E)

fn outcome<T, E>(f: fn() -> T fails E) -> Outcome<T, E> {
  :replied(f() catch failure { return :refused(failure) })
}

// ## Queries

// Every query that a member may call. Add a case for each new one.
pub type MemberQuery =
  | me
  | absences
  | titles_missed(Span?)
  | plan_comeback(id: Text)
  | favor_counts
  | own_requests
  | open_requests(search: Text)
  | news
  | offers(search: Text)
  | pairs
  | votes(are_held: Bool)

pub fn queries_tell_nothing(
  db: State,
  user: User,
  now: Now,
  house: ServerZone,
  query: MemberQuery,
  secret: Secret,
) -> ProofOnly<Bool> fails nothing {
  claim result

  if secret.member_id == user.id { return proof_only(true) }
  same_for_member(db, secret.saved_in(copy db), user, now, house, query)
}

// Nor does any of them depend on someone else's request for a favor, but for the two in
// favors.stet. There the list of those that the member could take has a claim of its own.
pub fn queries_hide_requests(
  db: State,
  user: User,
  now: Now,
  house: ServerZone,
  query: MemberQuery,
  key: RequestKey,
  request: Request,
) -> ProofOnly<Bool> fails nothing {
  claim result

  if key.1 == user.id or query is :open_requests(_) | :own_requests { return proof_only(true) }
  same_for_member(db, with_request(copy db, key, request), user, now, house, query)
}

fn with_request(take db: State, key: RequestKey, request: Request) -> State {
  db.requests.put(key, request)
  db
}

fn same_for_member(
  db: State,
  other: State,
  user: User,
  now: Now,
  house: ServerZone,
  query: MemberQuery,
) -> ProofOnly<Bool> {
  match query {
    :me => same_on_both(db, other, it => account.me(user, it))
    :absences => same_on_both(db, other, it => absences.mine(user, it, now, house))
    :titles_missed(span) =>
      same_on_both(db, other, it => absences.titles_missed(user, it, now, house, span))
    :plan_comeback(id) =>
      same_on_both(db, other, it => absences.plan_comeback(user, it, now, house, id))
    :favor_counts => same_on_both(db, other, it => favor_counts.mine(user, it, now))
    :own_requests => same_on_both(db, other, it => favors.mine(user, it, now, house))
    :open_requests(search) =>
      same_on_both(db, other, it => favors.list(user, it, now, house, search))
    :news => same_on_both(db, other, it => news.list(user, it, house))
    :offers(search) => same_on_both(db, other, it => offers.list(user, it, now, house, search))
    :pairs => same_on_both(db, other, it => pairs.mine(user, it, now, house))
    :votes(are_held) => same_on_both(db, other, it => votes.list(user, it, now, house, are_held))
  }
}

// Every query for clerks that takes the State.
pub type ClerkQuery =
  | favor_counts
  | forecast
  | register(data_table.Query)
  | report(id: Text)
  | unmatched

// A member would learn nothing even if they had a clerk's role too.
pub fn clerks_queries_tell_nothing(
  db: State,
  staff: Staff,
  now: Now,
  house: ServerZone,
  query: ClerkQuery,
  secret: Secret,
) -> ProofOnly<Bool> fails nothing {
  claim result

  if not db.seats.has(staff.id) { return proof_only(true) }
  match query {
    :favor_counts => same_reply(db, secret, it => favor_counts.by_side(staff, it, now))
    :forecast => same_reply(db, secret, it => forecast.list(staff, it, now, house))
    :register(page) => same_reply(db, secret, it => register.page(staff, it, now, house, page))
    :report(id) => same_reply(db, secret, it => report.on_vote(staff, it, now, house, id))
    :unmatched => same_reply(db, secret, it => unmatched.absences(staff, it, now, house))
  }
}

fn same_reply<T, E>(db: State, secret: Secret, ask: fn(State) -> T fails E) -> ProofOnly<Bool> {
  same_on_both(db, secret.saved_in(copy db), ask)
}

fn same_on_both<T, E>(db: State, other: State, ask: fn(State) -> T fails E) -> ProofOnly<Bool> {
  (one, two) = (outcome(() => ask(db)), outcome(() => ask(other)))
  proof_only(identical(one, two))
}

// ## Mutations

fn same_answer<T, E>(
  db: State,
  tx: Tx,
  secret: Secret,
  change: fn(edit State, edit Tx) -> T fails E,
) -> ProofOnly<Bool> {
  same_reply(db, secret, it => {
    var trial = copy it, trial_tx = copy tx

    // allow(lost-edit): only the reply is compared.
    change(edit trial, edit trial_tx)
  })
}

// These three edit the table of reasons, which makes them too slow to prove as one.
pub fn adding_tells_nothing(
  db: State,
  tx: Tx,
  user: User,
  house: ServerZone,
  secret: Secret,
  details: AbsenceDetails,
) -> ProofOnly<Bool> fails nothing {
  claim result

  if secret.member_id == user.id { return proof_only(true) }
  same_answer(
    db,
    tx,
    secret,
    (trial, trial_tx) => absences.add(user, edit trial, edit trial_tx, house, details),
  )
}

pub fn updating_tells_nothing(
  db: State,
  tx: Tx,
  user: User,
  house: ServerZone,
  secret: Secret,
  id: Text,
  change: Edit<AbsenceDetails>,
) -> ProofOnly<Bool> fails nothing {
  claim result

  if secret.member_id == user.id { return proof_only(true) }
  same_answer(
    db,
    tx,
    secret,
    (trial, trial_tx) => absences.update(user, edit trial, edit trial_tx, house, id, change),
  )
}

pub fn withdrawing_tells_nothing(
  db: State,
  tx: Tx,
  user: User,
  house: ServerZone,
  secret: Secret,
  seen: Seen<OwnAbsence>,
) -> ProofOnly<Bool> fails nothing {
  claim result

  if secret.member_id == user.id { return proof_only(true) }
  same_answer(
    db,
    tx,
    secret,
    (trial, trial_tx) => absences.withdraw(user, edit trial, edit trial_tx, house, seen),
  )
}

// Every other mutation that a member may call on the House's data, but for the three below, and for
// `offers.accept` and `favors.take_up`. The prover can't tell that their loops fail alike in both
// runs, so they only have the claims in main.stet.
pub type PairingMutation =
  | dismiss_news(through_id: Text)
  | make_offer(seen: Seen<Proposal>, vote_ids: List<Text>)
  | decline_offer(Seen<Proposal>)
  | withdraw_offer(Seen<Proposal>)
  | cancel(Seen<OwnPair>)
  | ask_for_release(Seen<OwnPair>)
  | release(Seen<OwnPair>)
  | keep(Seen<OwnPair>)

pub fn pairing_tells_nothing(
  db: State,
  tx: Tx,
  user: User,
  house: ServerZone,
  secret: Secret,
  call: PairingMutation,
) -> ProofOnly<Bool> fails nothing {
  claim result

  if secret.member_id == user.id { return proof_only(true) }
  same_answer(db, tx, secret, (trial, trial_tx) => match call {
    :dismiss_news(through_id) => news.dismiss(user, edit trial, through_id)
    :make_offer(seen, vote_ids) =>
      offers.make(user, edit trial, edit trial_tx, house, seen, vote_ids)
    :decline_offer(seen) => offers.decline(user, edit trial, edit trial_tx, house, seen)
    :withdraw_offer(seen) => offers.withdraw(user, edit trial, edit trial_tx, house, seen)
    :cancel(seen) => pairs.cancel(user, edit trial, edit trial_tx, house, seen)
    :ask_for_release(seen) => pairs.ask_for_release(user, edit trial, edit trial_tx, house, seen)
    :release(seen) => pairs.release(user, edit trial, edit trial_tx, house, seen)
    :keep(seen) => pairs.keep(user, edit trial, edit trial_tx, house, seen)
  })
}

pub fn asking_tells_nothing(
  db: State,
  tx: Tx,
  user: User,
  house: ServerZone,
  secret: Secret,
  seen: Seen<List<ListedVote>>,
) -> ProofOnly<Bool> fails nothing {
  claim result

  if secret.member_id == user.id { return proof_only(true) }
  same_answer(
    db,
    tx,
    secret,
    (trial, trial_tx) => favors.ask(user, edit trial, edit trial_tx, house, seen),
  )
}

pub fn taking_back_tells_nothing(
  db: State,
  tx: Tx,
  user: User,
  house: ServerZone,
  secret: Secret,
  seen: Seen<List<ListedVote>>,
) -> ProofOnly<Bool> fails nothing {
  claim result

  if secret.member_id == user.id { return proof_only(true) }
  same_answer(
    db,
    tx,
    secret,
    (trial, trial_tx) => favors.withdraw(user, edit trial, edit trial_tx, house, seen),
  )
}

pub fn coming_back_tells_nothing(
  db: State,
  tx: Tx,
  user: User,
  house: ServerZone,
  secret: Secret,
  seen: Seen<Comeback>,
) -> ProofOnly<Bool> fails nothing {
  claim result

  if secret.member_id == user.id { return proof_only(true) }
  same_answer(
    db,
    tx,
    secret,
    (trial, trial_tx) => absences.come_back(user, edit trial, edit trial_tx, house, seen),
  )
}

// ## Copies

// The only mutations that have a reason in hand.
pub type AbsenceMutation =
  | add(AbsenceDetails)
  | update(id: Text, change: Edit<AbsenceDetails>)
  | withdraw(Seen<OwnAbsence>)

// They save nothing but the reason and its absence, so it can't reach a notice, say, that someone
// else is shown.
pub fn no_reason_is_copied(
  edit db: State,
  edit tx: Tx,
  user: User,
  house: ServerZone,
  call: AbsenceMutation,
) -> ProofOnly<Bool> fails nothing {
  claim result

  before = copy db
  _ = outcome(() => match call {
    :add(details) => _ = absences.add(user, edit db, edit tx, house, details)
    :update(id, change) => _ = absences.update(user, edit db, edit tx, house, id, change)
    :withdraw(seen) => absences.withdraw(user, edit db, edit tx, house, seen)
  })

  proof_only(only_saves_absences(before, db))
}

// Offers and requests can go with an absence, but none is added or edited.
spec fn only_saves_absences(before: State, after: State) -> Bool {
  identical(after, State {
    ..before,
    absences: after.absences,
    reasons: after.reasons,
    offers: after.offers,
    requests: after.requests,
  })
    and (every key: RequestKey {
      after.requests.row(key) is none or after.requests.row(key) == before.requests.row(key)
    })
    and every key: OfferKey {
      after.offers.row(key) is none or after.offers.row(key) == before.offers.row(key)
    }
}
