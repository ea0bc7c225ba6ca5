// The rules that every change has to keep. They read the tables for themselves, and don't ask the
// code that the mutations use, so that one slip can't change both. The helpers here run as each
// change is saved, and those that only the proofs use are in rule_specs.stet and record_rules.stet.
part of state

pub State is saved_state.Stored {
  keeps_members = true
  keeps_jobs = true
  staff_role = Role.clerk.rank()  // the lowest rank for an export that takes `Staff`

  // This runs after every change, whichever mutation, job or sign-up made it. If a rule is broken,
  // nothing is saved. `stet prove` shows that no mutation breaks one that has a `proved require`.
  fn rules(before: State, after: State, edit tx: saved_state.Tx) {
    // A new table won't compile until it's listed here, so that it isn't left without a rule.
    State {
      names,
      seats,
      former_clerks,
      votes,
      absences,
      reasons,
      offers,
      requests,
      pairs,
      history,
      notices,
    } = after

    is_clerk = tx.role >= Role.clerk.rank() and not before.seats.has(tx.user_id)

    // ## Who may change what

    own_name = names.all_changes(before.names, (id, _, _) => id == tx.user_id)
    kept_names = tx.keeps_rule("only a clerk names someone else", is_clerk or own_name)
    proved require kept_names

    seats_by_clerk = seats.all_changes(before.seats, (_, _, _) => is_clerk)
    kept_seats = tx.keeps_rule("only a clerk gives out seats", seats_by_clerk)
    proved require kept_seats

    no_clerk_seated = seats.all_changes(before.seats, (id, _, side) => {
      side is none or (tx.members.get(id)?.role else 0) < Role.clerk.rank()
    })

    kept_no_clerk_seated = tx.keeps_rule("no clerk is given a seat", no_clerk_seated)
    proved require kept_no_clerk_seated

    // The rules can't see a role that was lost, so people.give_role claims that it's recorded.
    no_former_clerk_seated =
      seats.all_changes(before.seats, (id, _, side) => side is none or not former_clerks.has(id))
    kept_off_benches = tx.keeps_rule("no former clerk is given a seat", no_former_clerk_seated)
    proved require kept_off_benches

    only_added =
      former_clerks.all_changes(before.former_clerks, (_, _, row) => is_clerk and row is not none)
    kept_former_clerks = tx.keeps_rule("only a clerk records a former clerk, for good", only_added)
    proved require kept_former_clerks

    // A proof doesn't know that `new_roles` starts out empty, so main.stet has this one's claim.
    no_member_promoted =
      tx.members.new_roles().all(it => it.role < Role.clerk.rank() or not seats.has(it.id))
    tx.guard_rule("no member is made a clerk", no_member_promoted)

    votes_by_clerk = votes.all_changes(before.votes, (_, old_vote, new_vote) => {
      is_clerk and not is_held(old_vote, tx.now) and not is_held(new_vote, tx.now)
    })

    kept_votes = tx.keeps_rule("only a clerk changes a vote, until it's held", votes_by_clerk)
    proved require kept_votes

    own_absences = absences.all_old_rows(
      before.absences,
      absence => absence.member_id == tx.user_id,
    )
      and absences.all_new_values(
        before.absences,
        absence => absence.member_id,
        id => id == tx.user_id,
      )
      and reasons.all_changes(before.reasons, (key, _, _) => key.0 == tx.user_id)
      and reasons.all_new_values(before.reasons, reason => reason.owner, id => id == tx.user_id)
    kept_absences = tx.keeps_rule("only a member changes their absences", own_absences)
    proved require kept_absences

    within_limit = absences.all_new_values(
      before.absences,
      absence => absence.member_id,
      id => absences.count_by(it => it.member, id) <= max_absences,
    )
    kept_limit = tx.keeps_rule("no member has too many absences", within_limit)
    proved require kept_limit

    reason_goes = absences.all_changes(
      before.absences,
      (id, _, absence) => absence is not none or not reasons.has((tx.user_id, id)),
    )
    kept_removal = tx.keeps_rule("a reason is removed with its absence", reason_goes)
    proved require kept_removal

    record_stays = history.all_old_rows(before.history, _ => false)
      and notices.all_changes(
        before.notices,
        (key, old_notice, _) => old_notice is none or key.0 == tx.user_id,
      )
    kept_record =
      tx.keeps_rule("nobody rewrites history, or dismisses another's news", record_stays)
    proved require kept_record

    // ## Telling members apart

    // This can't be an invariant, since older data may have two members with one name.
    are_distinct = names.all_changes(
      before.names,
      (id, _, _) => after.has_no_new_namesake(before, id),
    ) and seats.all_changes(before.seats, (id, _, _) => after.has_no_new_namesake(before, id))
    kept_distinct = tx.keeps_rule("no change gives two seated members the same name", are_distinct)
    proved require kept_distinct

    // ## Asking for a favor

    own_requests = requests.all_changes(
      before.requests,
      (key, _, request) => request is none or key.1 == tx.user_id,
    )
    kept_requests = tx.keeps_rule("nobody asks for a favor in another's name", own_requests)
    proved require kept_requests

    // One that was left behind would come back to life if, say, a pair was canceled.
    none_left_behind = requests.all_changes(
      before.requests,
      (key, _, _) => after.has_no_dead_request([copy key], tx.now),
    )
      and votes.all_changes(
        before.votes,
        (id, _, _) => after.has_no_dead_request(requests.all().under(id).keys(), tx.now),
      )
      and seats.all_changes(before.seats, (id, _, _) => after.has_no_dead_request_by(id, tx.now))
      and absences.all_old_rows(
        before.absences,
        absence => after.has_no_dead_request_by(absence.member_id, tx.now),
      )
      and pairs.all_new_values(
        before.pairs,
        pair => pair.terms(),
        terms => {
          after.has_no_dead_request(
            [
              (copy terms.vote_id, copy terms.government_id),
              (copy terms.vote_id, copy terms.opposition_id),
            ],
            tx.now,
          )
        },
      )
    tx.guard_rule("a request ends when its asker no longer needs a partner", none_left_behind)

    // ## Making a pair

    is_agreed = offers.all_changes(
      before.offers,
      (key, _, offer) => offer is none or key.1 == tx.user_id,
    )
      and pairs.all_new_values(
        before.pairs,
        pair => pair.terms(),
        terms => terms.favor is not none or before.has_offered(terms, tx.user_id),
      )
    kept_consent = tx.keeps_rule("nobody is paired without agreeing", is_agreed)
    proved require kept_consent

    is_taken = pairs.all_new_values(
      before.pairs,
      pair => pair.terms(),
      terms => terms.favor is none or before.has_asked(terms, tx.user_id),
    )
    kept_taking = tx.keeps_rule("nobody does a favor unless they took a request", is_taken)
    proved require kept_taking

    could_attend = pairs.all_new_values(
      before.pairs,
      pair => pair.terms(),
      terms => terms.favor is none or not before.misses(tx.user_id, terms.vote_id),
    )
    tx.guard_rule("only someone who could attend takes a request", could_attend)
    if not tx.skips_proof {
      proved require if before.has_no_overlaps() { could_attend }
    }

    is_fair = pairs.all_new_values(
      before.pairs,
      pair => pair.terms(),
      terms => after.is_fair(terms, tx.now),
    )
    kept_fairness =
      tx.keeps_rule("a new pair is of two opponents who'll miss a vote that allows it", is_fair)
    proved require kept_fairness

    // ## Keeping it

    is_binding = pairs.all_changes(
      before.pairs,
      (_, old_pair, new_pair) => match (old_pair, new_pair) {
        (none, _) => new_pair?.release_asked_by is none
        (some(pair), some(edited)) => before.may_edit(pair, edited, tx.user_id, tx.now)
        (some(pair), none) => is_clerk or before.may_end(pair, tx.user_id, tx.now)
      },
    )
    kept_binding = tx.keeps_rule("nobody ends a pair alone after the cutoff", is_binding)
    proved require kept_binding

    only_lapses = not is_clerk
      or pairs.all_old_rows(before.pairs, pair => not after.is_held_or_fair(pair, tx.now))
    tx.guard_rule("a clerk only ends a pair that's no longer fair", only_lapses)
    if not tx.skips_proof {
      proved require if before.has_no_overlaps() { only_lapses }
    }

    // The guard only reads the pairs that a change could have upset. The proof is of all of them.
    stays_fair = votes.all_changes(before.votes, (id, _, _) => after.has_fair_pairs_on(id, tx.now))
      and seats.all_changes(before.seats, (id, _, _) => after.has_fair_pairs_of(id, tx.now))
      and absences.all_old_rows(
        before.absences,
        absence => after.has_fair_pairs_of(absence.member_id, tx.now),
      )
    tx.guard_rule("a pair stays fair until its vote", stays_fair)
    if not tx.skips_proof {
      proved require if before.has_fair_pairs(tx.now) { after.has_fair_pairs(tx.now) }
      proved require if before.has_one_partner_each() { after.has_one_partner_each() }
      proved require if before.has_no_overlaps() { after.has_no_overlaps() }
    }

    // ## Recording it

    // The guard only counts the new rows. The proof says what's in them.
    is_reported = pairs.all_changes(before.pairs, (_, old_pair, new_pair) => {
      pair = new_pair else old_pair else return true
      history.count_under(pair.vote_id) > before.history.count_under(pair.vote_id)
        and [copy pair.government_id, copy pair.opposition_id].all(id => {
          id == tx.user_id or notices.count_under(id) > before.notices.count_under(id)
        })
    })

    tx.guard_rule("a change to a pair is recorded, and its members are told", is_reported)
    if not tx.skips_proof {
      proved require after.reports_every_pair(before, tx.user_id, tx.now)
    }
  }

  // This is also tested on all the rows that a new release starts with.
  fn invariants(before: State, after: State, edit checks: saved_state.Checks) {
    has_one_partner = after.pairs.all_new_values(
      before.pairs,
      pair => pair.terms(),
      terms => {
        after.pairs.count_by(it => it.place, (terms.vote_id, terms.government_id)) <= 1
          and after.pairs.count_by(it => it.place, (terms.vote_id, terms.opposition_id)) <= 1
      },
    )
    kept_one_partner = checks.keeps_rule("nobody has two partners for a vote", has_one_partner)
    proved require kept_one_partner

    // An absence that only ends sooner than it did can't have come to overlap another.
    are_apart = after.absences.all_changes(before.absences, (id, old_absence, absence) => {
      saved = absence else return true
      only_ends_sooner = old_absence is some(was)
        and saved.member_id == was.member_id
        and saved.from == was.from
        and saved.until < was.until
      only_ends_sooner or not after.overlaps_another(id, saved)
    })

    kept_apart = checks.keeps_rule("a member's absences don't overlap", are_apart)
    proved require kept_apart
  }
}

// ## Names

fn State.are_namesakes(self, id: Str, other_id: Str) -> Bool {
  id != other_id
    and @seats.has(id)
    and @seats.has(other_id)
    and @names.get(id) is some(name)
    and @names.get(other_id) is some(other_name)
    and name_key(name) == name_key(other_name)
}

fn State.has_no_new_namesake(self, before: State, id: Str) -> Bool {
  if not @seats.has(id) { return true }
  @seats.all().keys().all(other => not @are_namesakes(id, other) or before.are_namesakes(id, other))
}

// ## Absences

fn State.overlaps_another(self, id: Str, absence: Absence) -> Bool {
  own = @absences.all_with_key(it => it.member, absence.member_id).to_list()
  own.any(((other_id, other)) => {
    other_id != id and max(absence.from, other.from) < min(absence.until, other.until)
  })
}

fn State.has_absence(self, member_id: Str, at: Moment) -> Bool {
  claim result == @is_away_at(member_id, at)

  absences = @absences.all_with_key(it => it.member, member_id).values()
  absences.any(absence => absence.from <= at and at < absence.until)
}

fn State.misses(self, member_id: Str, vote_id: Str) -> Bool {
  @votes.get(vote_id) is some(vote) and @has_absence(member_id, vote.at)
}

// ## Requests for favors

// A request on a vote that has been held can't come back, so it doesn't matter whether it's
// removed.
fn State.has_no_dead_request(self, keys: [RequestKey], now: Moment) -> Bool {
  keys.all(key => {
    request = @requests.get(key) else return true
    vote = @votes.get(key.0) else return false
    vote.at <= now
      or (vote.allows_pairing
        and @seats.get(key.1) == request.side
        and @has_absence(key.1, vote.at)
        and @pairs.count_by(it => it.place, key) == 0)
  })
}

fn State.has_no_dead_request_by(self, asker_id: Str, now: Moment) -> Bool {
  @has_no_dead_request(@requests.all_with_key(it => it.asker, asker_id).keys(), now)
}

// ## Making, changing and ending a pair

fn is_held(vote: Vote?, now: Moment) -> Bool { vote is some(listed) and listed.at <= now }

// What two members agree to.
data Terms { vote_id: Text, government_id: Text, opposition_id: Text, favor: Favor? }

fn Pair.terms(self) -> Terms {
  Terms {
    vote_id: @vote_id,
    government_id: @government_id,
    opposition_id: @opposition_id,
    favor: @favor,
  }
}

// Whether `user_id` is one of the two, and the other has offered them this pair.
fn State.has_offered(self, terms: Terms, user_id: Str) -> Bool {
  Terms { vote_id, government_id, opposition_id, .. } = terms
  (user_id == government_id and @offers.has((vote_id, opposition_id, government_id)))
    or (user_id == opposition_id and @offers.has((vote_id, government_id, opposition_id)))
}

// Whether `user_id` is the helper, and the other has asked for a favor on this vote from their
// side.
fn State.has_asked(self, terms: Terms, user_id: Str) -> Bool {
  Terms { vote_id, government_id, opposition_id, .. } = terms
  match terms.favor?.helper {
    some(:government) =>
      user_id == government_id and @requests.get((vote_id, opposition_id))?.side == :opposition
    some(:opposition) =>
      user_id == opposition_id and @requests.get((vote_id, government_id))?.side == :government
    none => false
  }
}

// All that a member can change is whether a release is asked for, and they only ask for themselves.
fn State.may_edit(self, pair: Pair, edited: Pair, user_id: Str, now: Moment) -> Bool {
  not is_held(@votes.get(pair.vote_id), now)
    and (user_id == pair.government_id or user_id == pair.opposition_id)
    and edited.terms() == pair.terms()
    and (edited.release_asked_by is none or edited.release_asked_by == user_id)
}

fn State.may_end(self, pair: Pair, user_id: Str, now: Moment) -> Bool {
  vote = @votes.get(pair.vote_id) else return false
  is_released = pair.release_asked_by is some(asker_id) and asker_id != user_id
  now < vote.at
    and (user_id == pair.government_id or user_id == pair.opposition_id)
    and (now < vote.cutoff or is_released)
}

// ## Fairness
// - `is_fair` is what a new pair has to be. It's false once the vote has been held.
// - `is_held_or_fair` is what a saved pair has to stay.
// - `may_stand`, in rule_specs.stet, says that again for the proofs, and never runs. The claim on
//   `is_held_or_fair` checks both of these against it, and those on `lapses.stands` check the
//   mutations' own version. So it has to stay written out by itself.

fn State.is_fair(self, terms: Terms, now: Moment) -> Bool {
  vote = @votes.get(terms.vote_id) else return false
  vote.allows_pairing
    and now < vote.at
    and @seats.get(terms.government_id) == :government
    and @seats.get(terms.opposition_id) == :opposition
    and (terms.favor?.helper == :government or @has_absence(terms.government_id, vote.at))
    and (terms.favor?.helper == :opposition or @has_absence(terms.opposition_id, vote.at))
    and (terms.favor is not some(favor) or favor.day.from <= vote.at < favor.day.until)
}

fn State.is_held_or_fair(self, pair: Pair, now: Moment) -> Bool {
  claim result == @may_stand(pair, now)

  is_held(@votes.get(pair.vote_id), now) or @is_fair(pair.terms(), now)
}

fn State.has_fair_pairs_on(self, vote_id: Str, now: Moment) -> Bool {
  @pairs.all_with_key(it => it.vote, vote_id).values().all(pair => @is_held_or_fair(pair, now))
}

fn State.has_fair_pairs_of(self, member_id: Str, now: Moment) -> Bool {
  @pairs.all_with_key(it => it.member, member_id).values().all(pair => @is_held_or_fair(pair, now))
}
