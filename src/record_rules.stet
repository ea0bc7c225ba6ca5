// What it means for a change to a pair to be on the record. rules.stet has that proved of every
// change.
part of state

pub type Effect = made | edited | ended

// What a line of history, or a notice, says became of a pair.
pub table Happening.effect(self) -> Effect? {
  :declined          => none
  :paired            => :made
  :canceled          => :ended
  :release_asked     => :edited
  :request_withdrawn => :edited
  :release_refused   => :edited
  :released          => :ended
  :rescheduled       => none
  :vote_changed      => :ended
  :vote_withdrawn    => :ended
  :seat_changed      => :ended
}

spec fn State.reports_every_pair(self, before: State, by_id: Str, now: Moment) -> Bool {
  every id: Text {
    match (before.pairs.row(id), @pairs.row(id)) {
      (none, none) => true
      (none, some(pair)) => @reports(before, pair, :made, @title_of(before, pair), by_id, now)
      (some(pair), none) => @reports(before, pair, :ended, @title_of(before, pair), by_id, now)
      (some(was), some(pair)) =>
        was == pair or @reports(before, pair, :edited, @title_of(before, pair), by_id, now)
    }
  }
}

// The vote may have just been renamed or withdrawn.
spec fn State.title_of(self, before: State, pair: Pair) -> Text {
  @votes.row(pair.vote_id)?.title else before.votes.row(pair.vote_id)?.title else ""
}

// The vote's history has a new line about the pair, and each of its members has a new notice,
// unless they made the change themselves.
pub spec fn State.reports(
  self,
  before: State,
  pair: Pair,
  effect: Effect?,
  vote_title: Str,
  by_id: Str,
  now: Moment,
) -> Bool {
  Pair { government_id, opposition_id, .. } = pair
  @has_new_line(before, pair, effect, by_id, now)
    and (government_id == by_id
      or @has_new_notice(before, government_id, opposition_id, effect, vote_title))
    and (opposition_id == by_id
      or @has_new_notice(before, opposition_id, government_id, effect, vote_title))
}

spec fn State.has_new_line(
  self,
  before: State,
  pair: Pair,
  effect: Effect?,
  by_id: Str,
  now: Moment,
) -> Bool {
  any key: (Text, Text) {
    key.0 == pair.vote_id
      and before.history.row(key) is none
      and @history.row(key) is some(event)
      and event.what.effect() == effect
      and event.government_id == pair.government_id
      and event.opposition_id == pair.opposition_id
      and event.helper == pair.favor?.helper
      and event.by_id == by_id
      and event.at == now
  }
}

spec fn State.has_new_notice(
  self,
  before: State,
  member_id: Str,
  partner_id: Str,
  effect: Effect?,
  vote_title: Str,
) -> Bool {
  any key: (Text, Text) {
    key.0 == member_id
      and before.notices.row(key) is none
      and @notices.row(key) is some(notice)
      and notice.what.effect() == effect
      and notice.partner_id == partner_id
      and notice.vote_title == vote_title
  }
}

// No line of history and no notice has been changed or removed.
pub spec fn State.keeps_record_of(self, before: State) -> Bool {
  (every key: (Text, Text) {
    before.history.row(key) is none or @history.row(key) == before.history.row(key)
  })
    and (every key: (Text, Text) {
      before.notices.row(key) is none or @notices.row(key) == before.notices.row(key)
    })
}

// Only pairs, offers and requests have changed, and the record has only grown.
pub spec fn State.only_differs_in_pairing(self, before: State) -> Bool {
  @keeps_record_of(before) and identical(self, State {
    ..before,
    pairs: @pairs,
    offers: @offers,
    requests: @requests,
    history: @history,
    notices: @notices,
  })
}
