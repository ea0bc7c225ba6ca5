// What the server saves. Rows are held in memory, and each change is synced to a log on disk before
// the reply is sent. rules.stet says what every change has to keep.
part rules
part rule_specs
part record_rules

import unicode
import server/members
import server/private_rows { Private }
import server/saved_state
import server/store
import ../share/sides { Side }
import ./roles { Role }

// A form shows the message that follows each `where`.
pub type UserName = Text
  where not it.is_blank() and it.char_count() <= 100, "Enter a name of up to 100 characters."

// Two names count as the same if they have the same key, which ignores capitals and extra spaces.
pub fn name_key(name: Str) -> Text { unicode.name_key(unicode.words(name).join(" ")) }

pub type Title = Text
  where not it.is_blank() and it.char_count() <= 120, "Enter a title of up to 120 characters."

pub type Note = Text where it.char_count() <= 300, "Keep this to 300 characters."

// From its cutoff on, a pair on the vote binds both members.
pub data Vote { title: Title, note: Note, at: Moment, cutoff: Moment, allows_pairing: Bool }

pub data VoteIndexes { at: store.Index<Moment> }

pub VoteIndexes is store.Indexes<Text, Vote> {
  fn add_keys(edit self, _id: Text, vote: Vote) { @at.add(vote.at) }
}

// The member is away from `from` up to, but not including, `until`.
pub data Absence { member_id: Text, from: Moment, until: Moment } where from < until

// For each member. That's one for every sitting day of over ten years, and an earlier one can
// be removed. Without a limit, one member could slow the clerks' screens to a halt.
pub const max_absences = 2000

pub data AbsenceIndexes {
  member: store.Index<Text>,
  until: store.Index<Moment>,
  member_until: store.Index<(Text, Moment)>,
}

pub AbsenceIndexes is store.Indexes<Text, Absence> {
  fn add_keys(edit self, _id: Text, absence: Absence) {
    @member.add(absence.member_id)
    @until.add(absence.until)
    @member_until.add((absence.member_id, absence.until))
  }
}

pub data Reason { text: Note }

// The vote's id, the id of the member who offers to pair on it, and the id of their opponent.
pub type OfferKey = (Text, Text, Text)

pub data Offer { made: Moment }

pub data OfferIndexes { member: store.Index<Text> }

pub OfferIndexes is store.Indexes<OfferKey, Offer> {
  fn add_keys(edit self, key: OfferKey, _offer: Offer) {
    @member.add(key.1)
    @member.add(key.2)
  }
}

// The vote's id, and the id of the member who asks the other side for a favor on it.
pub type RequestKey = (Text, Text)

// `side` is the one that the member asked from, since a request doesn't follow them to the other.
pub data Request { side: Side }

pub data RequestIndexes { asker: store.Index<Text> }

pub RequestIndexes is store.Indexes<RequestKey, Request> {
  fn add_keys(edit self, key: RequestKey, _request: Request) { @asker.add(key.1) }
}

// One day by the House's clock, up to but not including `until`.
pub data Day { from: Moment, until: Moment }

// What makes a pair a favor: the side of the member who could have attended, and the day that they
// agreed to stay away on. The rules don't know the House's time zone, so it's saved as moments.
pub data Favor { helper: Side, day: Day }

// An agreement that two members will both stay away from one vote.
pub data Pair {
  vote_id: Text,
  government_id: Text,
  opposition_id: Text,
  agreed: Moment,
  release_asked_by: Text? = none,
  favor: Favor? = none,
} where government_id != opposition_id

pub fn Pair.has(self, member_id: Str) -> Bool {
  // Both the code and its claims call this, so nothing else would notice a slip in it.
  claim result == [copy @government_id, copy @opposition_id].has(member_id)

  member_id == @government_id or member_id == @opposition_id
}

pub fn Pair.partner_of(self, member_id: Str) -> Text {
  if member_id == @government_id { @opposition_id } else { @government_id }
}

// What a member is to a favor.
pub type Part = asker | helper

// This is none for an ordinary pair, and for someone who isn't in it.
pub fn Pair.part_of(self, member_id: Str) -> Part? {
  // The claims call this too, so it's said again here in another way.
  claim result == match @favor?.helper {
    some(:government) if member_id == @government_id => some(Part.helper)
    some(:opposition) if member_id == @opposition_id => some(Part.helper)
    some(_) if @has(member_id) => some(Part.asker)
    else => none
  }

  favor = try @favor
  if not @has(member_id) { return none }
  if (member_id == @government_id) == (favor.helper is :government) { :helper } else { :asker }
}

// A `place` is a vote's id and a member's.
pub data PairIndexes {
  place: store.Index<(Text, Text)>,
  vote: store.Index<Text>,
  member: store.Index<Text>,
}

pub PairIndexes is store.Indexes<Text, Pair> {
  fn add_keys(edit self, _id: Text, pair: Pair) {
    // The rule that nobody has two partners counts these keys, so it needs both to be there.
    claim @place.has((pair.vote_id, pair.government_id))
      and @place.has((pair.vote_id, pair.opposition_id))

    @place.add_unique((pair.vote_id, pair.government_id))
    @place.add_unique((pair.vote_id, pair.opposition_id))
    @vote.add(pair.vote_id)
    @member.add(pair.government_id)
    @member.add(pair.opposition_id)
  }
}

// What can happen to an offer or a pair. The last three make a pair lapse. `request_withdrawn` is
// about a release and not a favor, but keeps its name because it's saved.
pub type Happening =
  | declined
  | paired
  | canceled
  | release_asked
  | request_withdrawn
  | release_refused
  | released
  | rescheduled
  | vote_changed
  | vote_withdrawn
  | seat_changed

// A line in a vote's history.
pub data Event {
  at: Moment,
  what: Happening,
  by_id: Text,
  government_id: Text,
  opposition_id: Text,
  helper: Side? = none,  // if the pair is a favor
}

// News for one member. It has the vote's title, since the vote may have been withdrawn.
pub data Notice {
  at: Moment,
  what: Happening,
  partner_id: Text,
  vote_title: Text,
  part: Part? = none,
}

pub type State {
  pub names: store.Table<Text, UserName> = store.Table(),  // by account id
  pub seats: store.Table<Text, Side> = store.Table(),      // by account id
  pub votes: store.Table<Text, Vote, store.InMemory, VoteIndexes> = store.Table(),
  pub absences: store.Table<Text, Absence, store.InMemory, AbsenceIndexes> = store.Table(),
  pub offers: store.Table<OfferKey, Offer, store.InMemory, OfferIndexes> = store.Table(),
  pub requests: store.Table<RequestKey, Request, store.InMemory, RequestIndexes> = store.Table(),
  pub pairs: store.Table<Text, Pair, store.InMemory, PairIndexes> = store.Table(),
  pub history: store.Table<(Text, Text), Event> = store.Table(),   // under the vote's id
  pub notices: store.Table<(Text, Text), Notice> = store.Table(),  // under the member's id

  // By the member's id and the absence's. These are kept apart from the absences, so that code
  // which matches members never has one in hand.
  pub reasons: store.Table<(Text, Text), Private<Reason>> = store.Table(),

  // The id of each account that has lost a clerk's or an admin's role, even if it has one again.
  // Anyone else who has had such a role still has it. If an invitation is withdrawn its id stays,
  // and the address gets a new one when it's invited afresh.
  pub former_clerks: store.Table<Text, ()> = store.Table(),
}

pub State is store.Tables

pub const database = saved_state.Database<State>.new()

// Users sign in with an email address that they've shown is theirs. Their session is in a cookie.
pub const store_options: saved_state.Options = saved_state.Options {
  members: members.Options {
    token_transport: :cookie,
    names: :confirmed_emails,
    top_role: Role.admin.rank(),  // so that an admin who leaves can be removed by another
  },
}
