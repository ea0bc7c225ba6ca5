// These tests break each rule on purpose. The mutations never do, so nothing else would notice if a
// rule were weakened or removed.
import ./house { hour }

// Ann and Amy sit with the Government, and Bo and Ben with the Opposition. All four are away
// for three days, and the time is hour 0.
fn starting_house() -> State {
  var db = State {}
  for id in ["ann", "amy"] { db.seats.put(id, :government) }
  for id in ["bo", "ben"] { db.seats.put(id, :opposition) }
  db.votes.put("held", vote_at(0))
  db.votes.put("soon", vote_at(24))
  db.votes.put("later", vote_at(48))
  for id in ["ann", "amy", "bo", "ben"] { db.absences.put(id, absence(id, 0, 72)) }
  db.reasons.put(("ann", "ann"), Private("ann", Reason { text: "Dentist" }))
  db
}

fn absence(member_id: Str, from: Int, until: Int) -> Absence {
  Absence { member_id, from: hour(from), until: hour(until) }
}

// Its cutoff is 24 hours before it.
fn vote_at(number: Int) -> Vote {
  Vote {
    title: "Roads",
    note: "",
    at: hour(number),
    cutoff: hour(number - 24),
    allows_pairing: true,
  }
}

// Returns the name of the rule that `user_id` would break by this edit, or "" if it's allowed.
// "clerk" has a clerk's role, and so has Amy, who shouldn't.
fn broken_by(user_id: Str, before: State = starting_house(), make_edit: fn(edit State)) -> Text {
  broken_unreported(user_id, before, db => {
    make_edit(edit db)
    for (id, changed) in before.pairs.all().to_list() + db.pairs.all().to_list() {
      if before.pairs.get(id) == db.pairs.get(id) { continue }
      add_line(edit db, changed.vote_id)
      tell(edit db, changed.government_id)
      tell(edit db, changed.opposition_id)
    }
  })
}

// The same, but it's left to the edit to report what it does to a pair.
fn broken_unreported(user_id: Str, before: State, make_edit: fn(edit State)) -> Text {
  role = if user_id is "clerk" | "amy" { Role.clerk } else { Role.member }
  var after = copy before, tx = saved_state.fake_tx(user_id, hour(0), role.rank())
  make_edit(edit after)
  saved_state.run_rules(before, after, edit tx)
  tx.broken_rule.map(error => "{error.text()}") else ""
}

fn add_line(edit db: State, vote_id: Str) {
  event = Event {
    at: hour(0),
    what: :paired,
    by_id: "bo",
    government_id: "ann",
    opposition_id: "bo",
  }

  db.history.put((vote_id, "1"), event)
}

fn tell(edit db: State, member_id: Str) {
  notice = Notice { at: hour(0), what: :paired, partner_id: "bo", vote_title: "Roads" }
  db.notices.put((member_id, "1"), notice)
}

test "only a clerk names someone else" {
  expect broken_by(each("ann", "clerk"), db => db.names.put("ann", "Ann")) == ""
  expect broken_by("bo", db => db.names.put("ann", "Ann")) == "only a clerk names someone else"
}

test "only a clerk gives out seats, and a member is never a clerk" {
  rule = "only a clerk gives out seats"
  expect broken_by("clerk", db => db.seats.put("ann", :opposition)) == ""
  expect broken_by(each("ann", "amy"), db => db.seats.put("ann", :opposition)) == rule
  expect broken_by("stranger", db => db.seats.put("stranger", :opposition)) == rule
  expect broken_by("ann", db => db.seats.remove("bo")) == rule
}

// Returns the name of the rule that an admin would break by giving this role to someone who has
// this seat, or who is given it in the same change.
fn broken_by_account(role: Role, side: Side?, is_seat_new: Bool) -> Text {
  var tx = saved_state.fake_tx("admin", hour(0), Role.admin.rank())
  id = members.add_account(edit tx, "cy@example.com", members.no_password(), database).id
  members.set_role(edit tx, id, role.rank(), members.allowed_by_app(), database)
  var after = starting_house()
  if side is some(taken) { after.seats.put(id, taken) }
  saved_state.run_rules(if is_seat_new { starting_house() } else { copy after }, after, edit tx)
  tx.broken_rule.map(error => "{error.text()}") else ""
}

test "nobody is both a clerk and a member" {
  staff_role: Role = each(:clerk, :admin)
  expect broken_by_account(:member, :government, each(true, false)) == ""
  expect broken_by_account(staff_role, none, false) == ""
  expect broken_by_account(staff_role, :government, true) == "no clerk is given a seat"
  expect broken_by_account(staff_role, :government, false) == "no member is made a clerk"
}

test "no former clerk is given a seat" {
  var before = starting_house()
  before.former_clerks.put("cy", ())
  side = each(Side.all)
  expect broken_by("clerk", before, db => db.seats.put("di", side)) == ""
  expect broken_by("clerk", before, db => db.seats.put("cy", side))
    == "no former clerk is given a seat"
}

test "only a clerk records a former clerk, for good" {
  rule = "only a clerk records a former clerk, for good"
  expect broken_by("clerk", db => db.former_clerks.put("cy", ())) == ""
  expect broken_by(each("ann", "amy"), db => db.former_clerks.put("cy", ())) == rule

  var before = starting_house()
  before.former_clerks.put("cy", ())
  expect broken_by(each("cy", "clerk"), before, db => db.former_clerks.remove("cy")) == rule
}

const distinct_names = "no change gives two seated members the same name"

test "no change gives two seated members the same name" {
  var before = starting_house()
  for (id, name) in [("bo", "Sam Lee"), ("cy", "sam  LEE"), ("di", "Di")] {
    before.names.put(id, name)
  }

  expect broken_by("clerk", before, db => db.names.put(each("bo", "di"), "SAM LEE")) == ""
  expect broken_by("clerk", before, db => db.seats.put("di", :government)) == ""
  expect broken_by("clerk", before, db => db.names.put(each("ann", "ben"), "SAM LEE"))
    == distinct_names
  expect broken_by("clerk", before, db => db.seats.put("cy", each(Side.all))) == distinct_names
}

test "two members who already share a name may change sides, but a third can't join them" {
  var before = starting_house()
  for id in ["bo", "ben", "cy"] { before.names.put(id, "Sam Lee") }
  expect broken_by("clerk", before, db => db.seats.put("bo", :government)) == ""
  expect broken_by("clerk", before, db => db.seats.put("cy", :government)) == distinct_names
}

test "names are the same if they only differ in capitals and in extra spaces" {
  same =
    each("sam lee", "SAM LEE", " Sam Lee", "Sam Lee  ", "Sam   Lee", "Sam\u{a0}Lee", "Sam \tLee")
  expect name_key(same) == name_key("Sam Lee")
  expect name_key("ÉMILE Zoë") == name_key("e\u{301}mile ZOË")
}

test "any other difference tells two names apart" {
  other =
    each("SamLee", "Sa mLee", "Sam-Lee", "Lee Sam", "Sam Lée", "Sam Lee.", "Sam Lee (Eastbury)")
  expect name_key(other) != name_key("Sam Lee")
}

test "only a clerk changes a vote, until it's held" {
  rule = "only a clerk changes a vote, until it's held"
  expect broken_by("clerk", db => db.votes.put(each("new", "soon"), vote_at(30))) == ""
  expect broken_by(each("ann", "amy"), db => db.votes.put(each("new", "soon"), vote_at(30))) == rule
  expect broken_by("clerk", db => db.votes.put("held", vote_at(30))) == rule
  expect broken_by("clerk", db => db.votes.remove("held")) == rule
  expect broken_by("clerk", db => db.votes.put("soon", vote_at(0))) == rule
}

test "only a member changes their absences" {
  (rule, other) = ("only a member changes their absences", each("bo", "clerk"))
  expect broken_by("ann", db => db.absences.put(each("ann", "new"), absence("ann", 80, 90))) == ""
  expect broken_by(other, db => db.absences.put("new", absence("ann", 80, 90))) == rule
  expect broken_by(other, db => db.absences.put("ann", absence(other, 80, 90))) == rule
  expect broken_by(other, db => db.absences.remove("ann")) == rule

  expect broken_by("ann", db => db.reasons.remove(("ann", "ann"))) == ""
  expect broken_by(other, db => db.reasons.remove(("ann", "ann"))) == rule
  given_away = Private(other, Reason { text: "Dentist" })
  expect broken_by("ann", db => db.reasons.put(("ann", "ann"), given_away)) == rule
}

test "a member's absences don't overlap" {
  expect broken_by("ann", db => db.absences.put("new", absence("ann", 72, 80))) == ""
  expect broken_by("ann", db => db.absences.put("ann", absence("ann", 1, 80))) == ""
  (from, until) = each((-9, 1), (-9, 80), (0, 72), (5, 6), (71, 80))
  expect broken_by("ann", db => db.absences.put("new", absence("ann", from, until)))
    == "a member's absences don't overlap"
}

test "an absence can end sooner, but no edit can make it overlap another" {
  var busy = starting_house()
  busy.absences.put("second", absence("ann", 80, 90))
  busy.absences.put("third", absence("ann", 90, 100))
  expect broken_by("ann", busy, db => db.absences.put("second", absence("ann", 80, 85))) == ""
  expect broken_by("ann", busy, db => db.absences.put("second", absence("ann", 73, 75))) == ""
  (from, until) = each((80, 91), (71, 90), (71, 85), (71, 75))
  expect broken_by("ann", busy, db => db.absences.put("second", absence("ann", from, until)))
    == "a member's absences don't overlap"
}

test "no member has too many absences" {
  var full = starting_house()
  for number in 1..max_absences {
    full.absences.put("{number}", absence("ann", 100 + number, 101 + number))
  }

  expect broken_by("ann", full, db => db.absences.put("ann", absence("ann", 80, 90))) == ""
  expect broken_by("bo", full, db => db.absences.put("new", absence("bo", 80, 90))) == ""
  expect broken_by("ann", full, db => db.absences.put("new", absence("ann", 80, 90)))
    == "no member has too many absences"
}

test "a reason is removed with its absence" {
  expect broken_by("ann", db => db.absences.remove("ann")) == "a reason is removed with its absence"
}

test "nobody rewrites history, or dismisses another's news" {
  rule = "nobody rewrites history, or dismisses another's news"
  var before = starting_house()
  add_line(edit before, "soon")
  tell(edit before, "ann")
  expect broken_by(each("bo", "clerk"), before, db => db.history.remove(("soon", "1"))) == rule
  expect broken_by("bo", before, db => db.notices.remove(("ann", "1"))) == rule
  expect broken_by("ann", before, db => db.notices.remove(("ann", "1"))) == ""
}

// ## Pairs

fn pair(vote_id: Str, government_id: Str, opposition_id: Str) -> Pair {
  Pair { vote_id, government_id, opposition_id, agreed: hour(0) }
}

fn with_offer(vote_id: Str, from_id: Str, to_id: Str, take db: State = starting_house()) -> State {
  db.offers.put((vote_id, from_id, to_id), Offer { made: hour(0) })
  db
}

test "nobody is paired without agreeing" {
  (rule, offered) = ("nobody is paired without agreeing", with_offer("later", "ann", "bo"))
  expect broken_by("bo", offered, db => db.pairs.put("1", pair("later", "ann", "bo"))) == ""
  expect broken_by(
    each("ann", "ben", "clerk"),
    offered,
    db => db.pairs.put("1", pair("later", "ann", "bo")),
  ) == rule
  expect broken_by("bo", offered, db => db.pairs.put("1", pair("soon", "ann", "bo"))) == rule
  expect broken_by("bo", db => db.offers.put(("later", "ann", "bo"), Offer { made: hour(0) }))
    == rule
}

test "a new pair is of two opponents who'll miss a vote that allows it" {
  var before = starting_house()
  match each(0..8) {
    0 => before.seats.put("bo", :government)
    1 => before.seats.put("ann", :opposition)
    2 => before.seats.remove("ann")
    3 => before.absences.put("ann", absence("ann", 0, 48))
    4 => before.absences.put("bo", absence("bo", 49, 72))
    5 => before.votes.put("later", Vote { ..vote_at(48), allows_pairing: false })
    6 => before.votes.put("later", vote_at(0))
    else => before.votes.remove("later")
  }

  offered = with_offer("later", "ann", "bo", before)
  expect broken_by("bo", offered, db => db.pairs.put("1", pair("later", "ann", "bo")))
    == "a new pair is of two opponents who'll miss a vote that allows it"
}

test "nobody has two partners for a vote" {
  (government_id, opposition_id) = each(("ann", "ben"), ("amy", "bo"))
  var before = with_offer("later", government_id, opposition_id)
  before.pairs.put("1", pair("later", "ann", "bo"))
  second = pair("later", government_id, opposition_id)
  expect broken_by(opposition_id, before, db => db.pairs.put("2", second))
    == "nobody has two partners for a vote"
}

// Ann and Bo are paired on each vote. "held" is being held, and "soon" has just reached its cutoff.
fn paired_house(release_asked_by: Text? = none) -> State {
  var db = starting_house()
  for id in ["held", "soon", "later"] {
    db.pairs.put(id, Pair { ..pair(id, "ann", "bo"), release_asked_by })
  }

  db
}

const binding = "nobody ends a pair alone after the cutoff"

test "nobody ends a pair alone after the cutoff" {
  expect broken_by(each("ann", "bo"), paired_house(), db => db.pairs.remove("later")) == ""
  expect broken_by(each("ben", "amy"), paired_house(), db => db.pairs.remove("later")) == binding
  expect broken_by(each("ann", "bo"), paired_house(), db => db.pairs.remove("soon")) == binding

  asked = paired_house(release_asked_by: "ann")
  expect broken_by("bo", asked, db => db.pairs.remove("soon")) == ""
  expect broken_by("ann", asked, db => db.pairs.remove("soon")) == binding
  expect broken_by("bo", asked, db => db.pairs.remove("held")) == binding
}

test "nobody asks for a release in their partner's name" {
  anns_request = Pair { ..pair("soon", "ann", "bo"), release_asked_by: "ann" }
  expect broken_by("ann", paired_house(), db => db.pairs.put("soon", anns_request)) == ""
  expect broken_by("bo", paired_house(), db => db.pairs.put("soon", anns_request)) == binding
  expect broken_by("bo", with_offer("soon", "ann", "bo"), db => db.pairs.put("soon", anns_request))
    == binding
}

test "a pair stays fair until its vote" {
  (rule, paired) = ("a pair stays fair until its vote", paired_house())
  expect broken_by("ann", paired, db => db.absences.put("ann", absence("ann", 24, 49))) == ""
  expect broken_by("ann", paired, db => db.absences.put("ann", absence("ann", 24, 48))) == rule
  expect broken_by("bo", paired, db => db.absences.remove("bo")) == rule
  expect broken_by("clerk", paired, db => db.seats.put("bo", :government)) == rule
  expect broken_by("clerk", paired, db => db.votes.put("soon", vote_at(71))) == ""
  expect broken_by("clerk", paired, db => db.votes.put("soon", vote_at(72))) == rule
  expect broken_by("clerk", paired, db => db.votes.remove("soon")) == rule
}

test "a clerk only ends a pair that their change has made unfair" {
  expect broken_by("clerk", paired_house(), db => {
    db.votes.put("soon", vote_at(72))
    db.pairs.remove("soon")
  }) == ""

  expect broken_by("clerk", paired_house(), db => db.pairs.remove(each("held", "soon", "later")))
    == "a clerk only ends a pair that's no longer fair"
}

test "a change to a pair is recorded, and its members are told" {
  rule = "a change to a pair is recorded, and its members are told"
  (vote_id, told_id) = (each("later", "soon"), each("ann", "bo"))
  (before, saved) = each<(State, Pair?)>(
    (with_offer("later", "ann", "bo"), some(pair("later", "ann", "bo"))),
    (paired_house(), some(Pair { ..pair("later", "ann", "bo"), release_asked_by: "bo" })),
    (paired_house(), none),
  )

  broken = broken_unreported("bo", before, db => {
    if saved is some(row) { db.pairs.put("later", row) } else { db.pairs.remove("later") }
    add_line(edit db, vote_id)
    tell(edit db, told_id)
  })

  expect broken == if vote_id == "later" and told_id == "ann" { "" } else { rule }
}

test "when a clerk ends a pair, both of its members are told" {
  told_id = each("ann", "bo")
  expect broken_unreported("clerk", paired_house(), db => {
    db.votes.remove("later")
    db.pairs.remove("later")
    add_line(edit db, "later")
    tell(edit db, told_id)
  }) == "a change to a pair is recorded, and its members are told"
}

// ## Favors

// Ann has asked for a favor on "later".
fn asking_house() -> State {
  var db = starting_house()
  db.requests.put(("later", "ann"), Request { side: :government })
  db
}

test "nobody asks for a favor in another's name" {
  request = Request { side: :government }
  expect broken_by("ann", db => db.requests.put(("later", "ann"), request)) == ""
  expect broken_by(each("bo", "clerk"), db => db.requests.put(("later", "ann"), request))
    == "nobody asks for a favor in another's name"
}

test "a request ends when its asker no longer needs a partner" {
  (rule, asking) = ("a request ends when its asker no longer needs a partner", asking_house())
  expect broken_by("cy", db => db.requests.put(("later", "cy"), Request { side: :government }))
    == rule
  expect broken_by("ann", asking, db => db.absences.put("ann", absence("ann", 0, 49))) == ""
  expect broken_by("ann", asking, db => db.absences.put("ann", absence("ann", 0, 48))) == rule
  expect broken_by("clerk", asking, db => db.seats.put("ann", :opposition)) == rule
  expect broken_by("clerk", asking, db => db.seats.remove("ann")) == rule
  expect broken_by("clerk", asking, db => db.votes.put("later", vote_at(71))) == ""
  expect broken_by("clerk", asking, db => db.votes.put("later", vote_at(72))) == rule
  expect broken_by("clerk", asking, db => db.votes.remove("later")) == rule
  no_pairing = Vote { ..vote_at(48), allows_pairing: false }
  expect broken_by("clerk", asking, db => db.votes.put("later", no_pairing)) == rule
  offered = with_offer("later", "ann", "bo", asking)
  expect broken_by("bo", offered, db => db.pairs.put("1", pair("later", "ann", "bo"))) == rule
}

// Bo stays away for Ann on "later", and has agreed to hours 40 to 64.
fn favor(helper: Side = :opposition, from: Int = 40) -> Pair {
  Pair {
    ..pair("later", "ann", "bo"),
    favor: Favor { helper, day: Day { from: hour(from), until: hour(from + 24) } },
  }
}

// Returns the rule that's broken if the favor is saved in place of Ann's request.
fn broken_by_taking(user_id: Str, before: State, saved: Pair) -> Text {
  broken_by(user_id, before, db => {
    db.pairs.put("1", saved)
    db.requests.remove(("later", "ann"))
  })
}

fn with_bo_present(take db: State) -> State {
  db.absences.remove("bo")
  db
}

test "nobody does a favor unless they took a request" {
  (rule, asking) =
    ("nobody does a favor unless they took a request", with_bo_present(asking_house()))
  expect broken_by_taking("bo", asking, favor()) == ""
  expect broken_by_taking(each("ann", "ben", "clerk"), asking, favor()) == rule
  expect broken_by_taking("bo", asking, favor(helper: :government)) == rule
  expect broken_by_taking("bo", asking, Pair { ..favor(), vote_id: "soon" }) == rule
  expect broken_by_taking(
    "bo",
    with_offer("later", "ann", "bo", with_bo_present(starting_house())),
    favor(),
  ) == rule
  expect broken_by_taking("bo", asking, pair("later", "ann", "bo"))
    == "nobody is paired without agreeing"
}

test "only someone who could attend takes a request, and for the vote's own day" {
  expect broken_by_taking("bo", asking_house(), favor())
    == "only someone who could attend takes a request"
  expect broken_by_taking("bo", with_bo_present(asking_house()), favor(from: each(24, 49)))
    == "a new pair is of two opponents who'll miss a vote that allows it"
}

test "a favor keeps its day and its asker's absence, but doesn't need its helper's" {
  rule = "a pair stays fair until its vote"
  var before = starting_house()
  before.pairs.put("1", favor())
  expect broken_by("bo", before, db => db.absences.remove("bo")) == ""
  expect broken_by("ann", before, db => db.absences.put("ann", absence("ann", 0, 48))) == rule
  expect broken_by("clerk", before, db => db.votes.put("later", vote_at(each(40, 63)))) == ""
  expect broken_by("clerk", before, db => db.votes.put("later", vote_at(each(39, 64)))) == rule
  expect broken_by(each("ann", "bo", "clerk"), before, db => db.pairs.put("1", favor(from: 41)))
    != ""
}
