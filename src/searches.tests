// The two searches by name: for an opponent to pair with, and for a request to take.
import test_tabs { BrowserTab, css }
import text_search
import unicode
import zone { Zone }
import server/backend { fake_user }
import server/scenarios { wait }
import ../share/sides { Side }
import ./favors
import ./house { ask, away, clerk, hour, member, offer, short_week, small_house, vote_on }
import ./main { play }
import ./offers
import ./state { Absence, Request, State, UserName, name_key }
import ./votes

// They're from Tuesday to Friday.
fn list_four_votes() {
  office = clerk()
  for i, title in ["Roads", "Ferries", "Schools", "Water"] {
    _ = office.send(Server.votes.add(vote_on(title, 2 + i)))
  }
}

fn search(tab: BrowserTab, field: Str, typed: Str) {
  tab.type(field, typed)
  wait(2s)
}

test "extra spaces hide nobody from either search" with scenarios, test_tabs {
  play(() => {
    list_four_votes()
    ann = member("Ann", :government)
    away(ann, 2, 2)
    for name in ["Zoe Young", "Sam  Lee"] {
      opponent = member(name, :opposition)
      away(opponent, 2, 3)
      ask(opponent, ["Ferries"])
    }

    _ = member("Zoe Adams", :opposition)

    // Lists this short only have their fields once they've been searched.
    tab = ann.client.open_tab("/pairs?search=z&asker=z")
    cases: List<(Text, List<Text>)> = [
      ("Zoe Young ", ["Zoe Young"]),
      (" zoe", ["Zoe Young"]),
      ("Zoe  Young", ["Zoe Young"]),
      ("Sam Lee", ["Sam Lee"]),
      ("   ", ["Sam Lee", "Zoe Young"]),
    ]

    for (typed, found) in cases {
      search(tab, "Find an opponent", typed)
      expect tab.texts(css(".suggested h3")) == found
      search(tab, "Find a request", typed)
      expect tab.texts(css(".request h3")) == found
    }
  })
}

test "a search of spaces alone isn't taken for a name" with scenarios, test_tabs {
  play(() => {
    list_four_votes()
    ann = member("Ann", :government)
    away(ann, 2, 2)
    expect ann.client.open_tab("/pairs?search=%20").has_text(css("main"), "nobody else to ask yet")
  })
}

test "a short name comes first in both searches, ahead of twelve that contain it"
    with scenarios, test_tabs {
  play(() => {
    list_four_votes()
    al = member("Al", :government)
    (bo, ben) = (member("Bo", :opposition), member("Ben", :opposition))
    away(bo, 2, 4)
    away(al, 4, 4)
    ask(al, ["Schools"])
    sallys = "A B C D E F G H I J K L".words().list().map(initial => "Sally {initial}")
    for name in sallys {
      sally = member(name, :government)
      away(sally, 2, 4)
      ask(sally, ["Roads"])
    }

    (bos, bens) = (bo.client.open_tab("/pairs"), ben.client.open_tab("/pairs"))
    bos.click("Show 9 more")
    expect bos.texts(css(".suggested h3")) == sallys and bens.texts(css(".request h3")) == sallys
    al_first: List<Text> = ["Al"] + sallys[..11]
    for typed in ["Al", "al "] {
      search(bos, "Find an opponent", typed)
      expect bos.texts(css(".suggested h3")) == al_first
      expect bos.is_visible("These are the best 12 of 13. Find any other by name.")
      search(bens, "Find a request", typed)
      expect bens.texts(css(".request h3")) == al_first
      expect bens.is_visible("These are the first 12 of 13. Find any other by name.")
    }

    bos.click("Offer to pair with Al")
    expect bos.texts(css(".sent h3")) == ["Al"]
  })
}

test "a search narrows the suggestions, and not the offers" with scenarios, test_tabs {
  play(() => {
    (_, ann, bo) = short_week()
    (ben, zoe) = (member("Ben", :opposition), member("Zoe", :opposition))
    for opponent in [ben, zoe] { away(opponent, 2, 3) }
    offer(bo, ann, ["Roads"])
    offer(ann, ben, ["Roads"])
    expect ann.client.open_tab("/pairs").texts(css(".suggested h3")) == ["Zoe", "Ben", "Bo"]

    tab = ann.client.open_tab("/pairs?search=zoe")
    expect tab.texts(css(".suggested h3")) == ["Zoe"]
    expect tab.texts(css(".received h3")) == ["Bo"] and tab.texts(css(".sent h3")) == ["Ben"]
  })
}

// ## Drawn names

// What names and searches are made of. `plain` is what a search has to take each for.
table Piece   | typed: Str | plain: Str {
  al          | "Al"       | "al"
  sal         | "SAL"      | "sal"
  e_acute     | "é"        | "e"
  accent      | "\u{301}"  | ""
  space       | " "        | " "
  two_spaces  | "  "       | " "
  fixed_space | "\u{a0}"   | " "
  tab         | "\t"       | " "
}

type Spelling = List<Piece> where it.size <= 5

fn spelled(pieces: [Piece]) -> Text { pieces.map(it => it.typed).join("") }
fn plain(pieces: [Piece]) -> Text { pieces.map(it => it.plain).join("").words().list().join(" ") }

// Ann could pair with everyone who has one of these names, or take their request, and both lists
// rank them in this order. Each has two namesakes whom she mustn't be shown: an opponent who isn't
// away, and a colleague who is.
fn house_of(names: [Text]) -> State {
  var db = State { votes: small_house().votes }
  db.seats.put("ann", :government)
  db.absences.put("ann", Absence { member_id: "ann", from: hour(0), until: hour(16) })
  for rank, name in names {
    seats: List<(Text, Side)> = [
      ("{rank}", :opposition),
      ("present {rank}", :opposition),
      ("colleague {rank}", :government),
    ]
    for (id, side) in seats {
      db.seats.put(id, side)
      db.names.put(id, UserName(name))
      if id.starts_with("present") { continue }
      db.absences.put(id, Absence { member_id: id, from: hour(1 + rank), until: hour(31) })
      db.requests.put(("{16 + rank}", id), Request { side })
    }
  }

  db
}

// The ranks of those whom a search lists, and how many it found. Both searches have to agree.
fn found_by(db: State, typed: Str) -> (List<Int>, Int) {
  (ann, utc) = (fake_user("ann"), Zone.new_utc())
  proposals = offers.list(ann, db, hour(0), utc, typed)
  requests = favors.list(ann, db, hour(0), utc, typed)
  ids = proposals.suggested.map(it => copy it.opponent_id)
  expect requests.listed.map(it => copy it.opponent_id) == ids
  expect requests.count == proposals.suggested_count
  (ids.map(id => id.to_int() else panic("she was shown {id}")), requests.count)
}

test "a search finds exactly those whose names have it, however either is spaced" (
  drawn: [Spelling; 6],
  wanted: Spelling,
) {
  names = drawn.filter(it => not spelled(it).is_blank())
  (ranks, count) = found_by(house_of(names.map(it => spelled(it))), spelled(wanted))
  expect count == ranks.size
  for rank, name in names {
    expect ranks.has(rank) == plain(name).contains(plain(wanted))
    if text_search.contains(spelled(name), spelled(wanted)) { expect ranks.has(rank) }
  }
}

type Rank = Int where 0 <= it < 15

// Every name has one stem, so that a search for it finds more than are listed.
test "anyone's whole name puts them first, and the rest keep their order" (
  stem: Spelling,
  additions: [(Piece?, Piece?); 15],
  chosen: Rank,
) {
  if spelled(stem).is_blank() { return }
  names = additions.map(((before, after)) => {
    [before].filter_map(it => it) + stem + [after].filter_map(it => it)
  })

  typed = " {unicode.upper(spelled(names[chosen]))}  "
  ranks = List.filled_by(names.size, rank => Int(rank))
  same = ranks.filter(rank => name_key(spelled(names[rank])) == name_key(typed))
  rest =
    ranks.filter(rank => not same.has(rank) and plain(names[rank]).contains(plain(names[chosen])))
  expected = same + rest
  (listed, count) = found_by(house_of(names.map(it => spelled(it))), typed)
  expect same.has(chosen) and count == expected.size
  expect listed == expected[..min(count, 12)]
}

// text_search doesn't know that these are the same: a rare capital, and Korean typed in parts.
test "a whole name is found in any spelling that counts as the same name" {
  (name, typed) = each(("Ɫa", "ɫa"), ("한", "\u{1112}\u{1161}\u{11ab}"))
  expect found_by(house_of(["Bo", name]), typed).0 == [1]
}

test "a name that differs by an accent is found, but doesn't come first" {
  expect found_by(house_of(["Renée", "René", "Rene"]), "rene").0 == [2, 0, 1]
}
