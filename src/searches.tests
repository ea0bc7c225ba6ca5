// The two searches by name: for an opponent to pair with, and for a request to take.
import test_tabs { BrowserTab, css }
import server/scenarios { TestClient, wait }
import ../share/sides { Side }
import ./house { Person, ask, away, clerk, member, rename, vote_on }
import ./main { play }
import ./votes

// `member` makes an address from the name, so that can't have spaces.
fn named(office: TestClient, name: Str, side: Side) -> Person {
  person = member(name.replace(" ", ""), side)
  rename(office, person.id, name)
  person
}

// Returns a clerk, who has listed votes from Tuesday to Friday.
fn four_votes() -> TestClient {
  office = clerk()
  for i, title in ["Roads", "Ferries", "Schools", "Water"] {
    _ = office.send(Server.votes.add(vote_on(title, 2 + i)))
  }

  office
}

fn search(tab: BrowserTab, field: Str, typed: Str) {
  tab.type(field, typed)
  wait(2s)
}

test "extra spaces hide nobody from either search" with scenarios, test_tabs {
  play(() => {
    (office, ann) = (four_votes(), member("Ann", :government))
    away(ann, 2, 2)
    for name in ["Zoe Young", "Sam  Lee"] {
      opponent = named(office, name, :opposition)
      away(opponent, 2, 3)
      ask(opponent, ["Ferries"])
    }

    _ = named(office, "Zoe Adams", :opposition)

    // Lists this short only have their fields once they've been searched.
    tab = ann.client.open_tab("/pairs?search=z&asker=z")
    cases: List<(Text, List<Text>)> = [
      ("Zoe Young ", ["Zoe Young"]),
      (" zoe", ["Zoe Young"]),
      ("Zoe  Young", ["Zoe Young"]),
      ("Sam Lee", ["Sam Lee"]),
      ("   ", ["Sam Lee", "Zoe Young"]),
    ]

    for (typed, found) in cases {
      search(tab, "Find an opponent", typed)
      expect tab.texts(css(".suggested h3")) == found
      search(tab, "Find a request", typed)
      expect tab.texts(css(".request h3")) == found
    }
  })
}
