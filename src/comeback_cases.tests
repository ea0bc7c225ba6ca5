// Whole stories about coming back early, as the owner told them.
import calls { Seen }
import test_tabs { BrowserTab, css }
import server/scenarios { kill, start, wait }
import ./absences { Comeback }
import ./house {
  FavorWeek, Person, ask, asked, away, column, counts, favor_week, favors_of, listed_vote, march,
  news_for, o_clock, offer, pair_up, partners, requests_for, take_up, vote_on,
}
import ./main { play }
import ./offers
import ./unmatched

with scenarios, test_tabs

// It's Friday the 5th. Roads, Ferries and Schools are from Tuesday to Thursday, and Ann is away
// from Monday to Wednesday.
fn comeback_week() -> FavorWeek {
  week = favor_week(third_vote: vote_on("Schools", 11), ann_leaves_on: 8)
  expect counts(week.office) == ["Roads 2–2", "Ferries 2–2", "Schools 3–2"]
  week
}

fn wait_until(day: Int, hour: Int) { wait(march(day).at(o_clock(hour)) - Clock.now(), jumps: 4) }

// Returns the member's screen, with the confirmation open.
fn press(person: Person) -> BrowserTab {
  tab = person.client.open_tab("/absences")
  tab.click("I'm back")
  tab
}

fn listed(tab: BrowserTab) -> List<Text> {
  lines = tab.texts(css(".comeback li strong"))
  expect tab.is_visible("No pair will be canceled.") == lines.is_empty()
  lines
}

fn confirm(tab: BrowserTab) {
  tab.click("Yes, I'm back")
  tab.close()
}

fn vote_screen(week: FavorWeek, title: Str) -> BrowserTab {
  week.office.open_tab("/votes/{listed_vote(week.office, title).id}")
}

fn expect_ann_is_back(week: FavorWeek) {
  expect counts(week.office) == ["Roads 3–2", "Ferries 3–2", "Schools 3–2"]
  tab = week.ann.client.open_tab("/absences")
  expect tab.texts(css("main h2")) == ["Earlier", "Mon, Mar 8, until 10:00"]
  expect tab.is_visible("Surgery") and not tab.is_visible("I'm back")
  expect week.office.send(Server.unmatched.absences()).is_empty()
}

test "only Ann can end her absence, once it has begun, and it stays ended after a restart" {
  play(() => {
    week = comeback_week()
    FavorWeek { office, ann, amy, .. } = week
    tab = ann.client.open_tab("/absences")
    expect tab.is_visible("Surgery") and not tab.is_visible("I'm back")
    tab.close()
    id = copy ann.client.send(Server.absences.mine())[0].absence.id
    ending = Server.absences.come_back(Seen.of(Comeback { absence_id: id, pairs: [] }))
    expect ann.client.send(ending) fails e and e.message == "That absence hasn't begun yet."

    wait_until(8, 10)
    expect amy.client.send(ending) fails e and e.kind is :not_found
    expect amy.client.send(Server.absences.plan_comeback(id)) fails e and e.kind is :not_found
    expect office.send(ending) fails e and e.kind is :forbidden
    expect office.send(Server.absences.plan_comeback(id)) fails e and e.kind is :forbidden
    expect office.send(Server.unmatched.absences()).size == 1

    confirm(press(ann))
    expect_ann_is_back(week)
    kill()
    start([])
    expect_ann_is_back(week)
  })
}

test "a pair and a favor are listed, kept if Ann backs out, and canceled if she confirms" {
  play(() => {
    week = comeback_week()
    FavorWeek { office, ann, bo, ben, .. } = week
    away(bo, 9, 9)
    pair_up(bo, ann, ["Roads"])
    ask(ann, ["Ferries"])
    take_up(ben, ann, ["Ferries"])
    wait_until(8, 10)
    tab = press(ann)
    expect listed(tab) == ["Roads with Bo", "Ferries with Ben"]
    tab.click("Not yet")
    expect counts(office) == ["Roads 2–1", "Ferries 2–1", "Schools 3–2"]
    expect tab.texts(css("main h2")) == ["Mon, Mar 8 – Wed, Mar 10"]

    tab.click("I'm back")
    confirm(tab)
    expect counts(office) == ["Roads 3–1", "Ferries 3–2", "Schools 3–2"]
    expect news_for(bo)[0] == "Ann canceled your pair on “Roads”."
    expect news_for(ben) == ["Ann canceled your favor to them on “Ferries”."]
    (roads, ferries) = (vote_screen(week, "Roads"), vote_screen(week, "Ferries"))
    expect roads.texts(css(".unmatched-members li div")) == ["Bo"]
    expect roads.texts(css(".history span"))[0] == "Ann canceled the pair with Bo."
    expect ferries.texts(css(".history span"))[0] == "Ann canceled the pair with Ben."
    for open in [roads, ferries] { open.close() }

    wait_until(10, 15)
    expect favors_of(ann).is_empty() and favors_of(ben).is_empty()
    expect office.open_tab("/register").texts(css(".stats dd")) == ["0", "0"]
  })
}

test "a request and an offer end for good" {
  play(() => {
    FavorWeek { ann, bo, ben, .. } = comeback_week()
    ask(ann, ["Roads"])
    away(bo, 10, 10)
    offer(bo, ann, ["Ferries"])
    wait_until(8, 10)
    expect requests_for(ben) == ["Ann: Roads"]
    tab = press(ann)
    expect listed(tab).is_empty()
    confirm(tab)
    for is_away_again in [false, true] {
      if is_away_again { away(ann, 9, 10) }
      expect asked(ann).is_empty() and requests_for(bo).is_empty() and requests_for(ben).is_empty()
      expect ann.client.send(Server.offers.list()).received.is_empty()
      expect bo.client.send(Server.offers.list()).sent.is_empty()
    }
  })
}

test "another absence stays as it is, and so does its pair" {
  play(() => {
    FavorWeek { office, ann, bo, .. } = comeback_week()
    away(ann, 11, 11, "Check-up")
    away(bo, 10, 11)
    pair_up(bo, ann, ["Ferries", "Schools"])
    wait_until(8, 10)
    second = copy ann.client.send(Server.absences.mine())[1]
    tab = press(ann)
    expect listed(tab) == ["Ferries with Bo"]
    confirm(tab)
    expect counts(office) == ["Roads 3–2", "Ferries 3–1", "Schools 2–1"]
    expect partners(ann) == ["Schools: Bo"]
    expect ann.client.send(Server.absences.mine())[1] == second
  })
}

test "a helper who comes back still does their favor" {
  play(() => {
    FavorWeek { office, ann, ben, .. } = comeback_week()
    ask(ann, ["Ferries"])
    take_up(ben, ann, ["Ferries"])
    away(ben, 8, 10)
    expect counts(office) == ["Roads 2–1", "Ferries 2–1", "Schools 3–2"]
    wait_until(8, 10)
    anns_news = news_for(ann)
    tab = press(ben)
    expect listed(tab).is_empty()
    confirm(tab)
    expect counts(office) == ["Roads 2–2", "Ferries 2–1", "Schools 3–2"]
    expect partners(ann) == ["Ferries: Ben"] and news_for(ann) == anns_news
  })
}

test "a request that's taken while the confirmation is open stops it" {
  play(() => {
    FavorWeek { office, ann, ben, .. } = comeback_week()
    ask(ann, ["Ferries"])
    wait_until(8, 10)
    tab = press(ann)
    take_up(ben, ann, ["Ferries"])
    if each(true, false) { wait(15s) }  // The page may or may not have caught up.
    expect listed(tab).is_empty()
    tab.click("Yes, I'm back")
    expect tab.screen().contains("Your pairs have changed since you looked, so nothing was saved.")
    expect tab.texts(css("main h2")) == ["Mon, Mar 8 – Wed, Mar 10"]
    expect counts(office)[1] == "Ferries 2–1"

    tab.click("I'm back")
    expect listed(tab) == ["Ferries with Ben"]
    confirm(tab)
    expect counts(office)[1] == "Ferries 3–2"
  })
}

test "a favor on a vote that has been held stays on the register, and counts" {
  play(() => {
    FavorWeek { office, ann, ben, .. } = comeback_week()
    ask(ann, ["Roads"])
    take_up(ben, ann, ["Roads"])
    wait_until(9, 16)
    tab = press(ann)
    expect listed(tab).is_empty()
    confirm(tab)
    expect counts(office) == ["Ferries 3–2", "Schools 3–2"]
    expect column(office.open_tab("/register"), 1) == ["Roads"]
    expect favors_of(ben) == ["Ann: 1 done, 0 received"]
  })
}

test "a favor counts even if its helper later enters an absence for the vote" {
  play(() => {
    FavorWeek { ann, ben, .. } = comeback_week()
    ask(ann, ["Roads"])
    take_up(ben, ann, ["Roads"])
    away(ben, 9, 9)
    wait_until(9, 16)
    expect favors_of(ben) == ["Ann: 1 done, 0 received"]
  })
}
