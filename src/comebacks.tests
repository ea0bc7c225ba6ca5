// How a member ends an absence early. Scenes that begin with `sitting_week` have Ann and Bo away
// from the start, and the cutoff of Roads five hours later.
import calls { CallError, Seen }
import tasks
import test_tabs { BrowserTab, css }
import zone { Zone }
import server/backend { fake_user }
import server/saved_state { fake_tx }
import server/scenarios { becomes_true, kill, start, wait }
import ./absences { Comeback }
import ./house {
  FavorWeek, Person, ask, asked, away, column, come_back, counts, edit_vote, favor_week, favors_of,
  first_pair, hour, listed_vote, member, news_for, offer, pair_up, partners, planned_comeback,
  remove_absence, requests_for, short_week, sitting_week, small_house, take_up, vote_on, wait_until,
}
import ./main { play }
import ./offers
import ./pairs
import ./report
import ./unmatched
import ./votes { VoteDetails }
import ./favors

with scenarios, test_tabs

// It's Friday the 5th. Roads, Ferries and Schools are from Tuesday to Thursday, and Ann is away
// from Monday to Wednesday.
fn comeback_week() -> FavorWeek {
  week = favor_week(third_vote: vote_on("Schools", 11), ann_leaves_on: 8)
  expect counts(week.office) == ["Roads 2–2", "Ferries 2–2", "Schools 3–2"]
  week
}

fn is_back(person: Person) -> Bool { person.client.send(Server.absences.mine())[0].has_ended }

fn send_comeback(person: Person, plan: Comeback) {
  person.client.send(Server.absences.come_back(Seen.of(plan)))
}

// Returns the member's screen, with the confirmation open.
fn press(person: Person) -> BrowserTab {
  tab = person.client.open_tab("/absences")
  tab.click("I'm back")
  tab
}

fn listed(tab: BrowserTab) -> List<Text> {
  lines = tab.texts(css(".comeback li strong"))
  expect tab.is_visible("No pair will be canceled.") == lines.is_empty()
  lines
}

fn confirm(tab: BrowserTab) {
  tab.click("Yes, I'm back")
  tab.close()
}

fn vote_screen(week: FavorWeek, title: Str) -> BrowserTab {
  week.office.open_tab("/votes/{listed_vote(week.office, title).id}")
}

const bound =
  "You're paired with Bo on “Roads”, and its cutoff has passed. Ask them to release you first."

// ## Who can come back, and when

fn expect_ann_is_back(week: FavorWeek) {
  expect counts(week.office) == ["Roads 3–2", "Ferries 3–2", "Schools 3–2"]
  tab = week.ann.client.open_tab("/absences")
  expect tab.texts(css("main h2")) == ["Earlier", "Mon, Mar 8, until 10:00"]
  expect tab.is_visible("Surgery") and not tab.is_visible("I'm back")
  expect week.office.send(Server.unmatched.absences()).is_empty()
}

test "only Ann can end her absence, once it has begun, and it stays ended after a restart" {
  play(() => {
    week = comeback_week()
    FavorWeek { office, ann, amy, .. } = week
    tab = ann.client.open_tab("/absences")
    expect tab.is_visible("Surgery") and not tab.is_visible("I'm back")
    tab.close()
    id = copy ann.client.send(Server.absences.mine())[0].absence.id
    ending = Server.absences.come_back(Seen.of(Comeback { absence_id: id, pairs: [] }))
    expect ann.client.send(ending) fails e and e.message == "That absence hasn't begun yet."

    wait_until(8, 10)
    expect amy.client.send(ending) fails e and e.kind is :not_found
    expect amy.client.send(Server.absences.plan_comeback(id)) fails e and e.kind is :not_found
    expect office.send(ending) fails e and e.kind is :forbidden
    expect office.send(Server.absences.plan_comeback(id)) fails e and e.kind is :forbidden
    expect office.send(Server.unmatched.absences()).size == 1

    confirm(press(ann))
    expect_ann_is_back(week)
    kill()
    start([])
    expect_ann_is_back(week)
  })
}

test "an absence can be ended from just after it begins until just before it ends" {
  (ann, utc) = (fake_user("ann"), Zone.new_utc())
  (now, refusal) = each<(Moment, Text?)>(
    (hour(0) - 1ms, some("That absence hasn't begun yet.")),
    (hour(0), some("That absence hasn't begun yet.")),
    (hour(0) + 1ms, none),
    (hour(31) - 1ms, none),
    (hour(31), some("That absence has already ended.")),
  )

  var db = small_house(), tx = fake_tx("ann", now)
  seen = Seen.of(Comeback { absence_id: "ann", pairs: [] })
  if refusal is some(message) {
    expect absences.come_back(ann, edit db, edit tx, utc, seen) fails CallError(e)
      and e.message == message
  } else {
    absences.come_back(ann, edit db, edit tx, utc, seen)
    expect db.absences.get("ann")?.from == hour(0) and db.absences.get("ann")?.until == now
  }
}

// ## What it ends, and what it leaves

test "a pair and a favor are listed, kept if Ann backs out, and canceled if she confirms" {
  play(() => {
    week = comeback_week()
    FavorWeek { office, ann, bo, ben, .. } = week
    away(bo, 9, 9)
    pair_up(bo, ann, ["Roads"])
    ask(ann, ["Ferries"])
    take_up(ben, ann, ["Ferries"])
    wait_until(8, 10)
    tab = press(ann)
    expect listed(tab) == ["Roads with Bo", "Ferries with Ben"]
    tab.click("Not yet")
    expect counts(office) == ["Roads 2–1", "Ferries 2–1", "Schools 3–2"]
    expect tab.texts(css("main h2")) == ["Mon, Mar 8 – Wed, Mar 10"]

    tab.click("I'm back")
    confirm(tab)
    expect counts(office) == ["Roads 3–1", "Ferries 3–2", "Schools 3–2"]
    expect news_for(bo)[0] == "Ann canceled your pair on “Roads”."
    expect news_for(ben) == ["Ann canceled your favor to them on “Ferries”."]
    (roads, ferries) = (vote_screen(week, "Roads"), vote_screen(week, "Ferries"))
    expect roads.texts(css(".unmatched-members li div")) == ["Bo"]
    expect roads.texts(css(".history span"))[0] == "Ann canceled the pair with Bo."
    expect ferries.texts(css(".history span"))[0] == "Ann canceled the pair with Ben."
    for open in [roads, ferries] { open.close() }

    wait_until(10, 15)
    expect favors_of(ann).is_empty() and favors_of(ben).is_empty()
    expect office.open_tab("/register").texts(css(".stats dd")) == ["0", "0"]
  })
}

test "a request and an offer end for good" {
  play(() => {
    FavorWeek { ann, bo, ben, .. } = comeback_week()
    ask(ann, ["Roads"])
    away(bo, 10, 10)
    offer(bo, ann, ["Ferries"])
    wait_until(8, 10)
    expect requests_for(ben) == ["Ann: Roads"]
    tab = press(ann)
    expect listed(tab).is_empty()
    confirm(tab)
    for is_away_again in [false, true] {
      if is_away_again { away(ann, 9, 10) }
      expect asked(ann).is_empty() and requests_for(bo).is_empty() and requests_for(ben).is_empty()
      expect ann.client.send(Server.offers.list()).received.is_empty()
      expect bo.client.send(Server.offers.list()).sent.is_empty()
    }
  })
}

test "another absence stays as it is, and so does its pair" {
  play(() => {
    FavorWeek { office, ann, bo, .. } = comeback_week()
    away(ann, 11, 11, "Check-up")
    away(bo, 10, 11)
    pair_up(bo, ann, ["Ferries", "Schools"])
    wait_until(8, 10)
    second = copy ann.client.send(Server.absences.mine())[1]
    tab = press(ann)
    expect listed(tab) == ["Ferries with Bo"]
    confirm(tab)
    expect counts(office) == ["Roads 3–2", "Ferries 3–1", "Schools 2–1"]
    expect partners(ann) == ["Schools: Bo"]
    expect ann.client.send(Server.absences.mine())[1] == second
  })
}

test "a helper who comes back still does their favor" {
  play(() => {
    FavorWeek { office, ann, ben, .. } = comeback_week()
    ask(ann, ["Ferries"])
    take_up(ben, ann, ["Ferries"])
    away(ben, 8, 10)
    expect counts(office) == ["Roads 2–1", "Ferries 2–1", "Schools 3–2"]
    wait_until(8, 10)
    anns_news = news_for(ann)
    tab = press(ben)
    expect listed(tab).is_empty()
    confirm(tab)
    expect counts(office) == ["Roads 2–2", "Ferries 2–1", "Schools 3–2"]
    expect partners(ann) == ["Ferries: Ben"] and news_for(ann) == anns_news
  })
}

test "a favor on a vote that has been held stays on the register, and counts" {
  play(() => {
    FavorWeek { office, ann, ben, .. } = comeback_week()
    ask(ann, ["Roads"])
    take_up(ben, ann, ["Roads"])
    wait_until(9, 16)
    tab = press(ann)
    expect listed(tab).is_empty()
    confirm(tab)
    expect counts(office) == ["Ferries 3–2", "Schools 3–2"]
    expect column(office.open_tab("/register"), 1) == ["Roads"]
    expect favors_of(ben) == ["Ann: 1 done, 0 received"]
  })
}

// ## After a cutoff

test "a pair that binds stops a comeback, and nothing is saved until it's released" {
  play(() => {
    (office, ann, bo) = sitting_week()
    pair_up(ann, bo, ["Roads", "Ferries"])
    ask(ann, ["Schools"])
    (before_cutoff, expected) = (planned_comeback(ann), counts(office))
    wait(5h)
    if each(true, false) {
      ann.client.send(Server.pairs.ask_for_release(first_pair(ann)))
    }

    expect planned_comeback(ann) fails e and e.message == bound

    // Nor does it help to have looked earlier, to leave the pair out, or to call it a release.
    forged = before_cutoff.pairs.map(it => absences.EndingPair {
      ..it,
      is_release: it.vote_title == "Roads",
    })

    for listed in [copy before_cutoff.pairs, [copy forged[1]], copy forged] {
      expect send_comeback(ann, Comeback { ..before_cutoff, pairs: listed }) fails e
        and e.message == bound
    }

    expect not is_back(ann) and counts(office) == expected and asked(ann) == ["Schools"]
    expect partners(ann) == ["Roads: Bo", "Ferries: Bo"]

    if first_pair(ann).value.release is :not_asked {
      ann.client.send(Server.pairs.ask_for_release(first_pair(ann)))
    }

    bo.client.send(Server.pairs.release(first_pair(bo)))
    come_back(ann)
    expect is_back(ann) and partners(ann).is_empty()
  })
}

test "a partner who has asked to be released after the cutoff is released" {
  play(() => {
    (office, ann, bo) = sitting_week()
    pair_up(ann, bo, ["Roads", "Ferries"])
    wait(5h)
    bo.client.send(Server.pairs.ask_for_release(first_pair(bo)))
    expect planned_comeback(ann).pairs.map(it => it.is_release) == [true, false]
    come_back(ann)
    expect news_for(bo)
      == ["Ann canceled your pair on “Ferries”.", "Ann released you from your pair on “Roads”."]
    expect office.send(Server.report.on_vote(listed_vote(office, "Roads").id)).history[0].what
      is :released
  })
}

test "each pair that binds stops a comeback until that partner has asked to be released" {
  play(() => {
    (office, ann, bo) = short_week()
    ben = member("Ben", :opposition)
    away(ben, 3, 3)
    pair_up(ann, bo, ["Roads"])
    pair_up(ann, ben, ["Ferries"])

    // With the usual cutoff, Roads would be held just as Ferries began to bind.
    edit_vote(office, "Ferries", VoteDetails { ..vote_on("Ferries", 3), cutoff_hours: 25 })
    wait_until(2, 13)
    expect come_back(ann) fails e and e.message == bound
    bo.client.send(Server.pairs.ask_for_release(first_pair(bo)))
    expect come_back(ann) fails e
      and e.message == bound.replace("Bo", "Ben").replace("Roads", "Ferries")
    ben.client.send(Server.pairs.ask_for_release(first_pair(ben)))
    expect remove_absence(ann) fails e and e.message == bound

    come_back(ann)
    expect news_for(bo)[0] == "Ann released you from your pair on “Roads”."
    expect news_for(ben)[0] == "Ann released you from your pair on “Ferries”."
  })
}

test "before the cutoff a comeback cancels a pair, even if the partner has asked for a release" {
  play(() => {
    (_, ann, bo) = short_week()
    pair_up(ann, bo, ["Ferries"])
    bo.client.send(Server.pairs.ask_for_release(first_pair(bo)))
    expect planned_comeback(ann).pairs.map(it => it.is_release) == [false]
    come_back(ann)
    expect news_for(bo) == ["Ann canceled your pair on “Ferries”."]
  })
}

test "a favor binds its asker after the cutoff, but doesn't keep its helper from coming back" {
  play(() => {
    (_, ann, _) = sitting_week()
    ben = member("Ben", :opposition)
    ask(ann, ["Roads"])
    take_up(ben, ann, ["Roads"])
    away(ben, 1, 5)
    wait(5h)
    expect come_back(ann) fails e and e.message == bound.replace("Bo", "Ben")
    come_back(ben)
    expect is_back(ben) and partners(ben) == ["Roads: Ann"]
  })
}

// ## When things change before it's confirmed

type Change = pair_added | pair_canceled | pair_made_again | vote_moved

test "any change to the listed pairs stops a comeback" {
  play(() => {
    (office, ann, bo) = sitting_week()
    pair_up(ann, bo, ["Roads", "Ferries"])
    plan = planned_comeback(ann)
    match each(Change.all) {
      :pair_added => pair_up(ann, bo, ["Schools"])
      :pair_canceled => bo.client.send(Server.pairs.cancel(first_pair(bo)))
      :pair_made_again => {
        bo.client.send(Server.pairs.cancel(first_pair(bo)))
        pair_up(ann, bo, ["Roads"])
      }
      :vote_moved => edit_vote(office, "Ferries", vote_on("Ferries", 3, 17))
    }

    expected = partners(ann)
    expect send_comeback(ann, plan) fails e and e.message.starts_with("Your pairs have changed")
    expect not is_back(ann) and partners(ann) == expected
  })
}

test "a request that's taken while the confirmation is open stops it" {
  play(() => {
    FavorWeek { office, ann, ben, .. } = comeback_week()
    ask(ann, ["Ferries"])
    wait_until(8, 10)
    tab = press(ann)
    take_up(ben, ann, ["Ferries"])
    if each(true, false) { wait(15s) }  // The page may or may not have caught up.
    expect listed(tab).is_empty()
    tab.click("Yes, I'm back")
    expect tab.screen().contains("Your pairs have changed since you looked, so nothing was saved.")
    expect tab.texts(css("main h2")) == ["Mon, Mar 8 – Wed, Mar 10"]
    expect counts(office)[1] == "Ferries 2–1"

    tab.click("I'm back")
    expect listed(tab) == ["Ferries with Ben"]
    confirm(tab)
    expect counts(office)[1] == "Ferries 3–2"
  })
}

test "a change that isn't on the list doesn't stop a comeback, which ends only its own offers" {
  play(() => {
    (office, ann, bo) = sitting_week()
    amy = member("Amy", :government)
    away(amy, 1, 5)
    pair_up(ann, bo, ["Ferries"])
    plan = planned_comeback(ann)
    edit_vote(office, "Ferries", VoteDetails { ..vote_on("Ferries", 3), note: "Third reading" })
    for person in [ann, amy] {
      offer(person, bo, ["Schools"])
      ask(person, ["Roads"])
    }

    send_comeback(ann, plan)
    expect bo.client.send(Server.offers.list()).received.map(it => copy it.opponent) == ["Amy"]
    expect asked(ann).is_empty() and asked(amy) == ["Roads"]
  })
}

test "if two partners come back at once, one cancels their pair and the other has to look again" {
  play(() => {
    (office, ann, bo) = sitting_week()
    pair_up(ann, bo, ["Ferries"])
    both = [copy ann, copy bo]
    comebacks = both.map(person => Server.absences.come_back(Seen.of(planned_comeback(person))))
    simulate(only: [], () => {
      replies = tasks.map_index(2, i => both[i].client.post_call(comebacks[i]))
      expect replies.count(reply => reply.status() == 200) == 1
    })

    expect is_back(ann) != is_back(bo)
    history = office.send(Server.report.on_vote(listed_vote(office, "Ferries").id)).history
    expect history.map(it => it.what) == [:canceled, :paired]
  })
}

test "if a request is taken as its asker comes back, just one of the two is saved" {
  play(() => {
    (_, ann, _) = sitting_week()
    ben = member("Ben", :opposition)
    ask(ann, ["Ferries"])
    coming = Server.absences.come_back(Seen.of(planned_comeback(ann)))
    taking = Server.favors.take_up(house.request_on(ann, ["Ferries"]))
    simulate(only: [], () => {
      replies = tasks.map_index(2, i => {
        if i == 0 { ann.client.post_call(coming) } else { ben.client.post_call(taking) }
      })

      expect replies.count(reply => reply.status() == 200) == 1
      expect is_back(ann) == (replies[0].status() == 200)
    })

    expect is_back(ann) == partners(ann).is_empty()
  })
}

// ## On the page

test "the confirmation says which pairs are favors, and which are releases" {
  play(() => {
    (_, ann, bo) = sitting_week()
    pair_up(ann, bo, ["Roads", "Schools"])
    ask(ann, ["Ferries"])
    take_up(member("Ben", :opposition), ann, ["Ferries"])
    wait(5h)
    tab = ann.client.open_tab("/absences")
    tab.click("I'm back")
    expect tab.has_text(css("body"), bound) and tab.count(css(".comeback")) == 0

    bo.client.send(Server.pairs.ask_for_release(first_pair(bo)))
    tab.click("I'm back")
    expect tab.texts(css(".comeback li")) == [
      "Roads with Bo Tue, Mar 2, 14:00 Past its cutoff, but Bo has asked to be released. This releases them.",
      "Ferries with Ben Wed, Mar 3, 14:00 · A favor to you",
      "Schools with Bo Thu, Mar 4, 14:00",
    ]
    tab.click("Yes, I'm back")
    expect is_back(ann) and partners(ann).is_empty()
  })
}

test "a pair that's made before the button is pressed is listed, and stops nothing" {
  play(() => {
    (_, ann, bo) = sitting_week()
    tab = ann.client.open_tab("/absences")
    pair_up(ann, bo, ["Ferries"])
    if each(true, false) { wait(15s) }  // The page may or may not have caught up.
    tab.click("I'm back")
    expect tab.texts(css(".comeback li strong")) == ["Ferries with Bo"]
    tab.click("Yes, I'm back")
    expect is_back(ann)
  })
}

test "after a refusal, Escape still backs out, and the next try clears the message" {
  play(() => {
    (_, ann, bo) = sitting_week()
    tab = ann.client.open_tab("/absences")
    tab.click("I'm back")
    pair_up(ann, bo, ["Ferries"])
    tab.click("Yes, I'm back")
    expect tab.screen().contains("nothing was saved")
    tab.click("I'm back")
    tab.press("escape")
    expect not is_back(ann) and tab.is_focused("I'm back")
    tab.click("I'm back")
    tab.click("Yes, I'm back")
    expect is_back(ann) and not tab.screen().contains("nothing was saved")
  })
}

test "a cutoff that passes while the confirmation is open stops the comeback" {
  play(() => {
    (_, ann, bo) = sitting_week()
    pair_up(ann, bo, ["Roads", "Ferries"])
    wait(4h + 58m)
    tab = ann.client.open_tab("/absences")
    tab.click("I'm back")
    wait(3m)
    tab.click("Yes, I'm back")
    expect tab.has_text(css("body"), bound)
    expect not is_back(ann) and partners(ann) == ["Roads: Bo", "Ferries: Bo"]
  })
}

test "the confirmation goes if the absence is ended elsewhere, and ends no other" {
  play(() => {
    (_, ann, _) = sitting_week()
    tab = ann.client.open_tab("/absences")
    tab.click("I'm back")
    come_back(ann)
    expect becomes_true(15s, () => tab.count(css(".comeback")) == 0)
    away(ann, 2, 2)
    wait(16h, jumps: 4)
    expect becomes_true(2m, () => tab.is_visible("I'm back")) and tab.count(css(".comeback")) == 0
    expect tab.texts(css("main h2")) == ["Tue, Mar 2", "Earlier", "Mon, Mar 1, until 09:00"]
  })
}

test "a comeback is saved once, whatever the network does, and can then be removed" {
  play(() => {
    (_, ann, bo) = sitting_week()
    pair_up(ann, bo, ["Roads", "Ferries"])
    tab = ann.client.open_tab("/absences")
    tab.click("I'm back")
    tab.set_network(each(:lost_request(1), :lost_reply(1), :repeat(5s)))
    tab.click("Yes, I'm back")
    wait(45s)
    expect tab.texts(css("main h2")) == ["Earlier", "Mon, Mar 1, until 09:00"]
    expect not tab.screen().contains("already ended")
    expect news_for(bo)[0] == "Ann canceled your pair on “Roads” and “Ferries”."

    tab.click("Remove Mon, Mar 1, until 09:00")
    tab.click("Remove")
    expect becomes_true(15s, () => tab.count(css(".absence")) == 0)
  })
}
