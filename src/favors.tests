import calls { Edit }
import tasks
import test_tabs { BrowserTab, css }
import time
import server/scenarios { becomes_true, kill, start, wait }
import ./absences { AbsenceDetails }
import ./spans { Span }
import ./house {
  FavorWeek, Person, ask, asked, away, column, counts, days, edit_vote, favor_week, first_pair,
  listed_vote, listed_votes, member, move_absence, news_for, o_clock, offer, pair_up, partners,
  remove_absence, request_on, requests_for, take_back, take_up, vote_on,
}
import ./main { play, play_in }
import ./pairs
import ./seats
import ./votes { VoteDetails }

with scenarios, test_tabs

fn screens_of(person: Person) -> List<Text> {
  ["/pairs", "/absences", "/votes"].map(path => {
    tab = person.client.open_tab(path)
    shown = tab.screen()
    tab.close()
    shown
  })
}

fn sees_no_request(person: Person) -> Bool { requests_for(person).is_empty() }

fn says_nothing_was_saved(tab: BrowserTab) -> Bool {
  becomes_true(
    15s,
    () => tab.screen().contains("nothing was saved") or tab.screen().contains("wasn't saved"),
  )
}

// ## Asking

const cant_ask = "You can't ask on those votes as they now stand, so nothing was saved."

test "a member asks on votes that they'll miss, and takes some of them back" {
  play(() => {
    ann = favor_week().ann
    ask(ann, ["Roads", "Ferries"])
    kill()
    start([])
    expect asked(ann) == ["Roads", "Ferries"]
    take_back(ann, ["Roads"])
    expect asked(ann) == ["Ferries"]
    expect ann.client.send(Server.favors.mine()).unasked == listed_votes(ann, ["Roads"])
  })
}

test "nobody asks on a vote that allows no pairs, that they'll attend or that they're paired on" {
  play(() => {
    week = favor_week()
    expect ask(week.ann, ["Roads", "Budget"]) fails e and e.message == cant_ask
    expect ask(week.amy, ["Roads"]) fails e and e.message == cant_ask
    expect ask(week.ann, []) fails e and e.message == "Tick at least one vote."
    away(week.bo, 9, 9)
    pair_up(week.ann, week.bo, ["Roads"])
    expect ask(week.ann, ["Roads"]) fails e and e.message == cant_ask
    expect week.office.send(Server.favors.ask(Seen.of(listed_votes(week.ann, ["Ferries"])))) fails e
      and e.kind is :forbidden
    expect asked(week.ann).is_empty()
  })
}

test "a member can ask after the cutoff if they know that it has passed, but not after the vote" {
  play(() => {
    ann = favor_week().ann
    before_cutoff = Seen.of(listed_votes(ann, ["Roads"]))
    wait(78h, jumps: 4)
    expect ann.client.send(Server.favors.ask(before_cutoff)) fails e and e.message == cant_ask
    before_vote = Seen.of(listed_votes(ann, ["Roads"]))
    ann.client.send(Server.favors.ask(before_vote))
    wait(24h, jumps: 4)
    expect asked(ann).is_empty()
    expect ann.client.send(Server.favors.ask(before_vote)) fails e and e.message == cant_ask
  })
}

type Ending = paired | shortened | removed | crossed | unseated | moved | no_pairing

test "a request ends for good, even if what ended it is undone" {
  play(() => {
    week = favor_week()
    (office, ann, roads) = (week.office, week.ann, vote_on("Roads", 9))
    ask(ann, ["Roads"])
    match each(Ending.all) {
      :paired => {
        away(week.bo, 9, 9)
        (from, to) = each((ann, week.bo), (week.bo, ann))
        pair_up(from, to, ["Roads"])
        ann.client.send(Server.pairs.cancel(first_pair(ann)))
      }
      :shortened => {
        move_absence(ann, 10, 10)
        move_absence(ann, 9, 10)
      }
      :removed => {
        remove_absence(ann)
        away(ann, 9, 10)
      }
      :crossed => {
        office.send(Server.seats.move(ann.id, :government, :opposition))
        office.send(Server.seats.move(ann.id, :opposition, :government))
      }
      :unseated => {
        office.send(Server.seats.move(ann.id, :government, none))
        office.send(Server.seats.move(ann.id, none, :government))
      }
      :moved => {
        edit_vote(office, "Roads", vote_on("Roads", 11))
        edit_vote(office, "Roads", roads)
      }
      :no_pairing => {
        edit_vote(office, "Roads", VoteDetails { ..roads, allows_pairing: false })
        edit_vote(office, "Roads", roads)
      }
    }

    expect asked(ann).is_empty()
    ask(ann, ["Roads"])
  })
}

test "a request stays open through a move, a cutoff and changes that don't concern it" {
  play(() => {
    week = favor_week()
    ask(week.ann, ["Roads", "Ferries"])
    edit_vote(week.office, "Roads", vote_on("Roads", 10, 9))
    week.office.send(Server.votes.withdraw(Seen.of(listed_vote(week.office, "Ferries"))))
    week.office.send(Server.seats.move(week.ann.id, :government, :government))
    move_absence(week.ann, 10, 10)
    wait(100h, jumps: 4)
    expect listed_vote(week.office, "Roads").stage is :after_cutoff
    expect asked(week.ann) == ["Roads"]
  })
}

test "a request follows its vote, and ends with its absence or when it's taken back" {
  play(() => {
    FavorWeek { office, ann, ben, .. } = favor_week()
    ask(ann, ["Roads", "Ferries"])
    tab = ben.client.open_tab("/")
    edit_vote(office, "Roads", vote_on("Roads", 9, 17))
    if each(true, false) { wait(15s) }  // The page may or may not have caught up.
    tab.click("Stay away for Ann")
    expect says_nothing_was_saved(tab) and partners(ben).is_empty()
    expect becomes_true(
      15s,
      () => tab.texts(css(".request small")) == ["Tue, Mar 9, 17:00", "Wed, Mar 10, 14:00"],
    )

    move_absence(ann, 9, 9)
    expect requests_for(ben) == ["Ann: Roads"]
    move_absence(ann, 9, 10)
    expect requests_for(ben) == ["Ann: Roads"]
    take_back(ann, ["Roads"])
    expect becomes_true(15s, () => tab.count(css(".request")) == 0)
  })
}

// ## Who sees a request

test "a request reaches opponents without its reason, and one of them takes a vote" {
  play(() => {
    week = favor_week()
    FavorWeek { office, ann, amy, bo, ben, .. } = week
    ask(ann, ["Roads", "Ferries"])
    expect ask(ann, ["Budget"]) fails e and e.kind is :invalid
    expect ask(amy, ["Roads"]) fails e and e.kind is :invalid
    for opponent in [bo, ben] {
      shown = screens_of(opponent)[0]
      expect ["Ann", "Roads", "Ferries"].all(it => shown.contains(it))
        and not shown.contains("Surgery")
    }

    expect sees_no_request(amy) and not screens_of(amy)[0].contains("Ann")
    expect take_up(amy, ann, ["Roads"]) fails e and e.kind is :invalid
    expect office.send(Server.favors.take_up(request_on(ann, ["Roads"]))) fails e
      and e.kind is :forbidden

    tab = bo.client.open_tab("/")
    tab.click("Help Ann on Ferries")
    tab.click("Stay away for Ann")
    expect news_for(ann) == ["Bo will stay away from “Roads” as a favor to you."]
    forecast = office.open_tab("/forecast")
    expect column(forecast, 5) == ["2 – 1", "2 – 2", "2 – 2"]
    expect column(forecast, 3)[0] == "1" and column(forecast, 4)[0] == "None"
    expect bo.client.send(Server.absences.mine()).is_empty()
    expect requests_for(bo) == ["Ann: Ferries"] and requests_for(ben) == ["Ann: Ferries"]
    expect office.open_tab("/unmatched").texts(css(".vote-links li"))
      == ["Ferries (favor asked)", "Budget (no pairing)"]
  })
}

test "a request is shown to each opponent who isn't away for that vote and has no partner on it" {
  play(() => {
    week = favor_week()
    away(week.amy, 9, 9)
    away(week.ben, 10, 10)
    ask(week.ann, ["Roads", "Ferries"])
    ask(week.amy, ["Roads"])
    expect requests_for(week.bo) == ["Amy: Roads", "Ann: Roads, Ferries"]
    expect requests_for(week.ben) == ["Amy: Roads", "Ann: Roads"]
    for ally in [week.ann, week.amy, week.al] {
      expect ally.client.send(Server.favors.list()) == OpenRequests { listed: [], count: 0 }
    }

    take_up(week.ben, week.amy, ["Roads"])
    expect requests_for(week.bo) == ["Ann: Roads, Ferries"]
    expect week.ben.client.send(Server.favors.list()) == OpenRequests { listed: [], count: 0 }
    expect week.office.send(Server.favors.list()) fails e and e.kind is :forbidden
  })
}

test "requests go by the soonest vote that the reader could take, and then by name" {
  play(() => {
    week = favor_week()
    abe = member("abe", :government)
    for asker in [week.amy, abe] { away(asker, 9, 10) }
    ask(week.ann, ["Roads", "Ferries"])
    for asker in [week.amy, abe] { ask(asker, ["Ferries"]) }
    away(week.ben, 9, 9)
    expect requests_for(week.bo) == ["Ann: Roads, Ferries", "abe: Ferries", "Amy: Ferries"]
    expect requests_for(week.ben) == ["abe: Ferries", "Amy: Ferries", "Ann: Ferries"]
    expect requests_for(week.ben, "AN") == ["Ann: Ferries"]
  })
}

// ## Taking a request

const cant_take =
  "Ann's request has been taken or has changed since you looked, so nothing was saved."

test "a helper takes some of a request's votes, and counts as paired without an absence" {
  play(() => {
    week = favor_week()
    ask(week.ann, ["Roads", "Ferries"])
    expect counts(week.office) == ["Roads 2–2", "Ferries 2–2", "Budget 2–2"]
    take_up(week.bo, week.ann, ["Roads"])
    expect counts(week.office) == ["Roads 2–1", "Ferries 2–2", "Budget 2–2"]
    expect partners(week.ann) == ["Roads: Bo"] and partners(week.bo) == ["Roads: Ann"]
    expect asked(week.ann) == ["Ferries"]
    expect week.bo.client.send(Server.absences.mine()).is_empty()
  })
}

test "only an opponent who could attend takes a request, and only on the votes that it's for" {
  play(() => {
    week = favor_week()
    ask(week.ann, ["Roads"])
    away(week.ben, 9, 9)
    for other in [week.ann, week.amy, week.ben] {
      expect take_up(other, week.ann, ["Roads"]) fails e and e.message == cant_take
    }

    expect week.office.send(Server.favors.take_up(request_on(week.ann, ["Roads"]))) fails e
      and e.kind is :forbidden
    expect take_up(week.bo, week.ann, ["Roads", "Ferries"]) fails e and e.message == cant_take
    expect take_up(week.bo, week.ann, ["Roads", "Roads"]) fails e and e.message == cant_take
    expect take_up(week.bo, week.ann, []) fails e and e.message == "Tick at least one vote."
    expect partners(week.ann).is_empty()
  })
}

test "nothing is saved if a chosen vote has changed, but another vote's change doesn't matter" {
  play(() => {
    week = favor_week()
    ask(week.ann, ["Roads", "Ferries"])
    (both, ferries) =
      (request_on(week.ann, ["Roads", "Ferries"]), request_on(week.ann, ["Ferries"]))
    match each(0..4) {
      0 => take_up(week.bo, week.ann, ["Roads"])
      1 => take_back(week.ann, ["Roads"])
      2 => edit_vote(week.office, "Roads", vote_on("Roads", 9, 17))
      else => wait(78h, jumps: 4)  // The cutoff for Roads passes.
    }

    expect week.ben.client.send(Server.favors.take_up(both)) fails e and e.message == cant_take
    expect partners(week.ben).is_empty()
    week.ben.client.send(Server.favors.take_up(ferries))
    expect partners(week.ben) == ["Ferries: Ann"]
  })
}

test "a favor ends its asker's offers on that vote, and can't be taken back" {
  play(() => {
    week = favor_week()
    away(week.ben, 9, 9)
    offer(week.ann, week.ben, ["Roads"])
    ask(week.ann, ["Roads"])
    take_up(week.bo, week.ann, ["Roads"])
    expect take_back(week.ann, ["Roads"]) fails e
      and e.message
        == "Your request has been taken or has changed since you looked, so nothing was saved."
    week.bo.client.send(Server.pairs.cancel(first_pair(week.bo)))
    expect week.ben.client.send(Server.offers.list()).received.is_empty()
    expect asked(week.ann).is_empty()
  })
}

test "a request has one helper, and a helper takes one request on a vote" {
  play(() => {
    FavorWeek { office, ann, amy, bo, ben, .. } = favor_week()
    away(amy, 9, 9)
    expect counts(office)[0] == "Roads 1–2"
    for asker in [ann, amy] { ask(asker, ["Roads"]) }
    (bos, bens) = (bo.client.open_tab("/"), ben.client.open_tab("/"))
    bens.set_network(:late_request(2s))
    bens.click("Stay away for Ann")
    bos.click("Stay away for Ann")
    expect says_nothing_was_saved(bens)
    expect partners(ann) == ["Roads: Bo"] and partners(ben).is_empty()
    expect bos.count(css(".request")) == 0
    expect take_up(bo, amy, ["Roads"]) fails e and e.kind is :invalid
    take_up(ben, amy, ["Roads"])
    expect counts(office)[0] == "Roads 1–0"
  })
}

test "when three helpers each take two requests at once, each asker gets one of them" {
  play(() => {
    week = favor_week()
    (askers, helpers) = ([week.ann, week.amy], [week.bo, week.ben, member("Bea", :opposition)])
    away(week.amy, 9, 9)
    for asker in askers { ask(asker, ["Roads"]) }
    takings = askers.map(asker => Server.favors.take_up(request_on(asker, ["Roads"])))
    simulate(only: [], () => {
      replies = tasks.map_index(6, i => helpers[i / 2].client.post_call(takings[i % 2]))
      expect replies.count(reply => reply.status() == 200) == 2
    })

    expect helpers.flat_map(helper => partners(helper)).sorted() == ["Roads: Amy", "Roads: Ann"]
    expect counts(week.office)[0] == "Roads 1–1"
  })
}

test "a request is taken whole and once, even if the server crashes or its disk fails" {
  play(() => {
    week = favor_week()
    ask(week.ann, ["Roads", "Ferries"])
    taking = Server.favors.take_up(request_on(week.ann, ["Roads", "Ferries"]))
    same_call = week.bo.client.with_header("idempotency-key", "taking")
    _ = simulate(() => same_call.post_call(taking))
    same_call.send(taking)
    expect partners(week.ann) == ["Roads: Bo", "Ferries: Bo"]
  })
}

// ## Keeping a favor

test "a favor binds after the cutoff, and its helper's absences make no difference to it" {
  play(() => {
    FavorWeek { office, ann, bo, ben, .. } = favor_week()
    ask(ann, ["Roads"])
    wait(78h, jumps: 4)
    tab = bo.client.open_tab("/")
    expect tab.texts(css(".request .warning"))
      == ["Past its cutoff, so this pair would bind you at once"]
    tab.click("Stay away for Ann")
    tab.close()
    for person in [ann, bo] {
      expect person.client.send(Server.pairs.cancel(first_pair(person))) fails e
        and e.message.starts_with("The cutoff has passed")
    }

    expect remove_absence(ann) fails e and e.message.ends_with("Ask them to release you first.")
    anns_screens = screens_of(ann)
    for is_away in [true, false] {
      if is_away { away(bo, 9, 9) } else { remove_absence(bo) }
      expect first_pair(bo).value.part == :helper and first_pair(ann).value.part == :asker
      expect counts(office)[0] == "Roads 2–1"
      expect screens_of(ann) == anns_screens
    }

    bo.client.send(Server.pairs.ask_for_release(first_pair(bo)))
    ann.client.send(Server.pairs.release(first_pair(ann)))
    expect counts(office)[0] == "Roads 2–2"
    expect asked(ann).is_empty() and sees_no_request(bo) and sees_no_request(ben)
  })
}

test "a favor stands through a move within the House's day, and lapses for good on the next" {
  play_in("EST5EDT,M3.2.0,M11.1.0", () => {
    FavorWeek { office, ann, bo, .. } = favor_week()
    ask(ann, ["Roads"])
    take_up(bo, ann, ["Roads"])
    half_past_eleven = time.TimeOfDay.of(23, 30, 0) else panic("it's a time")
    edit_vote(office, "Roads", VoteDetails { ..vote_on("Roads", 9), time: half_past_eleven })
    expect partners(ann) == ["Roads: Bo"]
    expect news_for(ann)[0]
      == "The time or cutoff of “Roads” changed, but Bo's favor to you stands."
    expect news_for(bo) == ["The time or cutoff of “Roads” changed, but your favor to Ann stands."]

    edit_vote(office, "Roads", vote_on("Roads", 10, 0))
    expect news_for(ann)[0] == "A clerk changed “Roads”, so Bo's favor to you lapsed."
    expect news_for(bo)[0] == "A clerk changed “Roads”, so your favor to Ann lapsed."
    expect counts(office)[0] == "Roads 2–2"

    edit_vote(office, "Roads", vote_on("Roads", 9))
    expect partners(ann).is_empty() and sees_no_request(bo)
    ask(ann, ["Roads"])
    expect requests_for(bo) == ["Ann: Roads"]
  })
}

test "a favor lapses if its vote moves to another day, or to when its asker is back" {
  play(() => {
    week = favor_week()
    seen = copy week.ann.client.send(Server.absences.mine())[0].absence
    span = Span { ..days(8, 9), returns: o_clock(20) }
    _ = week.ann.client.send(Server.absences.update(seen.id, Edit.of(seen.details, AbsenceDetails {
      span,
    })))

    ask(week.ann, ["Roads"])
    take_up(week.bo, week.ann, ["Roads"])
    away(week.bo, 8, 10)
    (day, hour, stands) = each((9, 0, true), (9, 19, true), (9, 20, false), (8, 23, false))
    edit_vote(week.office, "Roads", vote_on("Roads", day, hour))
    expect partners(week.ann) == if stands { ["Roads: Bo"] } else { [] }
  })
}

test "a favor lapses when its helper changes sides, and a request ends when its asker does" {
  play(() => {
    FavorWeek { office, ann, amy, al, bo, ben } = favor_week()
    ask(ann, ["Roads", "Ferries"])
    take_up(bo, ann, ["Roads"])
    office.send(Server.seats.move(bo.id, :opposition, :government))
    expect news_for(ann)[0] == "A seat changed, so Bo's favor to you on “Roads” lapsed."
    expect news_for(bo) == ["A seat changed, so your favor to Ann on “Roads” lapsed."]
    expect counts(office)[0] == "Roads 3–1"
    expect sees_no_request(bo) and requests_for(ben) == ["Ann: Ferries"]

    office.send(Server.seats.move(ann.id, :government, :opposition))
    expect [ann, amy, al, bo, ben].all(person => sees_no_request(person))
  })
}

test "a helper's screens say which votes to stay away from, and for whom" {
  play(() => {
    week = favor_week()
    ask(week.ann, ["Roads", "Ferries"])
    take_up(week.bo, week.ann, ["Roads"])
    tab = week.bo.client.open_tab("/")
    expect tab.texts(css(".stats dd")) == ["1", "1", "0", "0"]
    expect tab.texts(css(".missed strong")) == ["Roads"]
    expect tab.texts(css(".missed .badge")) == ["Stay away as a favor to Ann"]
    tab.click("Absences")
    expect tab.texts(css(".empty p"))
      == ["You have no absences coming up, but you've agreed to stay away as a favor."]
    tab.click("Votes")
    expect tab.texts(css(".sitting li:has(.badge) strong")) == ["Roads"]
    expect tab.texts(css(".sitting .badge")) == ["Stay away as a favor to Ann"]
    tab.close()
    expect week.ann.client.open_tab("/").texts(css(".missed .badge"))
      == ["Paired with Bo, as a favor to you", "Away, unpaired", "Away, can't pair"]
  })
}

// ## Through the page

test "a member asks on some votes, and takes one back" {
  play(() => {
    ann = favor_week().ann
    tab = ann.client.open_tab("/")
    expect tab.texts(css(".ask .vote-line > span")) == ["Roads", "Ferries"]
    tab.click("Ask on Roads")
    tab.click("Ask the other side")
    expect tab.texts(css(".own-request .vote-line > span")) == ["Ferries"]
    expect tab.has_text(
      css(".own-request"),
      "If it's taken after the cutoff, it will bind you at once.",
    )
    tab.click("Ask on Roads")
    tab.click("Ask the other side")
    expect asked(ann) == ["Roads", "Ferries"] and tab.count(css(".ask")) == 0
    tab.click("Take back Ferries")
    tab.click("Take back request")
    expect asked(ann) == ["Ferries"]
  })
}

test "a change on the screen only stops a helper if it's to a vote that they've ticked" {
  play(() => {
    week = favor_week()
    ask(week.ann, ["Roads", "Ferries"])
    tab = week.ben.client.open_tab("/")
    is_roads_ticked = each(true, false)
    if not is_roads_ticked { tab.click("Help Ann on Roads") }
    take_up(week.bo, week.ann, ["Roads"])
    expect becomes_true(15s, () => tab.texts(css(".request .vote-line > span")) == ["Ferries"])
    tab.click("Stay away for Ann")
    expect partners(week.ben) == if is_roads_ticked { [] } else { ["Ferries: Ann"] }
  })
}

test "twelve requests are listed, and any other can be found by name" {
  play(() => {
    week = favor_week()
    for number in 10..23 {
      asker = member("Member{number}", :government)
      away(asker, 9, 9)
      ask(asker, ["Roads"])
    }

    tab = week.bo.client.open_tab("/")
    expect tab.texts(css(".request h3")) == List.filled_by(12, i => "Member{10 + i}")
    expect tab.is_visible("These are the first 12 of 13. Find any other by name.")
    tab.type("Find a request", "member22")
    expect becomes_true(5s, () => tab.texts(css(".request h3")) == ["Member22"])
    tab.click("Stay away for Member22")
    expect partners(week.bo) == ["Roads: Member22"]
    expect tab.is_visible("There's no such request for you to take.")
  })
}
