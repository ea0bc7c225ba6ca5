// Whole stories about favors, as the owner told them. Each begins with `favor_week`.
import calls { Seen }
import test_tabs { BrowserTab, css }
import time
import server/scenarios { becomes_true, kill, start, wait }
import ./absences
import ./favors
import ./house {
  FavorWeek, Person, ask, asked, away, column, counts, edit_vote, favor_week, favors_of, first_pair,
  listed_vote, move_absence, news_for, pair_up, partners, remove_absence, request_on, requests_for,
  take_back, take_up, vote_on,
}
import ./main { play, play_in }
import ./pairs
import ./seats
import ./votes { VoteDetails }
import ./favor_counts

with scenarios, test_tabs

fn screens_of(person: Person) -> List<Text> {
  ["/pairs", "/absences", "/votes"].map(path => {
    tab = person.client.open_tab(path)
    shown = tab.screen()
    tab.close()
    shown
  })
}

fn sees_no_request(person: Person) -> Bool { requests_for(person).is_empty() }

fn by_side(week: FavorWeek) -> (Int, Int) {
  shown = week.office.send(Server.favor_counts.by_side())
  (shown.government, shown.opposition)
}

fn says_nothing_was_saved(tab: BrowserTab) -> Bool {
  becomes_true(
    15s,
    () => tab.screen().contains("nothing was saved") or tab.screen().contains("wasn't saved"),
  )
}

test "a request reaches opponents without its reason, and one of them takes a vote" {
  play(() => {
    week = favor_week()
    FavorWeek { office, ann, amy, bo, ben, .. } = week
    ask(ann, ["Roads", "Ferries"])
    expect ask(ann, ["Budget"]) fails e and e.kind is :invalid
    expect ask(amy, ["Roads"]) fails e and e.kind is :invalid
    for opponent in [bo, ben] {
      shown = screens_of(opponent)[0]
      expect ["Ann", "Roads", "Ferries"].all(it => shown.contains(it))
        and not shown.contains("Surgery")
    }

    expect sees_no_request(amy) and not screens_of(amy)[0].contains("Ann")
    expect take_up(amy, ann, ["Roads"]) fails e and e.kind is :invalid
    expect office.send(Server.favors.take_up(request_on(ann, ["Roads"]))) fails e
      and e.kind is :forbidden

    tab = bo.client.open_tab("/")
    tab.click("Help Ann on Ferries")
    tab.click("Stay away for Ann")
    expect news_for(ann) == ["Bo will stay away from “Roads” as a favor to you."]
    forecast = office.open_tab("/forecast")
    expect column(forecast, 5) == ["2 – 1", "2 – 2", "2 – 2"]
    expect column(forecast, 3)[0] == "1" and column(forecast, 4)[0] == "None"
    expect bo.client.send(Server.absences.mine()).is_empty()
    expect requests_for(bo) == ["Ann: Ferries"] and requests_for(ben) == ["Ann: Ferries"]
    expect office.open_tab("/unmatched").texts(css(".vote-links li"))
      == ["Ferries (favor asked)", "Budget (no pairing)"]
  })
}

test "a request has one helper, and a helper takes one request on a vote" {
  play(() => {
    FavorWeek { office, ann, amy, bo, ben, .. } = favor_week()
    away(amy, 9, 9)
    expect counts(office)[0] == "Roads 1–2"
    for asker in [ann, amy] { ask(asker, ["Roads"]) }
    (bos, bens) = (bo.client.open_tab("/"), ben.client.open_tab("/"))
    bens.set_network(:late_request(2s))
    bens.click("Stay away for Ann")
    bos.click("Stay away for Ann")
    expect says_nothing_was_saved(bens)
    expect partners(ann) == ["Roads: Bo"] and partners(ben).is_empty()
    expect bos.count(css(".request")) == 0
    expect take_up(bo, amy, ["Roads"]) fails e and e.kind is :invalid
    take_up(ben, amy, ["Roads"])
    expect counts(office)[0] == "Roads 1–0"
  })
}

test "a favor binds after the cutoff, and its helper's absences make no difference to it" {
  play(() => {
    FavorWeek { office, ann, bo, ben, .. } = favor_week()
    ask(ann, ["Roads"])
    wait(78h, jumps: 4)
    tab = bo.client.open_tab("/")
    expect tab.texts(css(".request .warning"))
      == ["Past its cutoff, so this pair would bind you at once"]
    tab.click("Stay away for Ann")
    tab.close()
    for person in [ann, bo] {
      expect person.client.send(Server.pairs.cancel(first_pair(person))) fails e
        and e.message.starts_with("The cutoff has passed")
    }

    expect remove_absence(ann) fails e and e.message.ends_with("Ask them to release you first.")
    anns_screens = screens_of(ann)
    for is_away in [true, false] {
      if is_away { away(bo, 9, 9) } else { remove_absence(bo) }
      expect first_pair(bo).value.part == :helper and first_pair(ann).value.part == :asker
      expect counts(office)[0] == "Roads 2–1"
      expect screens_of(ann) == anns_screens
    }

    bo.client.send(Server.pairs.ask_for_release(first_pair(bo)))
    ann.client.send(Server.pairs.release(first_pair(ann)))
    expect counts(office)[0] == "Roads 2–2"
    expect asked(ann).is_empty() and sees_no_request(bo) and sees_no_request(ben)
  })
}

test "a favor stands through a move within the House's day, and lapses for good on the next" {
  play_in("EST5EDT,M3.2.0,M11.1.0", () => {
    FavorWeek { office, ann, bo, .. } = favor_week()
    ask(ann, ["Roads"])
    take_up(bo, ann, ["Roads"])
    half_past_eleven = time.TimeOfDay.of(23, 30, 0) else panic("it's a time")
    edit_vote(office, "Roads", VoteDetails { ..vote_on("Roads", 9), time: half_past_eleven })
    expect partners(ann) == ["Roads: Bo"]
    expect news_for(ann)[0]
      == "The time or cutoff of “Roads” changed, but Bo's favor to you stands."
    expect news_for(bo) == ["The time or cutoff of “Roads” changed, but your favor to Ann stands."]

    edit_vote(office, "Roads", vote_on("Roads", 10, 0))
    expect news_for(ann)[0] == "A clerk changed “Roads”, so Bo's favor to you lapsed."
    expect news_for(bo)[0] == "A clerk changed “Roads”, so your favor to Ann lapsed."
    expect counts(office)[0] == "Roads 2–2"

    edit_vote(office, "Roads", vote_on("Roads", 9))
    expect partners(ann).is_empty() and sees_no_request(bo)
    ask(ann, ["Roads"])
    expect requests_for(bo) == ["Ann: Roads"]
  })
}

test "a request follows its vote, and ends with its absence or when it's taken back" {
  play(() => {
    FavorWeek { office, ann, ben, .. } = favor_week()
    ask(ann, ["Roads", "Ferries"])
    tab = ben.client.open_tab("/")
    edit_vote(office, "Roads", vote_on("Roads", 9, 17))
    if each(true, false) { wait(15s) }  // The page may or may not have caught up.
    tab.click("Stay away for Ann")
    expect says_nothing_was_saved(tab) and partners(ben).is_empty()
    expect becomes_true(
      15s,
      () => tab.texts(css(".request small")) == ["Tue, Mar 9, 17:00", "Wed, Mar 10, 14:00"],
    )

    move_absence(ann, 9, 9)
    expect requests_for(ben) == ["Ann: Roads"]
    move_absence(ann, 9, 10)
    expect requests_for(ben) == ["Ann: Roads"]
    take_back(ann, ["Roads"])
    expect becomes_true(15s, () => tab.count(css(".request")) == 0)
  })
}

test "an opponent who is away anyway makes an ordinary pair, which is nobody's favor" {
  play(() => {
    week = favor_week()
    FavorWeek { office, ann, bo, ben, .. } = week
    away(bo, 9, 9)
    ask(ann, ["Roads"])
    expect requests_for(ben) == ["Ann: Roads"]
    tab = bo.client.open_tab("/")
    expect tab.texts(css(".suggested h3")) == ["Ann"] and tab.count(css(".request")) == 0
    tab.close()

    pair_up(bo, ann, ["Roads"])
    expect first_pair(bo).value.part is none and asked(ann).is_empty() and sees_no_request(ben)
    expect counts(office)[0] == "Roads 2–1"
    wait(101h, jumps: 4)
    expect listed_vote(office, "Ferries") == office.send(Server.votes.list(false))[0].vote
    expect favors_of(ann).is_empty() and favors_of(bo).is_empty() and by_side(week) == (0, 0)
  })
}

fn expect_one_favor_by_bo(week: FavorWeek) {
  expect favors_of(week.ann) == ["Bo: 0 done, 1 received"]
  expect favors_of(week.bo) == ["Ann: 1 done, 0 received"]
  expect favors_of(week.amy).is_empty() and favors_of(week.ben).is_empty()
  expect by_side(week) == (0, 1)
}

test "a favor counts once its vote is held, and puts its helper's request first" {
  play(() => {
    week = favor_week()
    FavorWeek { office, ann, amy, bo, ben, .. } = week
    ask(ann, ["Roads", "Ferries"])
    take_up(bo, ann, ["Roads", "Ferries"])
    bo.client.send(Server.pairs.cancel(Seen.of(bo.client.send(Server.pairs.mine())[1])))
    wait(100h, jumps: 4)
    expect favors_of(ann).is_empty() and favors_of(bo).is_empty() and by_side(week) == (0, 0)
    wait(1h)
    expect_one_favor_by_bo(week)

    for (asker, title, hour) in [(ben, "Schools", 10), (bo, "Water", 14)] {
      _ = office.send(Server.votes.add(vote_on(title, 11, hour)))
      away(asker, 11, 11)
      ask(asker, [title])
    }

    expect requests_for(ann) == ["Bo: Water", "Ben: Schools"]
    expect requests_for(amy) == ["Ben: Schools", "Bo: Water"]
    office.send(Server.seats.move(bo.id, :opposition, :government))
    wait(25h, jumps: 4)  // Ferries is held too.
    expect_one_favor_by_bo(week)
    kill()
    start([])
    expect_one_favor_by_bo(week)
    expect office.open_tab("/register").texts(css(".stats dd")) == ["0", "1"]
    expect bo.client.open_tab("/votes?held=true").texts(css(".sitting .badge"))
      == ["Stayed away as a favor to Ann"]
  })
}

test "a favor lapses when its helper changes sides, and a request ends when its asker does" {
  play(() => {
    FavorWeek { office, ann, amy, al, bo, ben } = favor_week()
    ask(ann, ["Roads", "Ferries"])
    take_up(bo, ann, ["Roads"])
    office.send(Server.seats.move(bo.id, :opposition, :government))
    expect news_for(ann)[0] == "A seat changed, so Bo's favor to you on “Roads” lapsed."
    expect news_for(bo) == ["A seat changed, so your favor to Ann on “Roads” lapsed."]
    expect counts(office)[0] == "Roads 3–1"
    expect sees_no_request(bo) and requests_for(ben) == ["Ann: Ferries"]

    office.send(Server.seats.move(ann.id, :government, :opposition))
    expect [ann, amy, al, bo, ben].all(person => sees_no_request(person))
  })
}
