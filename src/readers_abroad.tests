// Every date and time that's shown is the House's, wherever the reader is.
import test_tabs { BrowserTab, css, open_blank_tab }
import time
import server/scenarios
import ./absences { AbsenceDetails }
import ./account { sign_in_by_form, signed_in }
import ./house { accept, busy_week, clerk, listed_vote, member, o_clock, offer, set_clock }
import ./main { play_in }
import ./spans { Span }
import ./votes { VoteDetails }
import ./report
import ./news

with scenarios, test_tabs

test "pointing at news gives the House's time, as the vote's history does" {
  play_in("GMT0BST,M3.5.0/1,M10.5.0", () => {
    set_clock("2027-01-09T09:00:00Z")
    (office, amy, bo) = (clerk(), member("Amy", :government), member("Bo", :opposition))
    date = time.Date.of(2027, 1, 12) else panic("it's a date")
    _ = office.send(Server.votes.add(VoteDetails { title: "Roads", date, time: o_clock(14) }))
    details = AbsenceDetails { span: Span { first_day: date, last_day: date } }
    for person in [amy, bo] { _ = person.client.send(Server.absences.add(details)) }
    offer(amy, bo, ["Roads"])
    set_clock("2027-01-09T09:19:00Z")
    accept(bo, amy, ["Roads"])

    tab = open_blank_tab()
    tab.set_time_zone("Pacific/Honolulu")
    tab.visit("/pairs")
    sign_in_by_form(tab, "amy", "a-password")
    expect tab.attribute(css(".news time"), "title") == "Sat, Jan 9, 09:19"
    for hers in ["Jan 8", "11:19"] {
      expect not tab.screen().contains(hers) and tab.count(css("[title*='{hers}']")) == 0
    }

    history = office.send(Server.report.on_vote(listed_vote(office, "Roads").id)).history
    expect history.map(it => it.at) == amy.client.send(Server.news.list()).map(it => it.house_time)
  })
}

// The reader stays in UTC and the House moves, so this also finds a time that's left in UTC.
test "every screen shows the same week alike, however far the House is from the reader" {
  set_time_limit(2m)
  at_home = screens_in("UTC0", "2027-03-01T09:00:00Z")
  expect screens_in("HST10", "2027-03-01T19:00:00Z") == at_home
  expect screens_in("LINT-14", "2027-02-28T19:00:00Z") == at_home
}

// `start` is 09:00 on March 1 in that House.
fn screens_in(house_zone: Str, start: Str) -> List<Text> {
  var shown = List<Text>()
  play_in(house_zone, () => {
    set_clock(start)
    office = busy_week()
    (ann, vote) = (signed_in("ann"), "/votes/{listed_vote(office, "Roads").id}")
    for address in ["/pairs", "/absences", "/votes", "/account"] {
      shown += shown_by(ann.open_tab(address))
    }

    for address in ["/forecast", "/unmatched", "/votes", vote, "/register", "/people"] {
      shown += shown_by(office.open_tab(address))
    }
  })

  shown
}

// The screen's text without its address, and how many tooltips and labels give each hour and day.
fn shown_by(tab: BrowserTab) -> List<Text> {
  var shown = tab.screen().lines()[1..].map(line => Text(line))
  for number in 0..32 {
    for mention in ["{number}:", "Feb {number}", "Mar {number}"] {
      hints = ["title", "data-tip", "aria-label"].map(name => "[{name}*='{mention}']")
      count = tab.count(css(hints.join(", ")))
      if count > 0 { shown.push("{count} with {mention}") }
    }
  }

  tab.close()
  shown
}
