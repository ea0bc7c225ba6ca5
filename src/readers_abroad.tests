// Every date and time that's shown is the House's, wherever the reader is.
import test_tabs { BrowserTab, css, open_blank_tab }
import time
import server/scenarios
import ./absences { AbsenceDetails }
import ./account { sign_in_by_form }
import ./house { accept, clerk, listed_vote, member, o_clock, offer, set_clock }
import ./main { play_in }
import ./spans { Span }
import ./votes { VoteDetails }

with scenarios, test_tabs

const london = "GMT0BST,M3.5.0/1,M10.5.0"

fn tab_in(time_zone: Str, name: Str) -> BrowserTab {
  tab = open_blank_tab(browser: "{name} in {time_zone}")
  tab.set_time_zone(time_zone)
  tab.visit("/")
  sign_in_by_form(tab, name, "a-password")
  tab
}

test "pointing at news gives the House's time, as the vote's history does" {
  play_in(london, () => {
    set_clock("2027-01-09T09:00:00Z")
    (office, amy, bo) = (clerk(), member("Amy", :government), member("Bo", :opposition))
    date = time.Date.of(2027, 1, 12) else panic("it's a date")
    _ = office.send(Server.votes.add(VoteDetails { title: "Roads", date, time: o_clock(14) }))
    details = AbsenceDetails { span: Span { first_day: date, last_day: date } }
    for person in [amy, bo] { _ = person.client.send(Server.absences.add(details)) }
    offer(amy, bo, ["Roads"])
    set_clock("2027-01-09T09:19:00Z")
    accept(bo, amy, ["Roads"])

    tab = tab_in("Pacific/Honolulu", "amy")
    expect tab.attribute(css(".news time"), "title") == "Sat, Jan 9, 09:19"
    for hers in ["Jan 8", "11:19"] {
      expect not tab.screen().contains(hers) and tab.count(css("[title*='{hers}']")) == 0
    }

    history = office.open_tab("/votes/{listed_vote(office, "Roads").id}")
    expect history.has_text(css("main"), "Sat, Jan 9, 09:19")
  })
}
