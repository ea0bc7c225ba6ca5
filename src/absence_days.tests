// Which days the form for an absence saves. A browser reports a date after each key, so one that's
// being typed passes through days that the member doesn't mean.
import test_tabs { BrowserTab, css }
import time
import server/scenarios { TestClient }
import ./absences { AbsenceDetails }
import ./house { Person, ask, asked, away, clerk, counts, march, member, o_clock, set_clock }
import ./main { play }
import ./spans { Span }
import ./votes { VoteDetails }

with scenarios, test_tabs

fn day(text: Str) -> time.Date { time.Date.parse(text) else panic("no such day") }

fn saved_days(person: Person) -> List<Text> {
  spans = person.client.send(Server.absences.mine()).map(it => it.absence.details.span)
  spans.map(span => "{span.first_day} to {span.last_day}")
}

// Returns a clerk and Ann, who has asked for a favor on Roads, on February 8.
fn away_until_february_10() -> (TestClient, Person) {
  set_clock("2027-01-09T09:00:00Z")
  (office, ann) = (clerk(), member("Ann", :government))
  roads = VoteDetails { title: "Roads", date: day("2027-02-08"), time: o_clock(14) }
  _ = office.send(Server.votes.add(roads))
  span = Span { first_day: day("2027-01-28"), last_day: day("2027-02-10") }
  _ = ann.client.send(Server.absences.add(AbsenceDetails { span }))
  ask(ann, ["Roads"])
  (office, ann)
}

test "editing the first day keeps the last, and is refused if it ends up after it" {
  play(() => {
    (office, ann) = away_until_february_10()
    tab = ann.client.open_tab("/absences")
    tab.click("Edit Thu, Jan 28 – Wed, Feb 10")
    tab.type("First day", "2027-02-28")
    tab.type("First day", "2027-02-03")
    tab.click("Save")
    expect saved_days(ann) == ["2027-02-03 to 2027-02-10"]
    expect asked(ann) == ["Roads"] and counts(office) == ["Roads 0–0"]

    tab.click("Edit Wed, Feb 3 – Wed, Feb 10")
    tab.type("First day", "2027-02-12")
    tab.click("Save")
    expect tab.value("Last day") == "2027-02-10"
    expect tab.is_visible("An absence has to end after it begins.")
    expect saved_days(ann) == ["2027-02-03 to 2027-02-10"]
  })
}

test "a new absence's last day follows the first until the member enters one" {
  play(() => {
    ann = member("Ann", :government)
    tab = ann.client.open_tab("/absences")
    tab.click("Enter an absence")
    tab.type("First day", "2027-03-28")
    expect tab.value("Last day") == "2027-03-28"
    tab.type("First day", "2027-03-26")
    expect tab.value("Last day") == "2027-03-26"
    tab.type("Last day", "2027-04-10")
    tab.type("First day", "2027-04-26")
    tab.type("First day", "2027-04-03")
    tab.click("Add absence")
    expect saved_days(ann) == ["2027-04-03 to 2027-04-10"]
  })
}

// There are few days, so that entries often tie or cross.
type DayOfMarch = Int where 3 <= it <= 6
type Entry = first(DayOfMarch) | last(DayOfMarch) | clear_first | clear_last

fn field_text(number: Int?) -> Text { number.map(it => "{march(it)}") else "" }

test "whatever is typed, the form shows and saves the days that the member chose" (
  entries: [Entry; 8],
) {
  play(() => {
    (ann, is_new) = (member("Ann", :government), each(true, false))
    var first: Int? = none, last: Int? = none, has_chosen_last = not is_new
    if not is_new {
      away(ann, 4, 5)
      first = 4
      last = 5
    }

    before = saved_days(ann)
    tab = ann.client.open_tab("/absences")
    tab.click(if is_new { "Enter an absence" } else { "Edit Thu, Mar 4 – Fri, Mar 5" })
    for entry in entries {
      match entry {
        :first(number) => first = number
        :clear_first => first = none
        :last(number) => last = number
        :clear_last if last is none => continue
        :clear_last => last = none
      }

      if entry is :last(_) | :clear_last {
        tab.type("Last day", field_text(last))
        has_chosen_last = true
      } else {
        tab.type("First day", field_text(first))
        if not has_chosen_last and first is not none { last = first }
      }

      expect tab.value("First day") == field_text(first)
      expect tab.value("Last day") == field_text(last)
    }

    tab.click(if is_new { "Add absence" } else { "Save" })
    (some(from), some(to)) = (first, last) else {
      expect saved_days(ann) == before
      return
    }

    expect tab.is_visible("An absence has to end after it begins.") == (to < from)
    expect saved_days(ann) == if to < from { before } else { ["{march(from)} to {march(to)}"] }
  })
}
