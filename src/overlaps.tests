// What a member is told when an absence overlaps another of theirs.
import calls { CallError, Edit }
import test_tabs { BrowserTab, css, role }
import time
import tzdata
import zone { Zone }
import server/backend { fake_user }
import server/saved_state { fake_tx }
import server/scenarios
import ./absences { AbsenceDetails }
import ./house { come_back, member, set_clock }
import ./main { play }
import ./spans { Span }
import ./state { Absence, State }

const edit_instead = "You're already away for some of that time. Edit that absence instead."
const leave_from = "That overlaps an absence that has already ended. You can leave from "

test "a member who came back is told when they can leave again" with scenarios, test_tabs {
  play(() => {
    set_clock("2027-01-08T09:00:00Z")
    al = member("Al", :government)
    tab = al.client.open_tab("/absences")
    enter(tab, "2027-01-08", "2027-01-14")
    set_clock("2027-01-09T10:15:30Z")
    come_back(al)

    enter(tab, "2027-01-09", "2027-01-14")
    expect tab.texts(role(:alert)) == ["{leave_from}10:16 on January 9, 2027."]
    tab.type("Leaving at (optional)", "10:15")
    tab.click("Add absence")
    expect tab.texts(role(:alert)) == ["{leave_from}10:16 on January 9, 2027."]
    tab.type("Leaving at (optional)", "10:16")
    tab.click("Add absence")
    expect tab.texts(css("main h2"))
      == ["Sat, Jan 9, 10:16 – Thu, Jan 14", "Earlier", "Fri, Jan 8 – Sat, Jan 9, 10:15"]

    enter(tab, "2027-01-13", "2027-01-16")
    expect tab.texts(role(:alert)) == [edit_instead]
  })
}

fn enter(tab: BrowserTab, first_day: Str, last_day: Str) {
  tab.click("Enter an absence")
  tab.type("First day", first_day)
  tab.type("Last day", last_day)
  tab.click("Add absence")
}

// Times are drawn in half minutes, either side of a moment that's awkward for the House's clock.
type Step = Int where -6 <= it <= 6

const awkward_moments: List<Text> = [
  "2027-01-09T10:15:00Z",
  "2027-06-30T23:00:00Z",  // midnight, in summer time
  "2028-01-01T00:00:00Z",
  "2027-03-28T01:00:00Z",  // The clocks go forward.
  "2027-10-31T01:00:00Z",  // They go back.
]

test "a member can always follow the advice in the refusal of an overlap" (
  steps: [Step; 4],
  now_step: Step,
  leaving_step: Step,
  is_editing: Bool,
) {
  house = tzdata.load("Europe/London") else panic("it's a zone")
  middle = time.parse(each(awkward_moments)) else panic("it's a time")
  (ends, now) = (steps.sorted().map(step => middle + 30s * step), middle + 30s * now_step)
  var db = State {}
  db.seats.put("al", :government)

  // The later one's id sorts first.
  for (id, from, until) in [("b", ends[0], ends[1]), ("a", ends[2], ends[3])] {
    if from < until {
      db.absences.put(id, Absence { member_id: "al", from, until })
    }
  }

  db.absences.put("next", Absence { member_id: "al", from: middle + 240h, until: middle + 264h })
  leaves = middle + 1m * leaving_step
  wanted = leaving_at(leaves, house).to_absence("al", house)
  overlapped =
    db.absences.all().values().filter(it => it.from < wanted.until and wanted.from < it.until)
  refusal = refusal_of(db, leaving_at(leaves, house), is_editing, now, house)
  if overlapped.is_empty() {
    expect refusal is none
  } else if overlapped.any(it => now < it.until) {
    expect refusal == edit_instead
  } else {
    var first = leaves
    while refusal_of(db, leaving_at(first, house), is_editing, now, house) is not none {
      first += 1m
    }

    expect refusal == "{leave_from}{house.format("%H:%M on %B %-d, %Y", first)}."
  }
}

// It lasts until the end of the next day.
fn leaving_at(at: Moment, house: Zone) -> Span {
  local = house.to_local(at)
  Span { first_day: local.date, leaves: local.time, last_day: house.to_local(at + 24h).date }
}

// Al enters that span, or moves his next absence to it. Nothing is saved.
fn refusal_of(db: State, span: Span, is_editing: Bool, now: Moment, house: Zone) -> Text? {
  var trial = copy db, tx = fake_tx("al", now)
  (al, details) = (fake_user("al"), AbsenceDetails { span })
  {
    if is_editing {
      saved = AbsenceDetails {
        span: Span.of(db.absences.get("next") else panic("it was put"), house),
      }

      _ = absences.update(al, edit trial, edit tx, house, "next", Edit.of(saved, details))
    } else {
      _ = absences.add(al, edit trial, edit tx, house, details)
    }
  } catch CallError(e) {
    return e.message
  }

  none
}
