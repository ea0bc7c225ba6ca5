// What a member is told when an absence overlaps another of theirs.
import test_tabs { BrowserTab, css, role }
import server/scenarios
import ./house { come_back, member, set_clock }
import ./main { play }

const edit_instead = "You're already away for some of that time. Edit that absence instead."
const leave_from = "That overlaps an absence that has already ended. You can leave from "

test "a member who came back is told when they can leave again" with scenarios, test_tabs {
  play(() => {
    set_clock("2027-01-08T09:00:00Z")
    al = member("Al", :government)
    tab = al.client.open_tab("/absences")
    enter(tab, "2027-01-08", "2027-01-14")
    set_clock("2027-01-09T10:15:30Z")
    come_back(al)

    enter(tab, "2027-01-09", "2027-01-14")
    expect tab.texts(role(:alert)) == ["{leave_from}10:16 on January 9, 2027."]
    tab.type("Leaving at (optional)", "10:15")
    tab.click("Add absence")
    expect tab.texts(role(:alert)) == ["{leave_from}10:16 on January 9, 2027."]
    tab.type("Leaving at (optional)", "10:16")
    tab.click("Add absence")
    expect tab.texts(css("main h2"))
      == ["Sat, Jan 9, 10:16 – Thu, Jan 14", "Earlier", "Fri, Jan 8 – Sat, Jan 9, 10:15"]

    enter(tab, "2027-01-13", "2027-01-16")
    expect tab.texts(role(:alert)) == [edit_instead]
  })
}

fn enter(tab: BrowserTab, first_day: Str, last_day: Str) {
  tab.click("Enter an absence")
  tab.type("First day", first_day)
  tab.type("Last day", last_day)
  tab.click("Add absence")
}
