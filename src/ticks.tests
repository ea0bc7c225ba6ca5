// The lists of votes to tick, on the cards for offers and for favors.
import test_tabs { css }
import server/scenarios { becomes_true }
import ./house { ask, member, move_absence, short_week, vote_on }
import ./main { play }
import ./votes

with scenarios, test_tabs

test "a vote that's added to a card is ticked, and one that was unticked stays so" {
  play(() => {
    (office, ann, _) = short_week()
    ben = member("Ben", :opposition)
    ask(ann, ["Roads", "Ferries"])
    (anns, bens) = (ann.client.open_tab("/pairs"), ben.client.open_tab("/pairs"))
    anns.click("Roads with Bo")
    bens.click("Help Ann on Roads")
    _ = office.send(Server.votes.add(vote_on("Schools", 4)))
    ann.client.open_tab("/pairs").click("Ask the other side")

    expect becomes_true(
      15s,
      () => anns.is_visible("Take back Schools") and bens.is_visible("Help Ann on Schools"),
    )
    titles = ["Roads", "Ferries", "Schools"]
    expect titles.map(title => anns.is_checked("{title} with Bo")) == [false, true, true]
    expect titles.map(title => bens.is_checked("Help Ann on {title}")) == [false, true, true]
  })
}

test "a vote that leaves a card and returns is ticked afresh on an offer, but not on a request" {
  play(() => {
    (_, ann, _) = short_week()
    tab = ann.client.open_tab("/pairs")
    tab.click("Roads with Bo")
    tab.click("Ask on Roads")
    move_absence(ann, 3, 5)
    expect becomes_true(15s, () => not tab.is_visible("Ask on Roads"))
    move_absence(ann, 1, 5)
    expect becomes_true(15s, () => tab.is_visible("Ask on Roads"))
    expect tab.is_checked("Roads with Bo") and not tab.is_checked("Ask on Roads")
  })
}

test "an offer's ticks last through a reload, and only those votes are offered" {
  play(() => {
    (_, ann, _) = short_week()
    tab = ann.client.open_tab("/pairs")
    tab.click("Roads with Bo")
    tab.reload()
    tab.click("Offer to pair with Bo")
    expect tab.texts(css(".sent .vote-line > span")) == ["Ferries"]
  })
}
