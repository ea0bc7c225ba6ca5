import calls { Edit, Seen }
import server/access_test { Customer }
import server/scenarios { TestClient, anonymous }
import server/two_worlds
import ./account { joined, signed_in }
import ./house {
  Person, ask, come_back, planned_comeback, take_back, request_on, move_absence, favor_week,
  take_up, away, days, first_pair, listed_vote, offer, pair_up, sitting_week, vote_ids, vote_on,
}
import ./main { play }
import ./people { id_of, invited }
import ./votes { VoteDetails }
import ./offers { Proposal }
import ./pairs
import ./absences { AbsenceDetails }
import ./favors

// This fails if a user can see or change what's another's, or use what's only for staff. It finds
// each export by itself, so only what the app is meant to share is listed here.
test "each route keeps users apart" with scenarios {
  set_time_limit(5m)
  access_test.run(play, set_up_users, [
    :shared("/_calls/account/join"),
    :shared("/_calls/reset/*"),
    :shared("/_calls/votes/list"),
    :shared("/_calls/absences/titles_missed"),  // This only picks from the list of votes.
    :shared("/_calls/favors/list"),  // A request is for many opponents, as a test below checks.
  ])
}

// The test above lets a `:shared` route send anything. This one plays a scene twice, changing only
// a secret, and fails if any route then sends an outsider something different.
test "only clerks can tell what a member's email address is" with scenarios {
  set_time_limit(5m)
  two_worlds.run(play, worlds => {
    (admin, (bo, _)) = (signed_in("admin"), invited("bo"))
    _ = worlds.secretly_either(
      owner: admin,
      outsiders: [bo, anonymous()],
      () => admin.post_call(Server.people.invite(:member, "Ann", "ann@example.com", none)),
      () => admin.post_call(Server.people.invite(:member, "Ann", "amy@example.com", none)),
    )
  })
}

// Bo is Ann's partner, Amy is on her side, and Mal has no seat.
test "no other member can tell why someone is away" with scenarios {
  set_time_limit(5m)
  two_worlds.run(play, worlds => {
    (_, ann, bo) = sitting_week()
    (amy, mal) = (house.member("Amy", :government), joined("mal"))
    seen = copy ann.client.send(Server.absences.mine())[0].absence
    kept = Server.absences.update(seen.id, Edit.of(seen.details, seen.details))
    changed = Server.absences.update(seen.id, Edit.of(seen.details, AbsenceDetails {
      ..seen.details,
      reason: "",
    }))

    _ = worlds.secretly_either(
      owner: ann.client,
      outsiders: [copy bo.client, copy amy.client, mal, anonymous()],
      () => ann.client.post_call(kept),
      () => ann.client.post_call(changed),
    )

    // A right guess at the reason is refused in the same way as a wrong one.
    for guesser in [copy bo.client, copy amy.client] {
      _ = guesser.post_call(kept)
      _ = guesser.post_call(Server.absences.withdraw(Seen.of(seen)))
    }

    pair_up(ann, bo, ["Roads", "Ferries"])
    ann.client.send(Server.pairs.cancel(first_pair(ann)))
    offer(ann, bo, ["Schools"])
  })
}

// Amy is on Ann's side, and Bo is only away with her for the Budget, which allows no pairs. If Bo
// entered an absence for Roads, the two could pair, so those calls are meant to tell.
test "a member can't tell that someone is away unless the two could pair" with scenarios {
  set_time_limit(5m)
  two_worlds.run(
    play,
    worlds => {
      (office, ann) = (house.clerk(), house.member("Ann", :government))
      (amy, bo) = (house.member("Amy", :government), house.member("Bo", :opposition))
      _ = office.send(Server.votes.add(vote_on("Roads", 4)))
      _ = office.send(Server.votes.add(VoteDetails {
        ..vote_on("Budget", 5),
        allows_pairing: false,
      }))

      away(amy, 4, 5)
      away(bo, 5, 5)

      // This shows the test how offers are made and answered, so that it can try those on Ann.
      negotiate(office, amy, bo, 20)
      _ = worlds.secretly(
        owner: ann.client,
        outsiders: [copy amy.client, copy bo.client],
        () => ann.client.post_call(Server.absences.add(AbsenceDetails { span: days(4, 5) })),
      )

      forged = Seen.of(Proposal {
        opponent_id: ann.id,
        opponent: "Ann",
        votes: [listed_vote(office, "Roads")],
      })

      for asker in [amy, bo] {
        _ = asker.client.post_call(Server.offers.make(forged, vote_ids(asker, ["Roads"])))
        _ = asker.client.post_call(Server.offers.accept(forged, vote_ids(asker, ["Roads"])))
        _ = asker.client.post_call(Server.offers.decline(forged))
        _ = asker.client.post_call(Server.offers.withdraw(forged))
        _ = asker.client.post_call(Server.favors.take_up(forged))
        away(asker, 1, 1)
        come_back(asker)
      }
    },
    except: ["POST /_calls/absences/add", "POST /_calls/absences/update"],
  )
}

// Amy is on Ann's side, Bo is away for Roads, and Ben is already staying away from it for Al. If Bo
// or Ben got out of that, they could take the request, so those calls are meant to tell.
test "a member can't tell that there's a request unless they could take it" with scenarios {
  set_time_limit(5m)
  two_worlds.run(
    play,
    worlds => {
      week = favor_week()
      away(week.bo, 9, 9)
      away(week.al, 9, 9)
      ask(week.al, ["Roads"])
      take_up(week.ben, week.al, ["Roads"])
      (request, outsiders) =
        (request_on(week.ann, ["Roads"]), [week.amy.client, week.bo.client, week.ben.client])
      _ = worlds.secretly(
        owner: week.ann.client,
        outsiders: outsiders,
        () => week.ann.client.post_call(Server.favors.ask(Seen.of(request.value.votes))),
      )

      for outsider in outsiders {
        _ = outsider.post_call(Server.favors.take_up(request))
        _ = outsider.post_call(Server.favors.withdraw(Seen.of(request.value.votes)))
      }
    },
    except: [
      "POST /_calls/absences/update",
      "POST /_calls/absences/withdraw",
      "POST /_calls/pairs/cancel",
    ],
  )
}

// List what a lower role may use after `except`, so that a route that's added later is refused too.
const only_for_admins = """
  /_calls/people/* except /_calls/people/list /_calls/people/invite /_calls/people/withdraw
  /_calls/people/set_disabled /_calls/people/rename
  """

// This is called for each of two customers, on one server. Each is a couple of opponents, who are
// away on a day of their own. If the test can't make an export work, it prints a line to add here.
fn set_up_users(name: Str) -> Customer {
  (signed_out, admin) = (joined("old-{name}"), signed_in("admin"))
  expect signed_out.post("/_calls/sign_out", "").status() == 204
  ((clerk, _), (leaver, leaver_id)) =
    (invited("clerk-{name}", :clerk), invited("left-{name}", :clerk))
  (one, other) = (house.member(name, :government), house.member("opposite-{name}", :opposition))
  negotiate(clerk, one, other, if name == access_test.names[0] { 20 } else { 25 })
  away(one, 1, 1)  // This one is under way, so it can be ended.
  _ = planned_comeback(one)
  renewing = Server.account.change_password("a-password", "a-password")
  renewed = other.client.with_login(other.client.post_call(renewing))
  admin.send(Server.people.invite(:member, "Guest", "guest-{name}@example.com", none))
  admin.send(Server.people.withdraw(id_of(admin, "guest-{name}")))
  Customer {
    people: [one.client, renewed],
    staff: [copy admin, copy clerk],  // They may see every user's data.
    staff_only: [
      "/_calls/people/*", "/_calls/seats/*", "/_calls/forecast/*", "/_calls/register/*",
      "/_calls/unmatched/*", "/_calls/report/*", "/_calls/votes/add", "/_calls/votes/update",
      "/_calls/votes/withdraw", "/_calls/favor_counts/by_side",
    ],
    refused: [(signed_out, "/_calls/account/me"), (clerk, only_for_admins)],
    leavers: [(leaver, admin.new_call(Server.people.set_disabled(leaver_id, true)))],
  }
}

// Has the two members take each step that needs the other's first, and leaves them a pair and an
// offer.
fn negotiate(clerk: TestClient, one: Person, other: Person, day: Int) {
  (first, second) = ("Morning {day}", "Evening {day}")
  _ = clerk.send(Server.votes.add(vote_on(first, day, 10)))
  _ = clerk.send(Server.votes.add(vote_on(second, day, 18)))
  away(one, day, day, "Private to {one.id}")
  away(other, day + 2, day + 2)
  move_absence(other, day + 1, day + 1)
  other.client.send(
    Server.absences.withdraw(Seen.of(other.client.send(Server.absences.mine())[0].absence))
  )
  ask(one, [first, second])
  take_back(one, [second])
  take_up(other, one, [first])
  one.client.send(Server.pairs.cancel(first_pair(one)))
  away(other, day, day)

  offer(one, other, [first])
  one.client.send(Server.offers.withdraw(Seen.of(one.client.send(Server.offers.list()).sent[0])))
  offer(one, other, [first])
  other.client.send(
    Server.offers.decline(Seen.of(other.client.send(Server.offers.list()).received[0]))
  )
  pair_up(one, other, [first, second])
  one.client.send(Server.pairs.ask_for_release(first_pair(one)))
  other.client.send(Server.pairs.keep(first_pair(other)))
  one.client.send(Server.pairs.ask_for_release(first_pair(one)))
  other.client.send(Server.pairs.release(first_pair(other)))
  one.client.send(Server.pairs.cancel(first_pair(one)))
  pair_up(one, other, [first])
  offer(one, other, [second])
}
