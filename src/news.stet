// What other people have done to a member's pairs and offers, until the member dismisses it.
import zone { LocalTime }
import server/backend { ServerZone, User }
import ./access
import ./account
import ./state { Happening, Part, State }

// The notices that one change made about one partner, and one kind of pair. `id` is the last one's.
// `at` is only for saying how long ago that was, and `house_time` is what's shown.
pub data NewsItem {
  key id: Text,
  at: Moment,
  house_time: LocalTime,
  what: Happening,
  partner: Text,
  part: Part?,
  vote_titles: List<Text>,
}

// Newest first.
export query list(user: User, db: State, house: ServerZone) -> List<NewsItem> {
  var items = List<NewsItem>()
  for (id, notice) in access.own_notices(db, access.member(db, user)) {
    partner = account.name_of(db, notice.partner_id)
    var vote_titles = List<Text>()
    if items.last() is some(last)
        and (last.at, last.what, last.partner, last.part)
          == (notice.at, notice.what, partner, notice.part) {
      vote_titles = (items.pop() else panic("there's a last one")).vote_titles
    }

    vote_titles.push(notice.vote_title)
    items.push(NewsItem {
      id,
      at: notice.at,
      house_time: house.to_local(notice.at),
      what: notice.what,
      partner,
      part: notice.part,
      vote_titles,
    })
  }

  items.reversed()
}

// This leaves any notice that's newer than the one that the member saw.
export mutation dismiss(user: User, edit db: State, through_id: Text) {
  me = access.member(db, user)
  for (id, _) in access.own_notices(db, me) {
    if id <= through_id { db.notices.remove((me.id, id)) }
  }
}
