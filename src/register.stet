// Every pair that stands or was kept, on any vote. It grows for good, so it's sent a page at a
// time.
import fields
import text_search
import unicode
import zone { LocalTime }
import extra/data_table { Query, ServerPage }
import server/backend { Now, ServerZone, Staff }
import ../share/sides { Side }
import ./access
import ./account
import ./state { State }
import ./votes
import ./votes { Stage }

pub data RegisterLine {
  key id: Text,
  vote_id: Text,
  title: Text,
  at: LocalTime,
  government: Text,
  opposition: Text,
  stage: Stage,
  helper: Side?,  // if the pair is a favor
}

pub RegisterLine is fields.Fields

export query page(
  staff: Staff,
  db: State,
  now: Now,
  house: ServerZone,
  query: Query,
) -> ServerPage<RegisterLine> {
  var lines = access.all_pairs(db, access.clerk(db, staff)).map(((id, pair, vote)) => RegisterLine {
    id,
    vote_id: pair.vote_id,
    title: vote.title,
    at: house.to_local(vote.at),
    government: account.name_of(db, pair.government_id),
    opposition: account.name_of(db, pair.opposition_id),
    stage: votes.stage_of(vote, now),
    helper: pair.favor?.helper,
  })

  words = query.search_words()
  lines.retain(
    line => words.all(
      word => text_search.contains("{line.title} {line.government} {line.opposition}", word)
    )
  )
  order = query.order("-at")
  match order.field {
    "title" => lines.sort_by(line => unicode.name_key(line.title))
    "government" => lines.sort_by(line => unicode.name_key(line.government))
    "opposition" => lines.sort_by(line => unicode.name_key(line.opposition))
    else => {}  // They're already in order of time.
  }

  if order.is_descending { lines.reverse() }
  query.page_of(lines)
}
