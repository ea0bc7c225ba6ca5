// Small pieces that several screens show.
import ../../share/sides { Side }
import ../../src/votes { ListedVote, VoteEntry }
import ./dates

pub view SideLabel(side: Side) { <span class="side-label {side.name}">{side.label}</span> }

// Where a member stands on a vote. There's nothing to say if they'll be there.
pub view Standing(entry: VoteEntry) {
  if entry.partner is some(partner) {
    match (entry.part, entry.vote.stage) {
      (none, _) => <span class="badge success">"Paired with {partner}"</span>
      (some(:asker), _) => <span class="badge success favor">
        "Paired with {partner}, as a favor to you"
      </span>
      (some(:helper), :held) => <span class="badge success favor">
        "Stayed away as a favor to {partner}"
      </span>
      (some(:helper), _) => <span class="badge primary favor">
        "Stay away as a favor to {partner}"
      </span>
    }
  } else if entry.is_away and entry.vote.details.allows_pairing {
    <span class="badge warning">"Away, unpaired"</span>
  } else if entry.is_away {
    <span class="badge danger">"Away, can't pair"</span>
  }
}

// Marks a pair that's a favor, and names its helper.
pub view FavorBadge(helper: Side?, government: Str, opposition: Str) {
  side = helper else return

  <span class="badge favor">
    "Favor by {if side is :government { government } else { opposition }}"
  </span>
}

// One figure in a `<dl class="stats">`.
pub view Stat(label: Str, figure: Int, ...dd) {<div><dt>{label}</dt><dd ...>"{figure}"</dd></div>}

// A positive margin is the Government's.
pub view Margin(margin: Int) {
  if margin > 0 {
    <span class="side-text government">"Government by {margin}"</span>
  } else if margin < 0 {
    <span class="side-text opposition">"Opposition by {-margin}"</span>
  } else {
    <span class="side-text">"Tied"</span>
  }
}

pub fn pairing_terms(vote: ListedVote) -> Text {
  if not vote.details.allows_pairing { return "No pairing" }
  match vote.stage {
    :before_cutoff => "Pairing allowed · Cutoff {dates.moment(vote.cutoff)}"
    :after_cutoff => "Pairing allowed · Cutoff has passed"
    :held => "Pairing was allowed"
  }
}
