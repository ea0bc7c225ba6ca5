// Small pieces that several screens show.
import ../../share/sides { Side }
import ../../src/votes { VoteEntry }

pub view SideLabel(side: Side) { <span class="side-label {side.name}">{side.label}</span> }

// Where a member stands on a vote. There's nothing to say if they'll be there.
pub view Standing(entry: VoteEntry) {
  if not entry.is_away { return }
  if entry.vote.details.allows_pairing {
    <span class="badge warning">"Away, unpaired"</span>
  } else {
    <span class="badge danger">"Away, can't pair"</span>
  }
}
