// A picture of the House at one vote, with a seat for each member.
import ../../share/tally { Attendee, Tally }
import ./hemicycle

pub view Chamber(roll: List<Attendee>) {
  live tally = Tally.of(roll)
  live seated = roll.sorted_by(place)
  live plan = hemicycle.plan(roll.size)
  live count = "{@tally.government.voting} – {@tally.opposition.voting}"

  <figure class="chamber">
    <svg
      viewBox="0 0 400 204"
      role="img"
      aria-label="The chamber, where the expected count is {@count}"
    >
      for i, member in @seated {
        spot = @plan.spots.get(i) else continue
        <circle
          class="seat {member.side.name} {member.attendance.name}"
          cx={200.0 + 200.0 * spot.x}
          cy={202.0 - 200.0 * spot.y}
          r={200.0 * @plan.seat_radius}
          data-tip="{member.name}, {member.attendance.name}"
        />
      }
      <text x="200" y="196" text-anchor="middle">{@count}</text>
    </svg>
    <figcaption>
      <span class="voting">"Voting"</span>
      <span class="paired">"Paired"</span>
      <span class="unmatched">"Away, unmatched"</span>
    </figcaption>
  </figure>
}

// The Government is on the left. Each side's empty seats are toward the middle, so that they meet.
fn place(member: Attendee) -> Int {
  match member.side {
    :government => Int(member.attendance) - 3
    :opposition => 3 - Int(member.attendance)
  }
}
