// Lays out the seats of a chamber in curved rows, within a half circle whose radius is 1.

// `x` runs from -1 to 1, and `y` from 0 at the floor to 1.
pub data Spot { x: F64, y: F64 }

// `spots` go from left to right, and each has room for a circle of `seat_radius`.
pub data Plan { spots: List<Spot>, seat_radius: F64 }

const half_turn = 3.141592653589793
const inner_radius = 0.42

pub fn plan(seats: Size) -> Plan {
  var rows = 1
  while capacity(rows) < seats { rows += 1 }

  // Each row takes a share of the seats that are left, in proportion to its length.
  var placed = List<(F64, Spot)>(), length_left = total_length(rows)
  for row in 0..rows {
    radius = radius_of(row, rows)
    left = seats - placed.size
    count = (F64(left) * radius / length_left).round().to_int_clamped(0, left)
    for i in 0..count {
      angle = half_turn * (F64(i) + 0.5) / F64(count)
      placed.push((angle, Spot { x: -radius * angle.cos(), y: radius * angle.sin() }))
    }

    length_left -= radius
  }

  placed.sort_with((a, b) => a.0 < b.0)
  Plan { spots: placed.map(it => it.1), seat_radius: min(0.4 * row_depth(rows), 0.1) }
}

fn row_depth(rows: Int) -> F64 { (1.0 - inner_radius) / F64(rows) }
fn radius_of(row: Int, rows: Int) -> F64 { inner_radius + row_depth(rows) * (F64(row) + 0.5) }
fn total_length(rows: Int) -> F64 { F64(rows) * (1.0 + inner_radius) / 2.0 }

// How many seats fit if they're as far apart as the rows are.
fn capacity(rows: Int) -> Int {
  (half_turn * total_length(rows) / row_depth(rows)).floor().to_int_clamped(0, Int.max_value())
}

test "every member gets a seat, inside the picture, that overlaps no other" {
  seats = each(0, 1, 2, 3, 4, 5, 15, 16, 35, 61, 120, 349, 650)
  Plan { spots, seat_radius } = plan(seats)
  expect spots.size == seats
  for i, a in spots {
    expect a.x.abs() + seat_radius <= 1.0 and seat_radius <= a.y <= 1.0 - seat_radius
    expect spots[..i].all(b => (a.x - b.x).hypot(a.y - b.y) > 2.0 * seat_radius)
  }
}
