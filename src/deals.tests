// Fixed deals for a table of four, which other modules' tests share.
import ./hopes { Deal, Points, hopes_for }
import ./standing { Standing }

const wanted: [[Standing; 4]; 4] = [
  [:stands, :stands, :fallen, :deadlocked],
  [:stands, :fallen, :deadlocked, :stands],
  [:fallen, :deadlocked, :stands, :stands],
  [:deadlocked, :stands, :stands, :fallen],
]

// With these, everyone scores 12 if no card is played.
const even_points: [[Points; 4]; 4] = [[7, 5, 6, 3], [5, 6, 3, 7], [6, 3, 7, 5], [3, 7, 5, 6]]

// Seat n hopes for row n of `wanted`, and has row n of these points.
pub fn known_deal(points: [[Points; 4]; 4] = even_points) -> Deal {
  Deal(List.filled_by(4, seat => hopes_for(wanted[seat], points[seat])))
}

// The last seat, which is usually the computer Alder's, hopes that A stands (3), B stands (6),
// C falls (5) and D is deadlocked (7). `shift` moves the others' hopes around the table.
pub fn alders_deal(shift: Size = 0) -> Deal {
  var dealt = List.filled_by(3, seat => known_deal().hopes_of(1 + (seat + shift) % 3))
  dealt.push(hopes_for(wanted[0], [3, 6, 5, 7]))
  Deal(dealt)
}
