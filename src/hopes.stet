// What each villager secretly wants, and what it's worth.
import arrays
import random { Rng }
import ./debate { proposal_count }
import ./standing { Standing }
import ./stick { Headcount }

pub data Hope { wants: Standing, points: u8 }

// One villager's hope for each proposal.
pub type Hopes = [Hope; proposal_count]

// Everyone plays for these points. No two choices of them add up to the same score.
const stakes: [u8; proposal_count] = [7, 6, 5, 3]

// The result that's wanted for each proposal.
type Pattern = [Standing; proposal_count]

// No rotation of one of these is the same as any other.
const patterns: [Pattern; 3] = [
  [:stands, :stands, :fallen, :deadlocked],
  [:stands, :stands, :deadlocked, :fallen],
  [:stands, :fallen, :stands, :deadlocked],
]

pub spec fn all_differ(dealt: [Hopes]) -> Bool {
  dealt.all_distinct(hopes => (hopes[0].wants, hopes[1].wants, hopes[2].wants, hopes[3].wants))
}

// The hopes at one table. Other modules can only read them through `hopes_of`, and main.stet says
// who may call that.
pub type Deal { by_seat: List<Hopes> }
  // No two villagers hope for the same results.
  claim all_differ(@by_seat)

pub fn Deal.new(take by_seat: List<Hopes>) -> Deal {
  proved require all_differ(by_seat)

  Deal { by_seat }
}

// The hopes have a generator of their own, so that nothing public can give them away.
pub fn Deal.draw(headcount: Headcount) -> Deal {
  claim result.headcount() == headcount

  var rng = random.new(Random.bytes(8).load_le64(0))
  Deal(deal(headcount, edit rng))
}

pub fn Deal.headcount(self) -> Size { @by_seat.size }

pub fn Deal.hopes_of(self, seat: Size) -> Hopes {
  // Nobody is handed another seat's hopes.
  claim every owner, hopes in @by_seat { (result == hopes) == (owner == seat) }

  @by_seat[seat]
}

// Deals all the rotations of one pattern before any of the next, so that every proposal has
// friends, enemies and someone who would stall it.
pub fn deal(headcount: Headcount, edit rng: Rng) -> List<Hopes> {
  claim result.size == headcount

  // No two villagers hope for the same results.
  claim all_differ(result)

  first = rng.below(patterns.size)
  shift = rng.below(proposal_count)
  var dealt = List.filled_by(headcount, n => {
    wanted = rotate(patterns[(first + n / proposal_count) % patterns.size], n + shift)
    spread_points(wanted, edit rng)
  })

  rng.shuffle(edit dealt)
  dealt
}

fn rotate(pattern: Pattern, steps: Size) -> Pattern {
  var wanted = pattern
  for at in 0..proposal_count { wanted[at] = pattern[(at + steps) % proposal_count] }
  wanted
}

// Each villager's points have an order of their own, which makes ties rarer.
fn spread_points(wanted: Pattern, edit rng: Rng) -> Hopes {
  var points = stakes
  rng.shuffle(edit points)
  hopes_for(wanted, points)
}

pub fn hopes_for(wanted: [Standing; proposal_count], points: [u8; proposal_count]) -> Hopes {
  arrays.map([0, 1, 2, 3], at => Hope { wants: wanted[at], points: points[at] })
}

// `standings` begins with the proposals' results.
pub fn score(hopes: Hopes, standings: [Standing]) -> Int {
  require standings.size >= proposal_count
  claim result == range_list(0, proposal_count)
    .sum(at => if standings[at] == hopes[at].wants { Int(hopes[at].points) } else { 0 })

  // Nobody scores for nothing, or goes unrewarded for a hope that came true.
  claim (result > 0) == any at in 0..proposal_count { standings[at] == hopes[at].wants }

  var total = 0
  for at, hope in hopes {
    if standings[at] == hope.wants { total += hope.points }
  }

  total
}
