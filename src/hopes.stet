// What each villager secretly wants, and what it's worth.
import random { Rng }
import ./debate { proposal_count }
import ./standing { Standing }
import ./stick { Headcount }

pub type Points = u8 where it > 0
pub data Hope { wants: Standing, points: Points }

// One villager's hope for each proposal.
pub type Hopes = [Hope; proposal_count]

// Everyone plays for these points. No two choices of them add up to the same score.
const stakes: [Points; proposal_count] = [7, 6, 5, 3]

// The result that's wanted for each proposal.
type Pattern = [Standing; proposal_count]

// No rotation of one of these is the same as any other.
const patterns: [Pattern; 3] = [
  [:stands, :stands, :fallen, :deadlocked],
  [:stands, :stands, :deadlocked, :fallen],
  [:stands, :fallen, :stands, :deadlocked],
]

spec fn all_differ(dealt: [Hopes]) -> Bool {
  dealt.all_distinct(hopes => (hopes[0].wants, hopes[1].wants, hopes[2].wants, hopes[3].wants))
}

spec fn has_fair_points(hopes: Hopes) -> Bool {
  every points in [7, 6, 5, 3] {
    any hope in hopes { hope.points == points }
  }
}

// The hopes at one table. Other modules can only read them through `hopes_of`, and main.stet says
// who may call that.
pub type Deal { by_seat: List<Hopes> }
  // No two villagers hope for the same results.
  claim all_differ(@by_seat)

  // Everyone plays for 7, 6, 5 and 3 points.
  claim every hopes in @by_seat { has_fair_points(hopes) }

pub fn Deal.new(take by_seat: List<Hopes>) -> Deal {
  proved require all_differ(by_seat)
  proved require every hopes in by_seat { has_fair_points(hopes) }

  Deal { by_seat }
}

// The hopes have a generator of their own, so that nothing public can give them away.
pub fn Deal.draw(headcount: Headcount) -> Deal {
  claim result.headcount() == headcount

  var rng = random.new(Random.bytes(8).load_le64(0))
  Deal(deal(headcount, edit rng))
}

pub fn Deal.headcount(self) -> Size { @by_seat.size }

pub fn Deal.hopes_of(self, seat: Size) -> Hopes {
  // Nobody is handed another seat's hopes.
  claim every owner, hopes in @by_seat { (result == hopes) == (owner == seat) }

  @by_seat[seat]
}

pub fn deal(headcount: Headcount, edit rng: Rng) -> List<Hopes> {
  claim result.size == headcount

  // No two villagers hope for the same results, and all play for the same points.
  claim all_differ(result)
  claim every hopes in result { has_fair_points(hopes) }

  results = deal_results(headcount, edit rng)
  var dealt = List<Hopes>()
  for seat, wanted in results {
    invariant dealt.size == seat and every hopes in dealt { has_fair_points(hopes) }
    invariant every earlier, hopes in dealt { hopes_are_for(hopes, results[earlier]) }

    dealt.push(spread_points(wanted, edit rng))
  }

  dealt
}

// Deals all the rotations of one pattern before any of the next, so that every proposal has
// friends, enemies and someone who would stall it.
fn deal_results(headcount: Headcount, edit rng: Rng) -> List<Pattern> {
  claim result.size == headcount
  claim result.all_distinct(wanted => (wanted[0], wanted[1], wanted[2], wanted[3]))

  first = rng.below(patterns.size)
  shift = rng.below(proposal_count)
  var dealt = List.filled_by(
    headcount,
    n => rotate(patterns[(first + n / proposal_count) % patterns.size], n + shift),
  )
  rng.shuffle(edit dealt)
  dealt
}

fn rotate(pattern: Pattern, steps: Size) -> Pattern {
  var wanted = pattern
  for at in 0..proposal_count { wanted[at] = pattern[(at + steps) % proposal_count] }
  wanted
}

spec fn hopes_are_for(hopes: Hopes, wanted: Pattern) -> Bool {
  every at, hope in hopes { hope.wants == wanted[at] }
}

// Each villager's points have an order of their own, which makes ties rarer.
fn spread_points(wanted: Pattern, edit rng: Rng) -> Hopes {
  claim has_fair_points(result) and hopes_are_for(result, wanted)

  var points = stakes
  rng.shuffle(edit points)
  hopes_for(wanted, points)
}

pub fn hopes_for(wanted: [Standing; proposal_count], points: [Points; proposal_count]) -> Hopes {
  [
    Hope { wants: wanted[0], points: points[0] },
    Hope { wants: wanted[1], points: points[1] },
    Hope { wants: wanted[2], points: points[2] },
    Hope { wants: wanted[3], points: points[3] },
  ]
}

// `standings` begins with the proposals' results.
pub fn score(hopes: Hopes, standings: [Standing]) -> Int {
  require standings.size >= proposal_count
  claim result == range_list(0, proposal_count)
    .sum(at => if standings[at] == hopes[at].wants { Int(hopes[at].points) } else { 0 })

  // Nobody scores for nothing, or goes unrewarded for a hope that came true.
  claim (result > 0) == any at in 0..proposal_count { standings[at] == hopes[at].wants }

  var total = 0
  for at, hope in hopes {
    if standings[at] == hope.wants { total += hope.points }
  }

  total
}
