fn results_wanted(hopes: Hopes) -> List<Standing> { hopes.map(hope => hope.wants) }

test "everyone has the same kinds of hope and points, and every proposal is fought over" (
  headcount: Headcount,
  seed: u64,
) {
  var rng = random.new(seed)
  dealt = deal(headcount, edit rng)
  expect dealt.all(hopes => hopes.map(hope => hope.points).sorted() == [3, 5, 6, 7])
  for (standing, times) in [(Standing.stands, 2), (Standing.fallen, 1), (Standing.deadlocked, 1)] {
    expect dealt.all(hopes => hopes.count(hope => hope.wants == standing) == times)
    for proposal in 0..proposal_count {
      expect times <= dealt.count(hopes => hopes[proposal].wants == standing) <= 2 * times
    }
  }
}

test "any seat can be dealt any of the twelve sets of results" {
  seat = each(0..4)
  var rng = random.new(1), seen = List<List<Standing>>()
  for _ in 0..200 { seen.push_unique(results_wanted(deal(4, edit rng)[seat])) }
  expect seen.size == 12
}

test "every order of points is as likely, whatever results are wanted" {
  var rng = random.new(1), counts = Map<(List<Standing>, List<u8>), Int>()
  for _ in 0..12 * 24 * 100 {
    for hopes in deal(4, edit rng) {
      counts.increment((results_wanted(hopes), hopes.map(hope => hope.points)))
    }
  }

  // Each is expected 400 times, and this allows five standard deviations.
  expect counts.size == 12 * 24 and counts.all((_, count) => 300 <= count <= 500)
}

test "a seat's deadlock is worth each amount as often, whatever it's worth to another" {
  headcount = each(4, 8)
  var rng = random.new(1), counts = Map<(Size, u8, Size, u8), Int>()
  for _ in 0..16 * 400 {
    worths = deal(headcount, edit rng)
      .map(hopes => hopes.first_where(hope => hope.wants is :deadlocked)?.points else 0)
    for seat, mine in worths {
      for other, theirs in worths[..seat] { counts.increment((seat, mine, other, theirs)) }
    }
  }

  expect counts.size == 16 * headcount * (headcount - 1) / 2
  expect counts.all((_, count) => 300 <= count <= 500)
}

test "only the hopes that came true score" {
  hopes = hopes_for([:stands, :stands, :fallen, :deadlocked], [7, 5, 6, 3])
  expect score(hopes, [:stands, :stands, :fallen, :deadlocked]) == 21
  expect score(hopes, [:stands, :fallen, :deadlocked, :deadlocked]) == 10
  expect score(hopes, [:deadlocked, :fallen, :stands, :fallen]) == 0
}
