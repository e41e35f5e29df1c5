test "everyone has each hope once, and every proposal is fought over" (
  headcount: Headcount,
  seed: u64,
) {
  var rng = random.new(seed)
  dealt = deal(headcount, edit rng)
  for hope in Hope.all {
    expect dealt.all(hopes => hopes.has(hope))
    for proposal in 0..proposal_count {
      expect 1 <= dealt.count(hopes => hopes[proposal] == hope) <= 2
    }
  }
}

test "any seat can be dealt any of the twelve sets of hopes" {
  seat = each(0..4)
  var rng = random.new(1), seen = List<Hopes>()
  for _ in 0..200 { seen.push_unique(deal(4, edit rng)[seat]) }
  expect seen.size == 12
}

test "only the hopes that came true score" {
  hopes: Hopes = [:dearest, :liked, :dreaded, :stalled]
  expect score(hopes, [:stands, :stands, :fallen, :deadlocked]) == 21
  expect score(hopes, [:stands, :fallen, :deadlocked, :deadlocked]) == 10
  expect score(hopes, [:deadlocked, :fallen, :stands, :fallen]) == 0
}
