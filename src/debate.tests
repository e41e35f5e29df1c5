fn debate_of(plays: [(Tactic, Size)]) -> Debate {
  var debate = Debate {}
  for (tactic, target) in plays { debate.add(Argument { speaker: 0, tactic, target }) }
  debate
}

// How proposals 0 and 1 stand after these plays. The first argument is point 4.
fn first_two(plays: [(Tactic, Size)]) -> (Standing, Standing) {
  standings = debate_of(plays).standings()
  (standings[0], standings[1])
}

test "evidence knocks a proposal down until it's answered" {
  expect first_two([(:evidence, 0)]) == (:fallen, :stands)
  expect first_two([(:evidence, 0), (:evidence, 4)]) == (:stands, :stands)
}

test "a quarrel deadlocks, until evidence settles it either way" {
  expect first_two([(:evidence, 0), (:quarrel, 4)]).0 == :deadlocked
  expect first_two([(:evidence, 0), (:quarrel, 4), (:evidence, 4)]).0 == :stands
  expect first_two([(:evidence, 0), (:quarrel, 4), (:evidence, 5)]).0 == :fallen
}

test "a bargain makes its target share the fate of the other proposal" {
  expect first_two([(:bargain(1), 0)]) == (:stands, :stands)
  expect first_two([(:bargain(1), 0), (:evidence, 1)]) == (:fallen, :fallen)
  expect first_two([(:bargain(1), 0), (:quarrel, 1)]) == (:deadlocked, :deadlocked)
}

test "two bargains that wait on each other make a circle" {
  expect first_two([(:bargain(1), 0), (:bargain(0), 1)]) == (:deadlocked, :deadlocked)
}

test "an argument can't object to itself, or to one that's still to come" {
  expect debate_of([(:evidence, each(4, 5))]) fails :no_such_point
}

expect debate_of([(:bargain(0), 0)]) fails :bargain_with_itself
