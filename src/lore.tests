import ./debate { Tactic }

test "the same play twice gets different words" {
  argument = Argument {
    speaker: 0,
    tactic: each(Tactic.evidence, Tactic.quarrel),
    target: each(0, 4),
  }

  expect words_for(argument, [], topics) != words_for(argument, [argument], topics)
}
