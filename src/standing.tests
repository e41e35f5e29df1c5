expect judge([]) == []

test "an answer to an objection restores what it knocked down" {
  expect judge([[]]) == [:stands]
  expect judge([[1], []]) == [:fallen, :stands]
  expect judge([[1], [2], []]) == [:stands, :fallen, :stands]
}

test "every objection has to be answered" {
  expect judge([[1, 2], [3], [], []]) == [:fallen, :fallen, :stands, :stands]
}

test "a circle of any length is undecided" {
  size = each(1..7)
  circle = List.filled_by(size, point => List.filled(1, Size((point + 1) % size)))
  expect judge(circle) == List.filled(size, Standing.deadlocked)
}

test "what hangs on a circle is undecided, unless something else knocks it down" {
  expect judge([[1], [2], [1]])[0] == :deadlocked
  expect judge([[1, 3], [2], [1], []]) == [:fallen, :deadlocked, :deadlocked, :stands]
}

test "an outside answer breaks a circle for as long as it stands" {
  expect judge([[1], [0, 2], []]) == [:stands, :fallen, :stands]
  expect judge([[1], [0, 2], [3], []]) == [:deadlocked, :deadlocked, :fallen, :stands]
}
