test "the stick only goes to someone who hasn't had it this round" {
  var stick = Stick(4, 2)
  stick.hand_to(0)
  expect stick.candidates() == [1, 3]
  expect stick.hand_to(2) fails :already_heard
  expect stick.hand_to(0) fails :keeping_stick
  expect stick.holder() == 0
}

test "the last speaker chooses anyone else to open the next round" {
  var stick = Stick(4, 0)
  for seat in 1..4 { stick.hand_to(seat) }
  expect stick.round() == 1 and stick.candidates() == [0, 1, 2]
  stick.hand_to(2)
  expect stick.round() == 2 and stick.candidates() == [0, 1, 3]
}
