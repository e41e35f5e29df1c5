test "an outbox that nobody empties stops growing, and ends its connection" {
  var state = State { turn_limit: 2m }, tx = Tx.for_test()
  client = state.connect(edit tx)
  for _ in 0..200 { state.run(edit tx, client, :rules) }
  outbox = state.take_outbox(client)
  expect outbox.is_last and outbox.text.ends_with("\n! You fell too far behind.\n")
  expect outbox.text.size < max_outbox_size + 100
}

test "all that seven players can send at once fits in the eighth's outbox" {
  var state = State { turn_limit: 2m }, tx = Tx.for_test()
  listener = state.connect(edit tx)
  state.run(edit tx, listener, :join("Listener", "Oak"))
  for _ in 0..20 {
    crowd = List.filled_by(7, _ => state.connect(edit tx))
    for n, client in crowd {
      state.run(edit tx, client, :join("{n}".repeat(16), "Oak"))
      for _ in 0..12 {
        state.run(edit tx, client, :act(:say("x".repeat(508)))) catch _ {}
      }
    }

    for client in crowd { state.disconnect(edit tx, client) }
  }

  outbox = state.take_outbox(listener)
  expect not outbox.is_last and outbox.text.count(" says: ") == 70
}
