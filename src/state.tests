test "an outbox that nobody empties stops growing, and ends its connection" {
  var state = State { turn_limit: 2m }, tx = Tx.for_test()
  client = state.connect(edit tx)
  for _ in 0..200 { state.run(edit tx, client, :rules) }
  outbox = state.take_outbox(client)
  expect outbox.is_last and outbox.text.ends_with("\n! You fell too far behind.\n")
  expect outbox.text.size < max_outbox_size + 100
}
