test "an outbox that overflows ends with a goodbye, and grows no further" {
  var state = empty_lobby(), tx = Tx.for_test()
  id = state.connect()
  for _ in 0..200 { state.tell(edit tx, id, "x".repeat(1024)) }

  expect state.take_outbox(id)
    == Outbox { text: "x".repeat(128 << 10) + "You fell too far behind. Goodbye.\n", is_last: true }
}
