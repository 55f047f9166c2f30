import ../talk

// Each room has one client, who's waiting for more.
fn with_rooms(count: Int) -> SharedState<Lobby> {
  var state = empty_lobby(), tx = Tx.for_test()
  for i in 0..count { state.run(edit tx, state.connect(), :join("room{i}", "ann")) }
  shared_state.new(state, Lobby.visit_tables)
}

// Runs a command as a connection's task would, under these limits, and returns what it's told.
fn run_within(limits: tasks.Limits, id: ClientId, command: Command) -> Text {
  tasks.isolated(limits, () => shared_state.change(Shared, (state, tx) => {
    state.run_with_advice(edit tx, id, command) catch _ {}
    state.take_outbox(id).text
  }))
}

test "a long list of rooms is cut short" {
  var state = empty_lobby(), tx = Tx.for_test()
  for i in 0..53 { state.run(edit tx, state.connect(), :join("room{i}", "ann")) }

  lines = state.list_rooms().lines().map(line => "{line}")
  expect lines.size == 51 and lines[50] == "and 3 more"
}

test "the list has the first open rooms by name, in whatever order they opened" (
  count: u8,
  seed: u64,
) {
  var state = empty_lobby(), tx = Tx.for_test(), rng = random.new(seed)
  lines = List.filled_by(count, i => "room{i.zero_pad(3)}: ann")
  var order = List.filled_by(count, i => i)
  rng.shuffle(edit order)
  for i in order {
    state.run(edit tx, state.connect(), :join("room{i.zero_pad(3)}", "ann"))
  }

  expect state.list_rooms() == match count {
    0 => "No room is waiting for players. To open one: join ROOM NAME\n"
    1..=50 => "{lines.join("\n")}\n"
    else => "{lines[..50].join("\n")}\nand {count - 50} more\n"
  }
}

test "asking for the rooms of a crowded server doesn't end the connection"
    with Shared = with_rooms(100_000) {
  expect run_within(talk.options.limits, 1, :rooms).ends_with("and 99950 more\n")
}

// The budget comes to 13 bytes a room, which is too little to keep anything for each.
test "any command fits a connection's share of memory, among many rooms" (
  commands: [(Bool, Command); 8],
) with Shared = with_rooms(20_000) {
  limits = tasks.Limits { memory: talk.options.memory_per_connection }
  for command in [Command.leave, :join("room0", "bob"), :start] {
    expect run_within(limits, 2, command) succeeds
  }

  for (is_ann, command) in commands {
    expect run_within(limits, if is_ann { 1 } else { 2 }, command) succeeds
  }
}
