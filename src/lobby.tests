type Who = Int where 0 <= it < 5
type Step = send(Who, Action) | reconnect(Who)
type Action = join(is_lab: Bool) | start | look | inlet(dish.Inlet) | leave | rooms

fn command_for(who: Who, action: Action) -> Command {
  match action {
    :join(is_lab) => :join(if is_lab { "lab" } else { "attic" }, "p{who}")
    :start => :start
    :look => :look(:any_inlet)
    :inlet(inlet) => :play(:inlet(inlet))
    :leave => :leave
    :rooms => :rooms
  }
}

fn Lobby.expect_consistent(self) {
  for name in @rooms.keys() {
    room = @rooms.at(name)
    expect 1 <= room.members.size <= 4
    expect room.members.all(member => @clients.at(member.client).room == name)
    if room.game is some(running) {
      seat = running.to_move() else panic("a game that's over is cleared away")
      expect room.members.any(member => member.name == running.players[seat].name)
      expect room.members.size == running.players.count(player => not player.has_left)
    }
  }
}

test "however clients come and go, no game waits for one who has gone" (steps: List<Step>) {
  var state = Lobby {}, tx = Tx.for_test()
  var ids = List.filled_by(5, _ => state.connect())

  // Starting in mid-game lets a few steps reach the cases that matter.
  for who in 0..3 { state.run(edit tx, ids[who], command_for(who, :join(true))) }
  state.run(edit tx, ids[0], :start)

  for step in steps {
    match step {
      :send(who, action) => state.run(edit tx, ids[who], command_for(who, action)) catch _ {}
      :reconnect(who) => {
        state.disconnect(edit tx, ids[who])
        ids[who] = state.connect()
      }
    }

    state.expect_consistent()
  }

  for id in ids + ids { state.disconnect(edit tx, id) }
  expect state.rooms.is_empty() and state.clients.is_empty()
}

test "an outbox that overflows ends with a goodbye, and grows no further" {
  var state = Lobby {}, tx = Tx.for_test()
  id = state.connect()
  for _ in 0..200 { state.tell(edit tx, id, "x".repeat(1024)) }

  expect state.take_outbox(id)
    == Outbox { text: "x".repeat(128 << 10) + "You fell too far behind. Goodbye.\n", is_last: true }
}

test "a long list of rooms is cut short" {
  var state = Lobby {}, tx = Tx.for_test()
  for i in 0..53 { state.run(edit tx, state.connect(), :join("room{i}", "ann")) }

  lines = state.list_rooms().lines().map(line => "{line}")
  expect lines.size == 51 and lines[50] == "and 3 more"
}
