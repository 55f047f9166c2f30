// What src/timekeeper asks of the lobby: to note the time, and to end the turns that are overdue.
part of lobby

pub fn Lobby.set_time(edit self, now: MonotonicTime) { @now = now }

pub fn Lobby.overdue_rooms(self) -> List<Name> {
  @rooms.keys_where((_, room) => room.is_overdue(@now))
}

fn Room.is_overdue(self, now: MonotonicTime) -> Bool {
  @game is some(running) and running.is_overdue(now)
}

// Ends the turn in this client's game, if its time is up.
pub fn Lobby.catch_up(edit self, edit tx: Tx, id: ClientId) {
  if @clients.get(id)?.room is some(room_name) { @end_overdue_turn(edit tx, room_name) }
}

// Does nothing unless the room has a game whose turn has run out of time.
pub fn Lobby.end_overdue_turn(edit self, edit tx: Tx, room_name: Name) {
  // **The clock puts out only a player whose time is up, and who missed their turn before too.**
  claim before Lobby.show_out(_, _, id, left_room) {
    left_room == room_name and (old self).is_out_of_time_again(id, room_name)
  }

  // It ends one turn at most, and makes no move for anyone.
  claim Game.miss_turn.calls.size + Lobby.show_out.calls.size <= 1
  claim before Game.miss_turn(_, _, now, _) { now == old @now }
  claim Game.play never called

  room = @rooms.at(room_name)
  if not room.is_overdue(@now) { return }
  running = room.game else panic("an overdue room has a game")
  seat = running.to_move() else panic("a game that's over is cleared away")
  player = running.players[seat]
  if player.missed_last_turn {
    id = room.client_named(player.name)
    news = "\n{player.name} runs out of time again.\n"
    @tell_room(edit tx, room_name, news)
    return @show_out(edit tx, id, room_name)
  }

  @run_turn(edit tx, room_name, seat, none) catch _ { panic("only a move can be refused") }
}

// It's this person's turn, their time is up, and they didn't miss their turn before.
spec fn Lobby.is_first_miss(self, room_name: Name, seat: Seat) -> Bool {
  running = @rooms.get(room_name)?.game else return false
  player = running.players.get(seat) else return false
  not running.is_over()
    and seat == running.turn % running.players.size
    and @now >= running.deadline
    and player.level is none
    and not player.missed_last_turn
}

spec fn Lobby.is_out_of_time_again(self, id: ClientId, room_name: Name) -> Bool {
  room = @rooms.get(room_name) else return false
  running = room.game else return false
  player = running.players[running.turn % running.players.size]
  @now >= running.deadline
    and player.missed_last_turn
    and any member in room.members { member.client() == id and member.name == player.name }
}
