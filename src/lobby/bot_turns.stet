// What src/bots asks of the lobby: which computer players are due to move, and to make their moves.
part of lobby

pub const bot_awaited = tasks.Notify.new()

// All that a computer player is told when it has to move.
pub data BotTurn { level: Level, position: Position }

pub fn Lobby.rooms_awaiting_bots(self) -> List<Name> {
  @rooms.keys_where((_, room) => room.game?.level_to_move() is not none)
}

pub fn Lobby.bot_turn(self, room_name: Name) -> BotTurn? {
  running = try @rooms.get(room_name)?.game
  seat = try running.to_move()
  BotTurn { level: try running.level_to_move(), position: Position { dish: running.dish, seat } }
}

// Makes the move that was chosen for this turn, unless its game has gone in the meantime.
pub fn Lobby.play_bot(edit self, edit tx: Tx, room_name: Name, turn: BotTurn, move: Move) {
  // **It makes one move at most, and only as a computer player, in the dish that it chose for.**
  claim Game.play.calls.size <= 1
  claim before Game.play(running, seat, made, now, _) {
    running.players[seat].level == turn.level
      and turn.position == Position { dish: running.dish, seat }
      and made == move
      and now == old @now
  }

  claim Game.miss_turn never called

  if @bot_turn(room_name) != turn { return }
  @run_turn(edit tx, room_name, turn.position.seat, move) catch _ {
    panic("a chosen move is legal")
  }
}
