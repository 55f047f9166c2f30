// A room's game: starting it, what its players ask of it, and what follows each turn.
part of lobby

// Advice takes too long to work out in a change. So a `hint` fails with this, until it's run with
// the advice for the position as it stands.
pub data NeedsAdvice { position: Position }

// Where a client is playing.
data Place { room_name: Name, running: read Game, seat: Seat }

fn Lobby.place_of(self, id: ClientId) -> Place {
  room_name = @room_of(id)
  room = @rooms.at(room_name)
  running = room.game else fail Refusal.no_game
  Place { room_name, running, seat: seat_of(running, room.members[room.index_of(id)]) }
}

fn seat_of(running: Game, member: Member) -> Seat {
  running.players.find_where(player => player.name == member.name)
    else panic("nobody joins a room during its game")
}

pub fn Lobby.is_playing(self, id: ClientId) -> Bool {
  @clients.at(id).room is some(room) and @rooms.at(room).game is not none
}

spec fn Lobby.is_seated(self, id: ClientId, running: Game, seat: Seat) -> Bool {
  name = @clients.get(id)?.room else return false
  room = @rooms.get(name) else return false
  identical(room.game, running) and seat < running.players.size and any member in room.members {
    member.client() == id and member.name == running.players[seat].name
  }
}

spec fn Lobby.is_to_move_in(self, id: ClientId, position: Position) -> Bool {
  name = @clients.get(id)?.room else return false
  running = @rooms.get(name)?.game else return false
  @is_seated(id, running, position.seat)
    and position.seat == running.turn % running.players.size
    and position.dish == running.dish
}

// ## Commands

fn Lobby.start(edit self, edit tx: Tx, room_name: Name) {
  claim before Game.new(_, turn_time, now) { turn_time == old @turn_time and now == old @now }

  edit room = @rooms.at_to_edit(room_name)
  if room.game is not none { fail Refusal.game_under_way }
  if room.members.size < 2 { fail Refusal.too_few_players }

  players = room.members.map(member => Player { name: member.name, level: member.level() })
  room.game = Game.new(players, @turn_time, @now)
  news = "The game begins. The order of play is {room.roster()}.\n"
  room.members.push(room.members.remove(0))  // Someone else goes first next time.
  @tell_room(edit tx, room_name, news)
  @after_game_change(edit tx, room_name)
}

fn Lobby.look(self, id: ClientId, entry: Entry) -> Text {
  Place { running, seat, .. } = @place_of(id)
  if entry is :only(inlet) { game.check_open(running.dish, inlet) }
  narration.current_map(running, entry) + narration.prompt(running, seat, @now)
}

fn Lobby.hint(self, id: ClientId, advice: Advice?) -> Text {
  // **A hint is for the asker's own seat, on their turn, in the dish as it stands.**
  claim before narration.hint(given) { @is_to_move_in(id, given.position) }

  Place { running, seat, .. } = @place_of(id)
  running.check_turn(seat, @now)

  position = Position { dish: running.dish, seat }
  if advice is some(given) and given.position == position {
    return narration.hint(given) + narration.prompt(running, seat, @now)
  }

  fail NeedsAdvice { position }
}

fn Lobby.play(edit self, edit tx: Tx, id: ClientId, move: Move) {
  // **A client can move only in its own room's game, and only as the player who has its name.**
  claim before Game.play(running, seat, made, now, _) {
    made == move and now == old @now and (old self).is_seated(id, running, seat)
  }

  claim Game.miss_turn never called

  Place { room_name, seat, .. } = @place_of(id)
  @run_turn(edit tx, room_name, seat, move)
}

// ## Turns

// Runs a person's or a computer player's turn, and tells the room. A missed turn has no move.
fn Lobby.run_turn(edit self, edit tx: Tx, room_name: Name, seat: Seat, move: Move?) {
  proved require move is not none or @is_first_miss(room_name, seat)

  // **The turn that's told is the one that was just run,** with the forecast that its release had.
  claim before narration.turn(_, told_seat, told_move, told) {
    if told_move is none {
      last Game.miss_turn(_, misser, _, _) returned report
        and misser == told_seat
        and identical(report, told)
    } else {
      last Game.play(_, mover, made, _, _) returned report
        and mover == told_seat
        and made == told_move
        and identical(report, told)
    }
  }

  edit running = @rooms.at_to_edit(room_name).game else panic("a turn is in a game")
  var rng = fresh_rng()
  report = if move is some(made) {
    running.play(seat, made, @now, edit rng)
  } else {
    running.miss_turn(seat, @now, edit rng)
  }

  news = narration.turn(running, seat, move, report)
  @tell_room(edit tx, room_name, news)
  @after_game_change(edit tx, room_name)
}

// Each release gets a fresh seed, so watching earlier ones doesn't help to predict it.
pub fn fresh_rng() -> random.Rng { random.new(Random.bytes(8).load_le64(0)) }

// All that has to follow a game's start, a turn or a leaving: the room is shown the map, a computer
// player is woken for its turn, and a game that's over is cleared away.
fn Lobby.after_game_change(edit self, edit tx: Tx, room_name: Name) {
  room = copy @rooms.at(room_name)
  running = room.game else return
  @show_map(edit tx, room.members, running)
  if running.level_to_move() is not none { tx.wake_all(bot_awaited) }
  if running.ending() is not none { @rooms.at_to_edit(room_name).game = none }
}

// Each person gets the map, and a prompt of their own.
fn Lobby.show_map(edit self, edit tx: Tx, members: [Member], running: Game) {
  map = narration.current_map(running, :any_inlet)
  for member in members {
    id = member.client() else continue
    @tell(edit tx, id, map + narration.prompt(running, seat_of(running, member), @now))
  }
}
