// The state that all connections share: who is in which room, and what each has yet to be sent.
// A change runs on a draft, so one that's refused or that panics leaves everything as it was.
import random
import shared_state { SharedState, Table, Tx, Visitor }
import tasks
import ./dish { Seat, max_players }
import ./game { Game, Level, Move, Player }
import ./narration
import ./particles { Entry }
import ./protocol { Command, Name }
import ./strategy { Advice, Position }

const max_rooms_listed = 50
const max_outbox_size = 128 << 10  // A client that falls further behind is disconnected.

pub const output_added = tasks.Notify.new()
pub const bot_awaited = tasks.Notify.new()

pub shared port Shared = SharedState<Lobby>

pub type ClientId = Int

// What a client has yet to be sent. If `is_last` is set, its connection ends after that.
pub data Outbox { text: Text = "", is_last: Bool = false }

data Client { outbox: Outbox = Outbox {}, room: Name? = none }
type Kind = person(ClientId) | bot(Level)
data Member { name: Name, kind: Kind }

// A room has a game only until that's over.
type Room { members: List<Member>, game: Game? = none }
  // **No room or game goes on without a person in it.**
  claim any member in @members { member.kind is :person(_) }

pub type Lobby {
  clients: Table<ClientId, Client> = Table(),
  rooms: Table<Name, Room> = Table(),
  next_client: ClientId = 1,
  turn_time: Duration,
  now: MonotonicTime = MonotonicTime.distant_past(),  // the time by the games' clocks
}

pub table Refusal | message: Str {
  already_in_room | "You're already in a room."
  room_full       | "That room is full."
  name_taken      | "Someone in that room has that name."
  not_in_room     | "Join a room first: join ROOM NAME"
  too_few_players | "A game needs at least two players."
  game_under_way  | "That room's game has already started."
  no_game         | "No game is under way. Type start to begin one."
  no_such_bot     | "No computer player here has that name."
}

// Advice takes too long to work out in a change. So a `hint` fails with this, until it's run with
// the advice for the position as it stands.
pub data NeedsAdvice { position: Position }

fn Lobby.visit_tables(edit self, edit visitor: Visitor) {
  @clients.visit(edit visitor)
  @rooms.visit(edit visitor)
}

pub fn new(turn_time: Duration) -> SharedState<Lobby> {
  shared_state.new(Lobby { turn_time }, Lobby.visit_tables)
}

// ## Connections

pub fn Lobby.connect(edit self) -> ClientId {
  id = @next_client
  @next_client += 1
  @clients.put(id, Client {})
  id
}

// It's safe to call this twice, since an interrupted cleanup runs again.
pub fn Lobby.disconnect(edit self, edit tx: Tx, id: ClientId) {
  if @clients.get(id)?.room is not none { @leave(edit tx, id) }
  @clients.remove(id)
}

pub fn Lobby.is_playing(self, id: ClientId) -> Bool {
  @clients.at(id).room is some(room) and @rooms.at(room).game is not none
}

pub fn Lobby.has_output(self, id: ClientId) -> Bool { not @clients.at(id).outbox.text.is_empty() }

pub fn Lobby.take_outbox(edit self, id: ClientId) -> Outbox {
  replace(edit @clients.at_to_edit(id).outbox, Outbox {})
}

pub fn Lobby.tell(edit self, edit tx: Tx, id: ClientId, text: Str) {
  edit outbox = @clients.at_to_edit(id).outbox
  if outbox.is_last { return }
  outbox.is_last = outbox.text.size + text.size > max_outbox_size
  outbox.text.add(if outbox.is_last { "You fell too far behind. Goodbye.\n" } else { text })
  tx.wake_all(output_added.derive(id))
}

fn Lobby.tell_room(edit self, edit tx: Tx, room: Name, text: Str) {
  for id in @rooms.at(room).members.filter_map(member => member.client()) {
    @tell(edit tx, id, text)
  }
}

// ## Commands

pub fn Lobby.run(edit self, edit tx: Tx, id: ClientId, command: Command, advice: Advice? = none) {
  // **No command makes any move but the one that it names, from its sender's own seat.**
  claim before Game.play(running, seat, made, _, _) {
    command == :play(made) and (old self).is_seated(id, running, seat)
  }

  // **Asking for a hint changes no room, game or clock.**
  claim if command is :hint { identical(self, Lobby { ..old self, clients: @clients }) }

  match command {
    :help => @tell(edit tx, id, protocol.help(@turn_time))
    :rooms => @tell(edit tx, id, @list_rooms())
    :join(room, player) => @join(edit tx, id, room, player)
    :bot(level) => @add_bot(edit tx, @room_of(id), level)
    :dismiss(name) => @dismiss(edit tx, @room_of(id), name)
    :start => @start(edit tx, @room_of(id))
    :look(entry) => @tell(edit tx, id, @look(id, entry))
    :hint => @tell(edit tx, id, @hint(id, advice))
    :play(move) => @play(edit tx, id, move)
    :leave => @show_out(edit tx, id, @room_of(id))
    :quit => {
      @tell(edit tx, id, "Goodbye.\n")
      @clients.at_to_edit(id).outbox.is_last = true
    }
  }
}

fn Lobby.room_of(self, id: ClientId) -> Name { @clients.at(id).room else fail Refusal.not_in_room }

// There can be a room for every client, so this keeps only the names that it's going to show.
fn Lobby.list_rooms(self) -> Text {
  var listed = List<Name>(), open_count = 0
  @rooms.each((name, room) => {
    if room.game is not none or room.members.size >= max_players { return }
    open_count += 1
    if listed.get(max_rooms_listed - 1) is some(last) and last < name { return }
    listed.insert(listed.partition_point(earlier => earlier < name), name)
    listed.truncate(max_rooms_listed)
  })

  if listed.is_empty() {
    return "No room is waiting for players. To open one: join ROOM NAME\n"
  }

  var text = ""
  for name in listed { text.add("{name}: {@rooms.at(name).roster()}\n") }

  if open_count > listed.size { text.add("and {open_count - listed.size} more\n") }
  text
}

fn Lobby.join(edit self, edit tx: Tx, id: ClientId, room_name: Name, name: Name) {
  if @clients.at(id).room is not none { fail Refusal.already_in_room }
  member = Member { name, kind: :person(id) }
  if edit @rooms.get_to_edit(room_name) is some(room) {
    room.admit(member)
  } else {
    @rooms.put(room_name, Room { members: [member] })
  }

  @clients.at_to_edit(id).room = room_name
  @announce_arrival(edit tx, room_name, name)
}

fn Room.admit(edit self, take newcomer: Member) {
  if @game is not none { fail Refusal.game_under_way }
  if @members.size >= max_players { fail Refusal.room_full }
  if @has_member(newcomer.name) { fail Refusal.name_taken }
  @members.push(newcomer)
}

fn Lobby.announce_arrival(edit self, edit tx: Tx, room_name: Name, name: Name) {
  room = @rooms.at(room_name)
  news = "{name} joins {room_name}. Here now: {room.roster()}.\n"
  next_step = if room.members.size < 2 {
    "Wait for another player.\n"
  } else {
    "Type start to begin.\n"
  }

  @tell_room(edit tx, room_name, news + next_step)
}

// The client leaves its room, and stays connected.
fn Lobby.show_out(edit self, edit tx: Tx, id: ClientId, room_name: Name) {
  @leave(edit tx, id)
  @tell(edit tx, id, "You leave {room_name}.\n")
}

fn Lobby.leave(edit self, edit tx: Tx, id: ClientId) {
  claim before Game.leave(_, _, now) { now == old @now }

  room_name = @clients.at_to_edit(id).room.take() else panic("the client is in a room")
  people = @rooms.at(room_name).members.count(member => member.kind is :person(_))
  if people == 1 { return @rooms.remove(room_name) }

  edit room = @rooms.at_to_edit(room_name)
  member = room.members.remove(room.index_of(id))
  var news = "{member.name} leaves.\n"
  if edit room.game is some(running) {
    glassing = running.leave(seat_of(running, member), @now)
    news.add(narration.leavers_crystals(running, glassing))
  }

  @tell_room(edit tx, room_name, news)
  @after_game_change(edit tx, room_name)
}

// ## Games

fn Lobby.start(edit self, edit tx: Tx, room_name: Name) {
  claim before Game.new(_, turn_time, now) { turn_time == old @turn_time and now == old @now }

  edit room = @rooms.at_to_edit(room_name)
  if room.game is not none { fail Refusal.game_under_way }
  if room.members.size < 2 { fail Refusal.too_few_players }

  players = room.members.map(member => Player { name: member.name, level: member.level() })
  room.game = Game.new(players, @turn_time, @now)
  news = "The game begins. The order of play is {room.roster()}.\n"
  room.members.push(room.members.remove(0))  // Someone else goes first next time.
  @tell_room(edit tx, room_name, news)
  @after_game_change(edit tx, room_name)
}

// Where a client is playing.
data Place { room_name: Name, running: read Game, seat: Seat }

fn Lobby.place_of(self, id: ClientId) -> Place {
  room_name = @room_of(id)
  room = @rooms.at(room_name)
  running = room.game else fail Refusal.no_game
  Place { room_name, running, seat: seat_of(running, room.members[room.index_of(id)]) }
}

fn Lobby.look(self, id: ClientId, entry: Entry) -> Text {
  Place { running, seat, .. } = @place_of(id)
  if entry is :only(inlet) { game.check_open(running.dish, inlet) }
  narration.current_map(running, entry) + narration.prompt(running, seat, @now)
}

fn Lobby.hint(self, id: ClientId, advice: Advice?) -> Text {
  // **A hint is for the asker's own seat, on their turn, in the dish as it stands.**
  claim before narration.hint(given) { @is_to_move_in(id, given.position) }

  Place { running, seat, .. } = @place_of(id)
  running.check_turn(seat, @now)

  position = Position { dish: running.dish, seat }
  if advice is some(given) and given.position == position {
    return narration.hint(given) + narration.prompt(running, seat, @now)
  }

  fail NeedsAdvice { position }
}

spec fn Lobby.is_to_move_in(self, id: ClientId, position: Position) -> Bool {
  name = @clients.get(id)?.room else return false
  running = @rooms.get(name)?.game else return false
  @is_seated(id, running, position.seat)
    and position.seat == running.turn % running.players.size
    and position.dish == running.dish
}

spec fn Lobby.is_seated(self, id: ClientId, running: Game, seat: Seat) -> Bool {
  name = @clients.get(id)?.room else return false
  room = @rooms.get(name) else return false
  identical(room.game, running) and seat < running.players.size and any member in room.members {
    member.client() == id and member.name == running.players[seat].name
  }
}

fn Lobby.play(edit self, edit tx: Tx, id: ClientId, move: Move) {
  // **A client can move only in its own room's game, and only as the player who has its name.**
  claim before Game.play(running, seat, made, now, _) {
    made == move and now == old @now and (old self).is_seated(id, running, seat)
  }

  claim Game.miss_turn never called

  Place { room_name, seat, .. } = @place_of(id)
  @run_turn(edit tx, room_name, seat, move)
}

// Runs a person's or a computer player's turn, and tells the room. A missed turn has no move.
fn Lobby.run_turn(edit self, edit tx: Tx, room_name: Name, seat: Seat, move: Move?) {
  proved require move is not none or @is_first_miss(room_name, seat)

  // **The turn that's told is the one that was just run,** with the forecast that its release had.
  claim before narration.turn(_, told_seat, told_move, told) {
    if told_move is none {
      last Game.miss_turn(_, misser, _, _) returned report
        and misser == told_seat
        and identical(report, told)
    } else {
      last Game.play(_, mover, made, _, _) returned report
        and mover == told_seat
        and made == told_move
        and identical(report, told)
    }
  }

  edit running = @rooms.at_to_edit(room_name).game else panic("a turn is in a game")
  var rng = fresh_rng()
  report = if move is some(made) {
    running.play(seat, made, @now, edit rng)
  } else {
    running.miss_turn(seat, @now, edit rng)
  }

  news = narration.turn(running, seat, move, report)
  @tell_room(edit tx, room_name, news)
  @after_game_change(edit tx, room_name)
}

// Each release gets a fresh seed, so watching earlier ones doesn't help to predict it.
pub fn fresh_rng() -> random.Rng { random.new(Random.bytes(8).load_le64(0)) }

// All that has to follow a game's start, a turn or a leaving: the room is shown the map, a computer
// player is woken for its turn, and a game that's over is cleared away.
fn Lobby.after_game_change(edit self, edit tx: Tx, room_name: Name) {
  room = copy @rooms.at(room_name)
  running = room.game else return
  @show_map(edit tx, room.members, running)
  if running.level_to_move() is not none { tx.wake_all(bot_awaited) }
  if running.ending() is not none { @rooms.at_to_edit(room_name).game = none }
}

// Each person gets the map, and a prompt of their own.
fn Lobby.show_map(edit self, edit tx: Tx, members: [Member], running: Game) {
  map = narration.current_map(running, :any_inlet)
  for member in members {
    id = member.client() else continue
    @tell(edit tx, id, map + narration.prompt(running, seat_of(running, member), @now))
  }
}

fn seat_of(running: Game, member: Member) -> Seat {
  running.players.find_where(player => player.name == member.name)
    else panic("nobody joins a room during its game")
}

fn Room.index_of(self, id: ClientId) -> Size {
  @members.find_where(member => member.client() == id)
    else panic("a client is a member of its room")
}

fn Room.client_named(self, name: Str) -> ClientId {
  @members.first_where(member => member.name == name)?.client()
    else panic("a player who hasn't left is a member")
}

fn Room.has_member(self, name: Str) -> Bool { @members.any(member => member.name == name) }

fn Room.roster(self) -> Text { @members.map(member => member.name).join(", ") }

fn Member.client(self) -> ClientId? {
  if @kind is :person(id) { id } else { none }
}

fn Member.level(self) -> Level? {
  if @kind is :bot(level) { level } else { none }
}

// ## Computer players

fn Lobby.add_bot(edit self, edit tx: Tx, room_name: Name, level: Level) {
  edit room = @rooms.at_to_edit(room_name)
  var number = 1
  while room.has_member("{level.name}{number}") { number += 1 }

  name: Name = "{level.name}{number}"
  room.admit(Member { name, kind: :bot(level) })
  @announce_arrival(edit tx, room_name, name)
}

fn Lobby.dismiss(edit self, edit tx: Tx, room_name: Name, name: Str) {
  edit room = @rooms.at_to_edit(room_name)
  if room.game is not none { fail Refusal.game_under_way }
  at = room.members.find_where(member => member.name == name and member.kind is :bot(_))
    else fail Refusal.no_such_bot

  member = room.members.remove(at)
  @tell_room(edit tx, room_name, "{member.name} leaves.\n")
}

pub fn Lobby.rooms_awaiting_bots(self) -> List<Name> {
  @rooms.keys_where((_, room) => room.game?.level_to_move() is not none)
}

// All that a computer player is told when it has to move.
pub data BotTurn { level: Level, position: Position }

pub fn Lobby.bot_turn(self, room_name: Name) -> BotTurn? {
  running = try @rooms.get(room_name)?.game
  seat = try running.to_move()
  BotTurn { level: try running.level_to_move(), position: Position { dish: running.dish, seat } }
}

// Makes the move that was chosen for this turn, unless its game has gone in the meantime.
pub fn Lobby.play_bot(edit self, edit tx: Tx, room_name: Name, turn: BotTurn, move: Move) {
  // **It makes one move at most, and only as a computer player, in the dish that it chose for.**
  claim Game.play.calls.size <= 1
  claim before Game.play(running, seat, made, now, _) {
    running.players[seat].level == turn.level
      and turn.position == Position { dish: running.dish, seat }
      and made == move
      and now == old @now
  }

  claim Game.miss_turn never called

  if @bot_turn(room_name) != turn { return }
  @run_turn(edit tx, room_name, turn.position.seat, move) catch _ {
    panic("a chosen move is legal")
  }
}

// ## Clocks

pub fn Lobby.set_time(edit self, now: MonotonicTime) { @now = now }

pub fn Lobby.overdue_rooms(self) -> List<Name> {
  @rooms.keys_where((_, room) => room.is_overdue(@now))
}

fn Room.is_overdue(self, now: MonotonicTime) -> Bool {
  @game is some(running) and running.is_overdue(now)
}

// Ends the turn in this client's game, if its time is up.
pub fn Lobby.catch_up(edit self, edit tx: Tx, id: ClientId) {
  if @clients.get(id)?.room is some(room_name) { @end_overdue_turn(edit tx, room_name) }
}

// It's this person's turn, their time is up, and they didn't miss their turn before.
spec fn Lobby.is_first_miss(self, room_name: Name, seat: Seat) -> Bool {
  running = @rooms.get(room_name)?.game else return false
  player = running.players.get(seat) else return false
  not running.is_over()
    and seat == running.turn % running.players.size
    and @now >= running.deadline
    and player.level is none
    and not player.missed_last_turn
}

spec fn Lobby.is_out_of_time_again(self, id: ClientId, room_name: Name) -> Bool {
  room = @rooms.get(room_name) else return false
  running = room.game else return false
  player = running.players[running.turn % running.players.size]
  @now >= running.deadline
    and player.missed_last_turn
    and any member in room.members { member.client() == id and member.name == player.name }
}

// Does nothing unless the room has a game whose turn has run out of time.
pub fn Lobby.end_overdue_turn(edit self, edit tx: Tx, room_name: Name) {
  // **The clock puts out only a player whose time is up, and who missed their turn before too.**
  claim before Lobby.show_out(_, _, id, left_room) {
    left_room == room_name and (old self).is_out_of_time_again(id, room_name)
  }

  // It ends one turn at most, and makes no move for anyone.
  claim Game.miss_turn.calls.size + Lobby.show_out.calls.size <= 1
  claim before Game.miss_turn(_, _, now, _) { now == old @now }
  claim Game.play never called

  room = @rooms.at(room_name)
  if not room.is_overdue(@now) { return }
  running = room.game else panic("an overdue room has a game")
  seat = running.to_move() else panic("a game that's over is cleared away")
  player = running.players[seat]
  if player.missed_last_turn {
    id = room.client_named(player.name)
    news = "\n{player.name} runs out of time again.\n"
    @tell_room(edit tx, room_name, news)
    return @show_out(edit tx, id, room_name)
  }

  @run_turn(edit tx, room_name, seat, none) catch _ { panic("only a move can be refused") }
}
