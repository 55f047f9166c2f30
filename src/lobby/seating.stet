// Who is in which room: how people and computer players come and go.
part of lobby

const max_rooms_listed = 50

type Kind = person(ClientId) | bot(Level)
data Member { name: Name, kind: Kind }

// A room has a game only until that's over.
type Room { members: List<Member>, game: Game? = none }
  // **No room or game goes on without a person in it.**
  claim any member in @members { member.kind is :person(_) }

fn Member.client(self) -> ClientId? {
  if @kind is :person(id) { id } else { none }
}

fn Member.level(self) -> Level? {
  if @kind is :bot(level) { level } else { none }
}

fn Room.index_of(self, id: ClientId) -> Size {
  @members.find_where(member => member.client() == id)
    else panic("a client is a member of its room")
}

fn Room.client_named(self, name: Str) -> ClientId {
  @members.first_where(member => member.name == name)?.client()
    else panic("a player who hasn't left is a member")
}

fn Room.has_member(self, name: Str) -> Bool { @members.any(member => member.name == name) }

fn Room.roster(self) -> Text { @members.map(member => member.name).join(", ") }

fn Lobby.room_of(self, id: ClientId) -> Name { @clients.at(id).room else fail Refusal.not_in_room }

// There can be a room for every client, so this keeps only the names that it's going to show.
fn Lobby.list_rooms(self) -> Text {
  var listed = List<Name>(), open_count = 0
  @rooms.each((name, room) => {
    if room.game is not none or room.members.size >= max_players { return }
    open_count += 1
    if listed.get(max_rooms_listed - 1) is some(last) and last < name { return }
    listed.insert(listed.partition_point(earlier => earlier < name), name)
    listed.truncate(max_rooms_listed)
  })

  if listed.is_empty() {
    return "No room is waiting for players. To open one: join ROOM NAME\n"
  }

  var text = ""
  for name in listed { text.add("{name}: {@rooms.at(name).roster()}\n") }

  if open_count > listed.size { text.add("and {open_count - listed.size} more\n") }
  text
}

// ## Arriving

fn Lobby.join(edit self, edit tx: Tx, id: ClientId, room_name: Name, name: Name) {
  if @clients.at(id).room is not none { fail Refusal.already_in_room }
  member = Member { name, kind: :person(id) }
  if edit @rooms.get_to_edit(room_name) is some(room) {
    room.admit(member)
  } else {
    @rooms.put(room_name, Room { members: [member] })
  }

  @clients.at_to_edit(id).room = room_name
  @announce_arrival(edit tx, room_name, name)
}

fn Lobby.add_bot(edit self, edit tx: Tx, room_name: Name, level: Level) {
  edit room = @rooms.at_to_edit(room_name)
  var number = 1
  while room.has_member("{level.name}{number}") { number += 1 }

  name: Name = "{level.name}{number}"
  room.admit(Member { name, kind: :bot(level) })
  @announce_arrival(edit tx, room_name, name)
}

fn Room.admit(edit self, take newcomer: Member) {
  if @game is not none { fail Refusal.game_under_way }
  if @members.size >= max_players { fail Refusal.room_full }
  if @has_member(newcomer.name) { fail Refusal.name_taken }
  @members.push(newcomer)
}

fn Lobby.announce_arrival(edit self, edit tx: Tx, room_name: Name, name: Name) {
  room = @rooms.at(room_name)
  news = "{name} joins {room_name}. Here now: {room.roster()}.\n"
  next_step = if room.members.size < 2 {
    "Wait for another player.\n"
  } else {
    "Type start to begin.\n"
  }

  @tell_room(edit tx, room_name, news + next_step)
}

// ## Leaving

// The client leaves its room, and stays connected.
fn Lobby.show_out(edit self, edit tx: Tx, id: ClientId, room_name: Name) {
  @leave(edit tx, id)
  @tell(edit tx, id, "You leave {room_name}.\n")
}

fn Lobby.leave(edit self, edit tx: Tx, id: ClientId) {
  claim before Game.leave(_, _, now) { now == old @now }

  room_name = @clients.at_to_edit(id).room.take() else panic("the client is in a room")
  people = @rooms.at(room_name).members.count(member => member.kind is :person(_))
  if people == 1 { return @rooms.remove(room_name) }

  edit room = @rooms.at_to_edit(room_name)
  member = room.members.remove(room.index_of(id))
  var news = "{member.name} leaves.\n"
  if edit room.game is some(running) {
    glassing = running.leave(seat_of(running, member), @now)
    news.add(narration.leavers_crystals(running, glassing))
  }

  @tell_room(edit tx, room_name, news)
  @after_game_change(edit tx, room_name)
}

fn Lobby.dismiss(edit self, edit tx: Tx, room_name: Name, name: Str) {
  edit room = @rooms.at_to_edit(room_name)
  if room.game is not none { fail Refusal.game_under_way }
  at = room.members.find_where(member => member.name == name and member.kind is :bot(_))
    else fail Refusal.no_such_bot

  member = room.members.remove(at)
  @tell_room(edit tx, room_name, "{member.name} leaves.\n")
}
