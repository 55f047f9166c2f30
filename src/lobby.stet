// The state that all connections share: who is in which room, and what each has yet to be sent.
// A change runs on a draft, so one that's refused or that panics leaves everything as it was.
part lobby/outboxes, lobby/seating, lobby/games, lobby/bot_turns, lobby/clocks

import random
import shared_state { SharedState, Table, Tx, Visitor }
import tasks
import ./dish { Seat, max_players }
import ./game { Game, Level, Move, Player }
import ./narration
import ./particles { Entry }
import ./protocol { Command, Name }
import ./strategy { Advice, Position }

pub shared port Shared = SharedState<Lobby>

pub type ClientId = Int

data Client { outbox: Outbox = Outbox {}, room: Name? = none }

pub type Lobby {
  clients: Table<ClientId, Client> = Table(),
  rooms: Table<Name, Room> = Table(),
  next_client: ClientId = 1,
  turn_time: Duration,
  now: MonotonicTime = MonotonicTime.distant_past(),  // the time by the games' clocks
}

pub table Refusal | message: Str {
  already_in_room | "You're already in a room."
  room_full       | "That room is full."
  name_taken      | "Someone in that room has that name."
  not_in_room     | "Join a room first: join ROOM NAME"
  too_few_players | "A game needs at least two players."
  game_under_way  | "That room's game has already started."
  no_game         | "No game is under way. Type start to begin one."
  no_such_bot     | "No computer player here has that name."
}

fn Lobby.visit_tables(edit self, edit visitor: Visitor) {
  @clients.visit(edit visitor)
  @rooms.visit(edit visitor)
}

pub fn new(turn_time: Duration) -> SharedState<Lobby> {
  shared_state.new(Lobby { turn_time }, Lobby.visit_tables)
}

pub fn Lobby.connect(edit self) -> ClientId {
  id = @next_client
  @next_client += 1
  @clients.put(id, Client {})
  id
}

// It's safe to call this twice, since an interrupted cleanup runs again.
pub fn Lobby.disconnect(edit self, edit tx: Tx, id: ClientId) {
  if @clients.get(id)?.room is not none { @leave(edit tx, id) }
  @clients.remove(id)
}

pub fn Lobby.run(edit self, edit tx: Tx, id: ClientId, command: Command, advice: Advice? = none) {
  // **No command makes any move but the one that it names, from its sender's own seat.**
  claim before Game.play(running, seat, made, _, _) {
    command == :play(made) and (old self).is_seated(id, running, seat)
  }

  // **Asking for a hint changes no room, game or clock.**
  claim if command is :hint { identical(self, Lobby { ..old self, clients: @clients }) }

  match command {
    :help => @tell(edit tx, id, protocol.help(@turn_time))
    :rooms => @tell(edit tx, id, @list_rooms())
    :join(room, player) => @join(edit tx, id, room, player)
    :bot(level) => @add_bot(edit tx, @room_of(id), level)
    :dismiss(name) => @dismiss(edit tx, @room_of(id), name)
    :start => @start(edit tx, @room_of(id))
    :look(entry) => @tell(edit tx, id, @look(id, entry))
    :hint => @tell(edit tx, id, @hint(id, advice))
    :play(move) => @play(edit tx, id, move)
    :leave => @show_out(edit tx, id, @room_of(id))
    :quit => {
      @tell(edit tx, id, "Goodbye.\n")
      @clients.at_to_edit(id).outbox.is_last = true
    }
  }
}
