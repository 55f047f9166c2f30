import random { Rng }
import ./forecast { forecast }
import ./grid
import ./picture
import ./samples { as_glass, has_trap }

type Who = Int where 0 <= it < 5
type Step = send(Who, Action) | reconnect(Who)

type Action =
  | join(is_lab: Bool)
  | start
  | look
  | grow
  | baffle(grid.Spot)
  | inlet(dish.Inlet)
  | leave
  | rooms

// In the first game, each of these is beside the seed of the client with that number.
const beside_seeds: List<grid.Spot> = [grid.at(9, 5), grid.at(13, 11), grid.at(5, 11)]

fn empty_lobby() -> Lobby { Lobby { turn_time: 120s } }

fn Lobby.run_with_advice(edit self, edit tx: Tx, id: ClientId, command: Command) {
  @run(edit tx, id, command) catch NeedsAdvice(need) {
    @run(edit tx, id, command, strategy.advise(need.position))
  }
}

fn command_for(who: Who, action: Action) -> Command {
  match action {
    :join(is_lab) => :join(if is_lab { "lab" } else { "attic" }, "p{who}")
    :start => :start
    :look => :look(:any_inlet)
    :grow => :play(:grow(beside_seeds[who % 3]))
    :baffle(spot) => :play(:baffle(spot, spot))
    :inlet(inlet) => :play(:inlet(inlet))
    :leave => :leave
    :rooms => :rooms
  }
}

fn Lobby.expect_consistent(self) {
  for name in @rooms.keys() {
    room = @rooms.at(name)
    expect 1 <= room.members.size <= 4
    people = room.members.filter_map(member => member.client())
    expect not people.is_empty() and people.all(id => @clients.at(id).room == name)
    expect Set.of(room.members.map(member => member.name)).size == room.members.size
    if room.game is some(running) {
      seat = running.to_move() else panic("a game that's over is cleared away")
      expect room.members.any(member => member.name == running.players[seat].name)
      expect room.members.size == running.players.count(player => not player.has_left)
    }
  }
}

test "however clients come and go, no game waits for one who has gone" (steps: List<Step>) {
  var state = empty_lobby(), tx = Tx.for_test()
  var ids = List.filled_by(5, _ => state.connect())

  // Starting in mid-game lets a few steps reach the cases that matter.
  for who in 0..3 { state.run(edit tx, ids[who], command_for(who, :join(true))) }
  state.run(edit tx, ids[0], :start)

  for step in steps {
    match step {
      :send(who, action) => state.run(edit tx, ids[who], command_for(who, action)) catch _ {}
      :reconnect(who) => {
        state.disconnect(edit tx, ids[who])
        ids[who] = state.connect()
      }
    }

    state.expect_consistent()
  }

  for id in ids + ids { state.disconnect(edit tx, id) }
  expect state.rooms.is_empty() and state.clients.is_empty()
}

// ## Against a plain model
// The model knows who is where, who has which seat, whose turn it is and how long they have.
// Particles fall at random, so it takes each dish from the lobby.

data ModelGame {
  seats: List<Who>,
  gone: List<Who> = [],
  turn: Int = 0,
  spent_ms: Int = 0,       // of this turn
  missed: List<Int> = [],  // the turns that ran out of time
  glass: List<Who> = [],   // whose crystals have turned to glass
  shown_turn: Int = 0,     // the turn of the room's latest map
}

data ModelRoom { waiting: List<Who> = [], game: ModelGame? = none }

type Trial { state: Lobby = empty_lobby(), ids: List<ClientId> = [], rooms: List<ModelRoom> }

const room_names: List<Name> = ["lab", "attic"]

fn ModelGame.mover(self) -> Who { @seats[@turn % @seats.size] }

fn ModelGame.next_turn(edit self) {
  @turn += 1
  @spent_ms = 0
}

fn Trial.new() -> Trial {
  var trial = Trial { rooms: [ModelRoom {}, ModelRoom {}] }
  for _ in 0..5 { trial.ids.push(trial.state.connect()) }
  trial
}

fn Trial.room_of(self, who: Who) -> Int? { @rooms.find_where(room => room.waiting.has(who)) }

fn Trial.game_in(self, room: Int) -> Game? { @state.rooms.get(room_names[room])?.game }

// Returns what each client was told, or none if the command was refused.
fn Trial.send(edit self, who: Who, command: Command) -> List<Text>? {
  var tx = Tx.for_test()
  @state.run(edit tx, @ids[who], command) catch _ {
    expect @ids.all(id => not @state.has_output(id))
    return none
  }

  @take_news()
}

fn Trial.take_news(edit self) -> List<Text> {
  var heard = List<Text>()
  for id in copy @ids { heard.push(@state.take_outbox(id).text) }
  heard
}

fn Trial.join(edit self, who: Who, room: Int) {
  may_join = @room_of(who) is none and @rooms[room].game is none and @rooms[room].waiting.size < 4
  expect (@send(who, :join(room_names[room], "p{who}")) is not none) == may_join
  if may_join { @rooms[room].waiting.push(who) }
}

fn Trial.start(edit self, who: Who) {
  heard = @send(who, :start)
  room = @room_of(who) else return expect_refused(heard)
  waiting = copy @rooms[room].waiting
  if waiting.size < 2 or @rooms[room].game is not none { return expect_refused(heard) }

  @rooms[room] = ModelRoom {
    waiting: waiting[1..] + [waiting[0]],
    game: ModelGame { seats: waiting },
  }

  @expect_prompts(room, heard else panic("the game should start"))
}

fn Trial.leave(edit self, who: Who) {
  heard = @send(who, :leave)
  room = @room_of(who) else return expect_refused(heard)
  @rooms[room].waiting.retain(member => member != who)
  if edit @rooms[room].game is some(model) { model.gone.push(who) } else { return }
  @expect_prompts(room, heard else panic("anyone may leave"))
}

fn Trial.play(edit self, who: Who, move: Move) {
  before = List.filled_by(2, room => @game_in(room))
  heard = @send(who, :play(move))
  var played_in: Int? = none
  if @room_of(who) is some(room) and @rooms[room].game is some(model) and model.mover() == who {
    // The move is tried on a copy, from the seat that the model gives this client.
    seat = model.turn % model.seats.size
    var rehearsal = copy before[room] else panic("the room has a game"), rng = random.new(1)
    report = rehearsal.play(seat, move, @state.now, edit rng) catch _ {
      return expect_refused(heard)
    }

    news = heard else panic("the move is legal")
    map = picture.draw(report.dish, rehearsal.players, report.prospects)
    for member in @rooms[room].waiting {
      expect news[member].starts_with("\np{who} ")
      expect news[member].contains(map) or report.catches.is_empty()
    }

    if edit @rooms[room].game is some(next) { next.next_turn() }
    @expect_prompts(room, news)
    played_in = room
  } else {
    expect_refused(heard)
  }

  for room in 0..2 { expect room == played_in or @game_in(room) == before[room] }
}

fn Trial.wait(edit self, ms: Int) {
  @state.set_time(@state.now + 1ms * ms)
  overdue = @state.overdue_rooms()
  for room in 0..2 {
    if edit @rooms[room].game is some(model) { model.spent_ms += ms }
    has_run_out = (@rooms[room].game?.spent_ms else 0) >= 120_000
    expect overdue.has(room_names[room]) == has_run_out
    if has_run_out { @run_out_of_time(room) }

    // Whoever looks at the clock next finds nothing to do.
    var tx = Tx.for_test()
    for who in copy @rooms[room].waiting { @state.catch_up(edit tx, @ids[who]) }
    expect @take_news().all(text => text.is_empty())
  }
}

fn Trial.run_out_of_time(edit self, room: Int) {
  before = @game_in(room) else panic("the room has a game")
  var tx = Tx.for_test()
  @state.end_overdue_turn(edit tx, room_names[room])
  heard = @take_news()

  members = copy @rooms[room].waiting
  edit model = @rooms[room].game else panic("the room has a game")
  who = model.mover()
  if model.missed.has(model.turn - model.seats.size) {
    news = "\np{who} runs out of time again.\n"
    for member in members {
      if member == who {
        expect heard[member] == "{news}You leave {room_names[room]}.\n"
      } else {
        expect heard[member].starts_with("{news}p{who} leaves.\n")
      }
    }

    model.gone.push(who)
    var cells = copy before.dish.cells
    for seat, player in model.seats {
      proposed = as_glass(cells, seat)
      if model.gone.has(player) and not has_trap(proposed) { cells = proposed }
    }

    @rooms[room].waiting.retain(member => member != who)
    if @game_in(room) is some(after) { expect after.dish.cells == cells }
  } else {
    map = picture.draw(before.dish, before.players, forecast(before.dish, :any_inlet))
    for member in members {
      expect heard[member].starts_with("\np{who} runs out of time.\n")
      expect heard[member].contains("any open inlet are:\n{map}A particle from ")
    }

    model.missed.push(model.turn)
    model.next_turn()
  }

  @expect_prompts(room, heard)
}

fn expect_refused(heard: List<Text>?) { expect heard is none }

// Moves the model on to the next player, and checks that the room, and nobody else, was told so.
fn Trial.expect_prompts(edit self, room: Int, heard: [Text]) {
  var model = @rooms[room].game else panic("the room has a game")
  while model.gone.has(model.mover()) { model.next_turn() }

  members = copy @rooms[room].waiting
  is_over =
    model.turn >= 24 or members.size < 2 or heard[members[0]].contains("every inlet is covered")
  for who in 0..5 {
    ending = heard[who].lines().last() else ""
    if not members.has(who) {
      expect ending == "" or ending.starts_with("You leave ")
    } else if is_over {
      expect ending.ends_with("Type start to play again.")
    } else if who == model.mover() {
      left = 120 - model.spent_ms / 1000
      expect ending == if left == 1 { "You have 1 second." } else { "You have {left} seconds." }
      expect heard[who].lines()
        .last_items(2)[0]
        .starts_with("Your turn, p{who} ({"abcd".char_list()[model.turn % model.seats.size]}):")
    } else {
      expect ending == "Waiting for p{model.mover()}."
    }
  }

  if @game_in(room) is some(running) {
    model.expect_glass(running.dish, members.map(member => heard[member]))
  } else if members.size < 2 {
    expect heard.all(text => not text.contains("'s crystal"))
  }

  @rooms[room].game = if is_over { none } else { model }
  expect (@game_in(room) is none) == is_over
}

// Checks that just the leavers' crystals are glass by the next turn, and that the room heard what
// became of each one that was due.
fn ModelGame.expect_glass(edit self, board: dish.Dish, heard: [Text]) {
  var of_glass = List<Text>(), of_staying = List<Text>()
  for seat, who in @seats {
    is_due = @turn != @shown_turn and @gone.has(who) and not @glass.has(who)
    if is_due and has_trap(as_glass(board.cells, seat)) {
      of_staying.push("p{who}'s crystal stays, since an open inlet leads to no other.")
    } else if is_due {
      of_glass.push("p{who}'s crystal turns to glass.")
      @glass.push(who)
    }

    expect (board.size_of(seat) == 0) == @glass.has(who)
  }

  for text in heard {
    expect text.lines().filter(line => line.contains("'s crystal")).join("\n")
      == (of_glass + of_staying).join("\n")
  }

  @shown_turn = @turn
}

// A move for this client. One that grows is beside some crystal, though it may be a rival's.
fn Trial.some_move(self, who: Who, edit rng: Rng) -> Move {
  at = rng.below(grid.spot_count - 3 * grid.side)
  match rng.below(4) {
    0 => :inlet(rng.between(1, 8))
    1 => :baffle(at, at + rng.below(4) * if rng.chance(0.5) { 1 } else { grid.side })
    else => {
      running = @game_in(@room_of(who) else return :grow(at)) else return :grow(at)
      crystal = List
        .filled_by(grid.spot_count, spot => spot)
        .filter(spot => running.dish.cells[spot] is :crystal(_))
      around = grid.neighbors(crystal[rng.below(crystal.size)])
      :grow(around[rng.below(around.size)])
    }
  }
}

test "through game after game, each turn is its player's, and only their room hears it" (
  seed: u64,
) {
  var trial = Trial.new(), rng = random.new(seed)
  for _ in 0..350 {
    anyone = rng.below(5)
    match rng.below(100) {
      0..=14 => trial.join(anyone, rng.below(2))
      15..=21 => trial.start(anyone)
      22..=23 => trial.leave(anyone)
      24..=35 => trial.wait([1, 999, 30_000, 60_000, 119_000, 119_999, 120_000][rng.below(7)])
      else => {
        // Most moves come from the player to move, so that games are played out.
        mover = trial.rooms[rng.below(2)].game?.mover() else anyone
        who = if rng.chance(0.8) { mover } else { anyone }
        trial.play(who, trial.some_move(who, edit rng))
      }
    }

    trial.state.expect_consistent()
  }
}

// In a game of four, each seat's baffles make a corridor from an inlet to its seed.
const corridors: List<List<Text>> = [
  ["f4 f6", "h4 h6", "f1 f3", "h1 h3"],
  ["l4 l6", "n4 n6", "l1 l3", "n1 n3"],
  ["l14 l16", "n14 n16", "l17 l19", "n17 n19"],
  ["f14 f16", "h14 h16", "f17 f19", "h17 h19"],
]

test "where inlets lead to one crystal, each turn tells what became of every leaver's" (seed: u64) {
  var trial = Trial.new(), rng = random.new(seed), order: List<Who> = [0, 1, 2, 3]
  for who in 0..4 { trial.join(who, 0) }
  trial.start(0)
  rng.shuffle(edit order)
  for step in 0..8 {
    ends = samples.spots(corridors[order[step % 2]][step / 2])
    trial.play(
      trial.rooms[0].game?.mover() else panic("the game goes on"),
      :baffle(ends[0], ends[1]),
    )
  }

  while trial.rooms[0].game?.mover() is some(mover) {
    match rng.below(20) {
      0 => trial.leave(rng.below(4))
      1..=4 => trial.leave(order[rng.below(2)])
      5..=8 => trial.wait(120_000)
      else => trial.play(mover, trial.some_move(mover, edit rng))
    }
  }
}

// ## Among computer players
// These use a Trial's clients, and not its model.

// A move that has been chosen, and not yet made.
data Thought { turn: BotTurn, move: Move }

fn Trial.think(self, edit rng: Rng) -> Thought? {
  turn = try @state.bot_turn("lab")
  Thought { turn, move: strategy.choose(turn.level, turn.position, edit rng) }
}

fn Trial.act_on(edit self, thought: Thought) -> List<Text> {
  var tx = Tx.for_test()
  @state.play_bot(edit tx, "lab", thought.turn, thought.move)
  @take_news()
}

fn Trial.mover_in_lab(self) -> Text {
  running = @game_in(0) else return ""
  running.players[running.turn % running.players.size].name
}

test "a computer player's move is made once, and only if its turn is still there" {
  var trial = Trial.new(), rng = random.new(1)
  for command in [Command.join("lab", "p0"), :bot(:hard)] { _ = trial.send(0, command) }
  for who in 1..3 { _ = trial.send(who, :join("lab", "p{who}")) }
  for command in [Command.start, :leave] { _ = trial.send(0, command) }
  thought = trial.think(edit rng) else panic("hard1 has the turn")

  _ = trial.send(1, :leave)
  if each(true, false) {
    expect trial.act_on(thought)[2].starts_with("\nhard1 ")
  } else {
    // A new room gets to the same position, but with another level to move.
    for command in [Command.leave, :join("lab", "p2"), :bot(:easy), :bot(:easy)] {
      _ = trial.send(2, command)
    }

    _ = trial.send(3, :join("lab", "p3"))
    for command in [Command.start, :leave] { _ = trial.send(2, command) }
    expect trial.state.bot_turn("lab")?.position == thought.turn.position
  }

  expect trial.act_on(thought).all(text => text.is_empty())
}

test "whatever happens while computer players think, they move on just their own turns" (
  seed: u64,
) {
  var trial = Trial.new(), rng = random.new(seed), thoughts = List<Thought>(), tx = Tx.for_test()
  for _ in 0..250 {
    (before, mover) = (trial.game_in(0), trial.mover_in_lab())
    is_bots_turn = mover.starts_with("easy") or mover.starts_with("hard")
    expect trial.state.rooms_awaiting_bots().has("lab") == is_bots_turn

    who = rng.below(2)
    match rng.below(100) {
      0..=9 => _ = trial.send(who, :join("lab", "p{who}"))
      10..=19 => _ = trial.send(who, :bot(if rng.chance(0.2) { :hard } else { :easy }))
      20..=22 => _ = trial.send(who, :dismiss(["easy1", "hard1", "p0"][rng.below(3)]))
      23..=29 => _ = trial.send(who, :start)
      30 => _ = trial.send(who, :leave)
      31 => {
        trial.state.disconnect(edit tx, trial.ids[who])
        trial.ids[who] = trial.state.connect()
      }
      32..=33 => {
        trial.state.run_with_advice(edit tx, trial.ids[who], :hint) catch _ {}
        for reader, text in trial.take_news() {
          expect text.is_empty() != (reader == who and mover == "p{who}")
        }

        expect trial.game_in(0) == before
      }
      34..=39 => {
        trial.state.set_time(trial.state.now + 120s)
        for id in copy trial.ids { trial.state.catch_up(edit tx, id) }
        if is_bots_turn { expect trial.game_in(0) == before }
      }
      40..=59 => _ = trial.send(who, :play(trial.some_move(who, edit rng)))
      60..=74 => if trial.think(edit rng) is some(thought) { thoughts.push(thought) }
      else => {
        if thoughts.is_empty() { continue }
        thought = thoughts.remove(rng.below(thoughts.size))
        news = trial.act_on(thought).filter(text => not text.is_empty())
        if before is some(running)
            and mover.starts_with(thought.turn.level.name)
            and thought.turn.position
              == Position { dish: running.dish, seat: running.turn % running.players.size } {
          expect not news.is_empty() and trial.mover_in_lab() != mover
          expect news.all(text => text.starts_with("\n{mover} ") and not text.contains("sets a"))
        } else {
          expect news.is_empty() and trial.game_in(0) == before
        }
      }
    }

    _ = trial.take_news()
    trial.state.expect_consistent()
  }
}
