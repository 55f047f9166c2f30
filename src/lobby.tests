// Drives a lobby at random, beside a plain model. A Trial takes each Step in both, and checks what
// every client then hears. The tests at the end differ only in where they begin and how often they
// take each Step.
//
// To cover a new command, give it a Step, and a method of Trial that says what it should do. A test
// of one fixed case goes beside its part of the lobby, or in src/scenes if it needs the
// connections.
import random { Rng }
import ./forecast { forecast }
import ./grid
import ./picture
import ./samples { as_glass, has_trap }

fn empty_lobby() -> Lobby { Lobby { turn_time: 120s } }

fn Lobby.run_with_advice(edit self, edit tx: Tx, id: ClientId, command: Command) {
  @run(edit tx, id, command) catch NeedsAdvice(need) {
    @run(edit tx, id, command, strategy.advise(need.position))
  }
}

// ## The model
// It knows who is where, who has which seat, whose turn it is and how long they have. Particles
// fall at random, so it takes each dish from the lobby.

const people_count = 5
const room_names: List<Name> = ["lab", "attic"]

type Who = Int where 0 <= it < people_count
type Guest = person(Who) | bot(Level, number: Int)

data ModelGame {
  seats: List<Guest>,
  gone: List<Guest> = [],
  turn: Int = 0,
  spent_ms: Int = 0,        // of this turn
  missed: List<Int> = [],   // the turns that ran out of time
  glass: List<Guest> = [],  // whose crystals have turned to glass
  shown_turn: Int = 0,      // the turn of the room's latest map
}

data ModelRoom { guests: List<Guest> = [], game: ModelGame? = none }

fn Guest.name(self) -> Text {
  match self {
    :person(who) => "p{who}"
    :bot(level, number) => "{level.name}{number}"
  }
}

fn Guest.who(self) -> Who? {
  if self is :person(who) { who } else { none }
}

fn ModelGame.seat(self) -> Seat { @turn % @seats.size }

fn ModelGame.mover(self) -> Guest { @seats[@seat()] }

fn ModelGame.next_turn(edit self) {
  @turn += 1
  @spent_ms = 0
}

fn ModelRoom.people(self) -> List<Who> { @guests.filter_map(guest => guest.who()) }

fn ModelRoom.has_a_place(self) -> Bool { @game is none and @guests.size < 4 }

fn ModelRoom.level_to_move(self) -> Level? {
  if @game?.mover() is some(:bot(level, _)) { level } else { none }
}

// ## A trial

// A computer player's move that has been chosen, and not yet made.
data Thought { room: Int, turn: BotTurn, move: Move }

type Trial {
  state: Lobby = empty_lobby(),
  ids: List<ClientId> = [],  // by Who
  rooms: List<ModelRoom>,
  thoughts: List<Thought> = [],
}

fn Trial.new(room_count: Int) -> Trial {
  var trial = Trial { rooms: List.filled(room_count, ModelRoom {}) }
  for _ in 0..people_count { trial.ids.push(trial.state.connect()) }
  trial
}

fn Trial.room_of(self, who: Who) -> Int? { @rooms.find_where(room => room.people().has(who)) }

// The room in whose game it's this person's turn.
fn Trial.room_awaiting(self, who: Who) -> Int? {
  @rooms.find_where(room => room.game?.mover() == :person(who))
}

fn Trial.game_in(self, room: Int) -> Game? { @state.rooms.get(room_names[room])?.game }

fn Trial.games(self) -> List<Game?> { List.filled_by(@rooms.size, room => @game_in(room)) }

// Returns what each client was told, or none if the command was refused.
fn Trial.send(edit self, who: Who, command: Command) -> List<Text>? {
  var tx = Tx.for_test()
  @state.run_with_advice(edit tx, @ids[who], command) catch _ {
    expect @ids.all(id => not @state.has_output(id))
    return none
  }

  @take_news()
}

fn Trial.take_news(edit self) -> List<Text> {
  var heard = List<Text>()
  for id in copy @ids { heard.push(@state.take_outbox(id).text) }
  heard
}

// ## What should hold

fn expect_refused(heard: List<Text>?) { expect heard is none }

fn Trial.expect_consistent(self) {
  expect @state.rooms.size() == @rooms.count(model => not model.guests.is_empty())
  awaiting_bots = @state.rooms_awaiting_bots()
  for i, model in @rooms {
    name = room_names[i]
    expect awaiting_bots.has(name) == (model.level_to_move() is not none)
    room = @state.rooms.get(name) else continue

    names = room.members.map(member => member.name)
    expect names.join(" ") == model.guests.map(guest => guest.name()).join(" ")
    expect 1 <= names.size <= 4 and Set.of(names).size == names.size
    people = room.members.filter_map(member => member.client())
    expect not people.is_empty() and people.all(id => @state.clients.at(id).room == name)
    if room.game is some(running) {
      seat = running.to_move() else panic("a game that's over is cleared away")
      expect names.any(member => member == running.players[seat].name)
      expect names.size == running.players.count(player => not player.has_left)
    }
  }
}

// Moves the model on to the next player, and checks that the room, and nobody else, was told so.
fn Trial.expect_prompts(edit self, room: Int, heard: [Text]) {
  var model = @rooms[room].game else panic("the room has a game")
  while model.gone.has(model.mover()) { model.next_turn() }

  people = @rooms[room].people()
  is_deserted = @rooms[room].guests.size < 2
  is_over = model.turn >= 24 or is_deserted or heard[people[0]].contains("every inlet is covered")
  for who in 0..people_count {
    ending = heard[who].lines().last() else ""
    if not people.has(who) {
      expect ending == "" or ending.starts_with("You leave ")
    } else if is_over {
      expect ending.ends_with("Type start to play again.")
    } else if model.mover() == :person(who) {
      left = 120 - model.spent_ms / 1000
      expect ending == if left == 1 { "You have 1 second." } else { "You have {left} seconds." }
      expect heard[who].lines()
        .last_items(2)[0]
        .starts_with("Your turn, p{who} ({"abcd".char_list()[model.seat()]}):")
    } else {
      expect ending == "Waiting for {model.mover().name()}."
    }
  }

  if @game_in(room) is some(running) {
    model.expect_glass(running.dish, people.map(who => heard[who]))
  } else if is_deserted {
    expect heard.all(text => not text.contains("'s crystal"))
  }

  @rooms[room].game = if is_over { none } else { model }
  expect (@game_in(room) is none) == is_over
}

// Checks that just the leavers' crystals are glass by the next turn, and that the room heard what
// became of each one that was due.
fn ModelGame.expect_glass(edit self, board: dish.Dish, heard: [Text]) {
  var of_glass = List<Text>(), of_staying = List<Text>()
  for seat, guest in @seats {
    is_due = @turn != @shown_turn and @gone.has(guest) and not @glass.has(guest)
    if is_due and has_trap(as_glass(board.cells, seat)) {
      of_staying.push("{guest.name()}'s crystal stays, since an open inlet leads to no other.")
    } else if is_due {
      of_glass.push("{guest.name()}'s crystal turns to glass.")
      @glass.push(guest)
    }

    expect (board.size_of(seat) == 0) == @glass.has(guest)
  }

  for text in heard {
    expect text.lines().filter(line => line.contains("'s crystal")).join("\n")
      == (of_glass + of_staying).join("\n")
  }

  @shown_turn = @turn
}

// ## Coming and going

fn Trial.join(edit self, who: Who, room: Int) {
  may_join = @room_of(who) is none and @rooms[room].has_a_place()
  expect (@send(who, :join(room_names[room], "p{who}")) is not none) == may_join
  if may_join { @rooms[room].guests.push(:person(who)) }
}

fn Trial.add_bot(edit self, who: Who, level: Level) {
  heard = @send(who, :bot(level))
  room = @room_of(who) else return expect_refused(heard)
  expect (heard is not none) == @rooms[room].has_a_place()
  if heard is none { return }

  var number = 1
  while @rooms[room].guests.has(:bot(level, number)) { number += 1 }
  @rooms[room].guests.push(:bot(level, number))
}

fn Trial.dismiss(edit self, who: Who, guest: Guest) {
  heard = @send(who, :dismiss(guest.name()))
  edit model = @rooms[@room_of(who) else return expect_refused(heard)]
  may_dismiss = model.game is none and guest is :bot(_, _) and model.guests.has(guest)
  expect (heard is not none) == may_dismiss
  if may_dismiss { model.guests.retain(other => other != guest) }
}

fn Trial.leave(edit self, who: Who) {
  heard = @send(who, :leave)
  room = @room_of(who) else return expect_refused(heard)
  @see_off(who, room, heard else panic("anyone may leave"))
}

fn Trial.reconnect(edit self, who: Who) {
  var tx = Tx.for_test()
  @state.disconnect(edit tx, @ids[who])
  @ids[who] = @state.connect()
  heard = @take_news()
  if @room_of(who) is some(room) { @see_off(who, room, heard) }
}

// Takes this person out of the model's room and game. Both go with their last person.
fn Trial.see_off(edit self, who: Who, room: Int, heard: [Text]) {
  @rooms[room].guests.retain(guest => guest != :person(who))
  if @rooms[room].people().is_empty() { @rooms[room] = ModelRoom {} }
  if edit @rooms[room].game is some(model) { model.gone.push(:person(who)) } else { return }
  @expect_prompts(room, heard)
}

// ## Playing

fn Trial.start(edit self, who: Who) {
  heard = @send(who, :start)
  room = @room_of(who) else return expect_refused(heard)
  guests = copy @rooms[room].guests
  if guests.size < 2 or @rooms[room].game is not none { return expect_refused(heard) }

  @rooms[room] = ModelRoom { guests: guests[1..] + [guests[0]], game: ModelGame { seats: guests } }
  @expect_prompts(room, heard else panic("the game should start"))
}

// A question is answered to its asker alone, if it's allowed, and changes no game.
fn Trial.ask(edit self, who: Who, question: Command, is_allowed: Bool) {
  before = @games()
  heard = @send(who, question)
  expect (heard is not none) == is_allowed and @games() == before
  for reader, text in heard else [] { expect text.is_empty() == (reader != who) }
}

fn Trial.play(edit self, who: Who, move: Move) {
  before = @games()
  heard = @send(who, :play(move))
  played_in = @room_awaiting(who)
  for room, earlier in before { expect room == played_in or @game_in(room) == earlier }
  room = played_in else return expect_refused(heard)
  @expect_move(room, before[room] else panic("the room has a game"), move, heard)
}

// The move is tried on a copy of the game, from the seat whose turn it is in the model.
fn Trial.expect_move(edit self, room: Int, take rehearsal: Game, move: Move, heard: List<Text>?) {
  model = @rooms[room].game else panic("the room has a game")
  var rng = random.new(1)
  report = rehearsal.play(model.seat(), move, @state.now, edit rng) catch _ {
    return expect_refused(heard)
  }

  news = heard else panic("the move is legal")
  map = picture.draw(report.dish, rehearsal.players, report.prospects)
  for who in @rooms[room].people() {
    expect news[who].starts_with("\n{model.mover().name()} ")
    expect news[who].contains(map) or report.catches.is_empty()
  }

  if edit @rooms[room].game is some(next) { next.next_turn() }
  @expect_prompts(room, news)
}

// ## Computer players

// If it's a computer player's turn, it chooses a move, which waits among the thoughts.
fn Trial.think(edit self, room: Int, edit rng: Rng) {
  asked = @state.bot_turn(room_names[room])
  expect asked?.level == @rooms[room].level_to_move()
  turn = asked else return
  @thoughts.push(Thought { room, turn, move: strategy.choose(turn.level, turn.position, edit rng) })
}

// The move should be made just if a player of its level is to move in its position. Returns whether
// it was.
fn Trial.act_on(edit self, thought: Thought) -> Bool {
  Thought { room, turn, move } = thought
  before = @game_in(room)
  var tx = Tx.for_test()
  @state.play_bot(edit tx, room_names[room], turn, move)
  heard = @take_news()

  if before is some(running)
      and @rooms[room].level_to_move() == turn.level
      and @rooms[room].game?.seat() == turn.position.seat
      and running.dish == turn.position.dish {
    expect heard.all(text => not text.contains("sets a"))
    @expect_move(room, running, move, heard)
    return true
  }

  expect heard.all(text => text.is_empty()) and @game_in(room) == before
  false
}

// ## Waiting

// An overdue turn is noticed by the timekeeper's tick, or else when someone in its room acts.
fn Trial.wait(edit self, ms: Int, is_ticked: Bool) {
  @state.set_time(@state.now + 1ms * ms)
  overdue = @state.overdue_rooms()
  for room in 0..@rooms.size {
    if edit @rooms[room].game is some(model) { model.spent_ms += ms }
    has_run_out =
      (@rooms[room].game?.spent_ms else 0) >= 120_000 and @rooms[room].level_to_move() is none
    expect overdue.has(room_names[room]) == has_run_out
    if has_run_out { @run_out_of_time(room, is_ticked) }

    // Whoever looks at the clock next finds nothing to do.
    before = @game_in(room)
    var tx = Tx.for_test()
    for who in @rooms[room].people() { @state.catch_up(edit tx, @ids[who]) }
    expect @take_news().all(text => text.is_empty()) and @game_in(room) == before
  }
}

fn Trial.run_out_of_time(edit self, room: Int, is_ticked: Bool) {
  before = @game_in(room) else panic("the room has a game")
  people = @rooms[room].people()
  var tx = Tx.for_test()
  if is_ticked {
    @state.end_overdue_turn(edit tx, room_names[room])
  } else {
    @state.catch_up(edit tx, @ids[people[0]])
  }

  heard = @take_news()
  edit model = @rooms[room].game else panic("the room has a game")
  who = model.mover().who() else panic("only a person has a clock")
  if model.missed.has(model.turn - model.seats.size) {
    return @expect_put_out(who, room, before, heard)
  }

  map = picture.draw(before.dish, before.players, forecast(before.dish, :any_inlet))
  for reader in people {
    expect heard[reader].starts_with("\np{who} runs out of time.\n")
    expect heard[reader].contains("any open inlet are:\n{map}A particle from ")
  }

  model.missed.push(model.turn)
  model.next_turn()
  @expect_prompts(room, heard)
}

// A second miss is a leaving, with no release.
fn Trial.expect_put_out(edit self, who: Who, room: Int, before: Game, heard: [Text]) {
  news = "\np{who} runs out of time again.\n"
  for reader in @rooms[room].people() {
    if reader == who {
      expect heard[reader] == "{news}You leave {room_names[room]}.\n"
    } else {
      expect heard[reader].starts_with("{news}p{who} leaves.\n")
    }
  }

  model = @rooms[room].game else panic("the room has a game")
  var cells = copy before.dish.cells
  for seat, guest in model.seats {
    proposed = as_glass(cells, seat)
    has_left = guest == :person(who) or model.gone.has(guest)
    if has_left and not has_trap(proposed) { cells = proposed }
  }

  if @game_in(room) is some(after) { expect after.dish.cells == cells }
  @see_off(who, room, heard)
}

// ## Steps at random

// Each column belongs to one of the tests below, and says how many in 100 of its steps are which.
table Step         | churn: Int | whole_games: Int | corridors: Int | among_bots: Int {
  join             | 6          | 15               | 0              | 10
  add_bot          | 0          | 0                | 0              | 10
  dismiss          | 0          | 0                | 0              | 3
  leave            | 6          | 2                | 25             | 1
  reconnect        | 50         | 0                | 0              | 1
  start            | 6          | 7                | 0              | 7
  list_rooms       | 6          | 0                | 0              | 0
  look             | 6          | 0                | 0              | 0
  hint             | 0          | 0                | 0              | 2
  move_by_anyone   | 10         | 13               | 0              | 20
  move_in_turn     | 10         | 51               | 55             | 0
  think            | 0          | 0                | 0              | 15
  act_on_a_thought | 0          | 0                | 0              | 25
  wait_a_while     | 0          | 12               | 0              | 0
  wait_out_a_turn  | 0          | 0                | 20             | 6
}

const everyone: List<Who> = [0, 1, 2, 3, 4]

fn one_of<T: Copy>(choices: [T], edit rng: Rng) -> T { choices[rng.below(choices.size)] }

// Draws a step by its share, and one of these people to take it.
fn Trial.take_step(edit self, share: fn(Step) -> Int, people: [Who], edit rng: Rng) {
  step = one_of(Step.all.flat_map(each => List.filled(share(each), each)), edit rng)
  (who, room) = (one_of(people, edit rng), rng.below(@rooms.size))
  match step {
    :join => @join(who, room)
    :add_bot => @add_bot(who, if rng.chance(0.2) { :hard } else { :easy })
    :dismiss => @dismiss(who, one_of([Guest.bot(:easy, 1), :bot(:hard, 1), :person(0)], edit rng))
    :leave => @leave(who)
    :reconnect => @reconnect(who)
    :start => @start(who)
    :list_rooms => @ask(who, :rooms, is_allowed: true)
    :look => {
      is_playing = @room_of(who) is some(own) and @rooms[own].game is not none
      @ask(who, :look(:any_inlet), is_allowed: is_playing)
    }
    :hint => @ask(who, :hint, is_allowed: @room_awaiting(who) is not none)
    :move_by_anyone => @play(who, @some_move(who, edit rng))
    :move_in_turn => {
      mover = @rooms[room].game?.mover().who() else who
      @play(mover, @some_move(mover, edit rng))
    }
    :think => @think(room, edit rng)
    :act_on_a_thought => if not @thoughts.is_empty() {
      _ = @act_on(@thoughts.remove(rng.below(@thoughts.size)))
    }
    :wait_a_while => {
      ms = one_of([1, 999, 30_000, 60_000, 119_000, 119_999, 120_000], edit rng)
      @wait(ms, is_ticked: rng.chance(0.5))
    }
    :wait_out_a_turn => @wait(120_000, is_ticked: rng.chance(0.5))
  }

  @expect_consistent()
}

// A move for this client. One that grows is beside some crystal, though it may be a rival's.
fn Trial.some_move(self, who: Who, edit rng: Rng) -> Move {
  at = rng.below(grid.spot_count)
  match rng.below(4) {
    0 => :inlet(rng.between(1, 8))
    1 => {
      length = rng.below(4) * if rng.chance(0.5) { 1 } else { grid.side }
      :baffle(at, (at + length) % grid.spot_count)
    }
    else => {
      running = @game_in(@room_of(who) else return :grow(at)) else return :grow(at)
      crystal = List
        .filled_by(grid.spot_count, spot => spot)
        .filter(spot => running.dish.cells[spot] is :crystal(_))
      :grow(one_of(grid.neighbors(one_of(crystal, edit rng)), edit rng))
    }
  }
}

// ## The tests

test "however clients come and go, no game waits for one who has gone" (seed: u64) {
  var trial = Trial.new(room_count: 2), rng = random.new(seed), tx = Tx.for_test()

  // Starting in mid-game lets a few steps reach the cases that matter.
  for who in 0..3 { trial.join(who, 0) }
  trial.start(0)
  for _ in 0..rng.below(100) { trial.take_step(step => step.churn, everyone, edit rng) }

  for id in trial.ids + trial.ids { trial.state.disconnect(edit tx, id) }
  expect trial.state.rooms.is_empty() and trial.state.clients.is_empty()
}

test "through game after game, each turn is its player's, and only their room hears it" (
  seed: u64,
) {
  var trial = Trial.new(room_count: 2), rng = random.new(seed)
  for _ in 0..350 {
    trial.take_step(step => step.whole_games, everyone, edit rng)
  }
}

// In a game of four, each seat's baffles make a corridor from an inlet to its seed.
const corridors: List<List<Text>> = [
  ["f4 f6", "h4 h6", "f1 f3", "h1 h3"],
  ["l4 l6", "n4 n6", "l1 l3", "n1 n3"],
  ["l14 l16", "n14 n16", "l17 l19", "n17 n19"],
  ["f14 f16", "h14 h16", "f17 f19", "h17 h19"],
]

test "where inlets lead to one crystal, each turn tells what became of every leaver's" (seed: u64) {
  var trial = Trial.new(room_count: 1), rng = random.new(seed), order: List<Who> = [0, 1, 2, 3]
  for who in 0..4 { trial.join(who, 0) }
  trial.start(0)
  rng.shuffle(edit order)
  for turn in 0..8 {
    ends = samples.spots(corridors[order[turn % 2]][turn / 2])
    mover = trial.rooms[0].game?.mover().who() else panic("the game goes on")
    trial.play(mover, :baffle(ends[0], ends[1]))
  }

  // The two who have corridors are much the likeliest to leave.
  leavers = order + List.filled_by(16, i => order[i % 2])
  while trial.rooms[0].game is not none {
    trial.take_step(step => step.corridors, leavers, edit rng)
  }
}

test "whatever happens while computer players think, they move on just their own turns" (
  seed: u64,
) {
  var trial = Trial.new(room_count: 1), rng = random.new(seed)
  for _ in 0..250 {
    trial.take_step(step => step.among_bots, everyone[..2], edit rng)
  }
}
