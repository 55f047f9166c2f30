// The two kinds of people who load the server, and time what it promises within a second.
import ./harness { Client }
import ./printed_map { inlets_in_row }

// How a person chooses moves, and whether they finish their game once it's time to stop.
pub table Habit | finishes_game: Bool {
  follows_hints | true
  picks_inlets  | false
}

// Plays game after game against three hard computer players until `end`, and returns how long each
// of their moves took.
pub fn play_against_bots(
  take client: Client,
  room: Str,
  habit: Habit,
  end: MonotonicTime,
) -> List<Duration> {
  client.send("join {room} ann\nbot hard\nbot hard\nbot hard\nstart\n")
  var waits = List<Duration>(), turn_began = Clock.monotonic()
  var open = List<Int>(), hinted: Text? = none
  loop {
    line = client.next_line()
    if line.starts_with("Refused") or line.contains("runs out") { panic("ann read: {line}") }
    match line.words().list() {
      ["Turn", ..] => open.clear()
      [row, ..] if row.to_int() is not none => open.append(inlets_in_row(line))
      ["grow" | "inlet", ..] if hinted is none => hinted = line.cut(':').0
      ["Your", "turn,", ..] => client.send(match habit {
        :follows_hints => "{hinted.take() else "hint"}\n"
        :picks_inlets => "inlet {open[Random.below(open.size)]}\n"
      })
      ["Waiting", ..] => turn_began = Clock.monotonic()
      [name, "adds" | "chooses", ..] if name != "ann" => {
        waits.push(Clock.monotonic() - turn_began)
        if not habit.finishes_game and Clock.monotonic() > end { return waits }
      }
      ["Game", "over:", ..] if habit.finishes_game and Clock.monotonic() > end => return waits
      ["Game", "over:", ..] => client.send("start\n")
      else => {}
    }
  }
}

// How long each hint took, and the whole turn.
pub data Sitting { hints: List<Duration>, turn: Duration }

// Keeps this many hints waiting for their answers, until the game's first turn runs out of time.
pub fn ask_for_hints(take client: Client, room: Str, at_once: Int) -> Sitting {
  began = Clock.monotonic()
  var asked = Deque<MonotonicTime>(), hints = List<Duration>()

  // All but one are sent at the start. Then each prompt gets another, and each answer ends in one.
  for _ in 1..at_once { asked.push_back(began) }
  client.send("join {room} bob\nbot easy\nstart\n{"hint\n".repeat(asked.size)}")
  _ = client.read_until([" seconds.", " second."])
  loop {
    asked.push_back(Clock.monotonic())
    client.send("hint\n")
    answer = client.read_until([" seconds.", " second.", "bob runs out of time."])
    now = Clock.monotonic()
    if answer.ends_with("out of time.") { return Sitting { hints, turn: now - began } }
    if not answer.starts_with("grow h10: ") { panic("bob's hint was: {answer}") }
    hints.push(now - (asked.pop_front() else panic("a hint was just asked for")))
  }
}

// Panics unless every person has some waits in their list, and none is over a second.
pub fn check_waits(what: Str, waits: [List<Duration>]) {
  if waits.any(own => own.is_empty()) { panic("someone got no {what}") }
  slowest = waits.flatten().max() else panic("there are people")
  Console.print("  the longest wait in {waits.sum(own => own.size)} {what} was {slowest.ms()} ms")
  if slowest > 1s { panic("{what} took up to {slowest}") }
}
