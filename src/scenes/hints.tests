// Who gets a hint, and what it says.
import tasks
import server/scenarios { close }
import ../main {
  gather, receive, send, send_and_await_bots, skip_news, start_and_skip_opening, start_game,
  type_in, wait_until, with_server,
}

const opening_hint = """
  grow h10: 54% chance, worth 2.62
  grow g9: 53% chance, worth 2.60
  grow g11: 53% chance, worth 2.60
  Your turn, ann (a): grow SPOT, baffle SPOT SPOT or inlet NUMBER.

  """

test "a hint is for the mover alone, and has the chance that the move then gets" with scenarios {
  with_server(() => {
    began = start_game(["ann", "bob"])
    skip_news(["ann", "bob"])
    wait_until(began + 10_500)
    expect send("ann", "hint\n") == "{opening_hint}You have 110 seconds.\n"
    wait_until(began + 30_500)
    expect send("ann", "HINT\n") == "{opening_hint}You have 90 seconds.\n"
    expect send("bob", "hint\n") == "Refused: It isn't your turn.\n"

    news = send("ann", "grow h10\n").lines()
    expect news[4].ends_with("a: ann, 2 cells") and news[5].ends_with(" 54% chance")
  })
}

test "a hint goes by the dish in which a leaver's crystal is glass" with scenarios {
  with_server(() => {
    start_and_skip_opening(["ann", "bob", "cy"])
    _ = send("ann", "leave\n")
    _ = receive("bob")
    expect send("bob", "hint\n").lines()[..3] == [
      "grow l12: 54% chance, worth 2.62",
      "grow m11: 54% chance, worth 2.61",
      "grow m13: 53% chance, worth 2.59",
    ]
  })
}

test "a hint needs a room, a game and a turn that hasn't run out" with scenarios {
  with_server(turn_seconds: 2, () => {
    expect send("ann", "hint\n").ends_with("Refused: Join a room first: join ROOM NAME\n")
    gather("lab", ["ann"])
    expect send("ann", "hint\n") == "Refused: No game is under way. Type start to begin one.\n"

    began = start_game(["ann", "bob"])
    _ = receive("ann")
    wait_until(began + 2002)
    reply = send("ann", "hint\n")
    expect reply.starts_with("\nann runs out of time.\n")
    expect reply.ends_with("Waiting for bob.\nRefused: It isn't your turn.\n")
  })
}

test "a hint that races the end of its game comes before it, or is refused" with scenarios {
  with_server(() => {
    start_and_skip_opening(["ann", "bob"])
    (reply, _) =
      simulate(only: [], () => tasks.all(() => send("ann", "hint\n"), () => close("bob")))
    heard = reply + receive("ann")
    expect heard.starts_with(opening_hint) != heard.contains("Refused: No game is under way.")
    expect not (heard.cut_text("bob leaves.").1 else panic("bob has gone")).contains("worth")
  })
}

test "in a rush for hints, those who hang up keep nobody from a hint or a computer's move"
    with scenarios {
  with_server(() => {
    count = 24
    for i in 0..count { _ = send("p{i}", "join r{i} ann\nbot easy\nstart\n") }
    simulate(only: [], () => tasks.each_index(count, i => {
      match i % 6 {
        0 => expect send("p{i}", "hint\n").starts_with(opening_hint)
        1 => expect send_and_await_bots("p{i}", "inlet 1\n").contains("\neasy1 adds a cell")
        else => {
          type_in("p{i}", "hint\n")
          close("p{i}")
        }
      }
    }))

    expect send("p0", "hint\n").starts_with(opening_hint)
  })
}
