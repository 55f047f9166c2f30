// Joining, leaving and listing rooms.
import tasks
import server/scenarios { close }
import ../main { gather, receive, send, start_and_skip_opening, with_server }

test "a room hears who comes and goes, and other rooms don't" with scenarios {
  with_server(() => {
    expect receive("ann").starts_with("Welcome to Copper in a Dish.")
    expect send("ann", "join lab ann\r\n")
      == "ann joins lab. Here now: ann.\nWait for another player.\n"
    gather("attic", ["cy"])

    _ = send("bob", "join lab bob\n")
    expect receive("ann") == "bob joins lab. Here now: ann, bob.\nType start to begin.\n"
    close("bob")
    expect receive("ann") == "bob leaves.\n"
    expect receive("cy") == ""
  })
}

test "a client has one place, under a name of its own" with scenarios {
  with_server(() => {
    gather("lab", ["ann"])
    expect send("ann", "join attic ann\n") == "Refused: You're already in a room.\n"
    expect send("bob", "join lab ANN\n").ends_with("Refused: Someone in that room has that name.\n")
  })
}

test "of five who join at once, four get in" with scenarios {
  with_server(() => {
    replies = simulate(only: [], () => tasks.map_index(5, i => send("p{i}", "join lab p{i}\n")))
    expect replies.count(reply => reply.ends_with("Refused: That room is full.\n")) == 1
  })
}

test "the list has the rooms that can be joined, and an empty room is gone" with scenarios {
  with_server(() => {
    start_and_skip_opening(["ann", "bob"], room: "busy")
    gather("lab", ["cy", "di"])
    gather("attic", ["ed"])
    gather("full", ["p1", "p2", "p3", "p4"])
    expect send("ann", "rooms\n") == "attic: ed\nlab: cy, di\n"

    expect send("ed", "leave\nrooms\n") == "You leave attic.\nlab: cy, di\n"
    expect send("ed", "leave\n").starts_with("Refused: Join a room first")
    expect send("ed", "join lab ed\n").starts_with("ed joins lab. Here now: cy, di, ed.")
  })
}
