test "a computer player's move is made once, and only if its turn is still there" {
  var trial = Trial.new(room_count: 1), rng = random.new(1)
  trial.join(0, 0)
  trial.add_bot(0, :hard)
  for who in 1..3 { trial.join(who, 0) }
  trial.start(0)
  trial.leave(0)
  trial.think(0, edit rng)
  thought = trial.thoughts.pop() else panic("hard1 has the turn")

  trial.leave(1)
  if each(true, false) {
    expect trial.act_on(thought)
  } else {
    // A new room gets to the same position, but with another level to move.
    trial.leave(2)
    trial.join(2, 0)
    for _ in 0..2 { trial.add_bot(2, :easy) }
    trial.join(3, 0)
    trial.start(2)
    trial.leave(2)
    expect trial.state.bot_turn("lab")?.position == thought.turn.position
  }

  expect not trial.act_on(thought)
}
