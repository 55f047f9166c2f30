# Notes

## What must always hold
1. Every cell of my crystal is connected to my seed. While I stay in the game, nobody can take one from me, by a move or by leaving.
2. A crystal that particles can't reach, or that has turned to glass, is shown with no chance and catches none.
3. A baffle that would cut an inlet off from every crystal is refused, and no other glass cuts an open one off, so no particle is ever trapped.
4. The room is told whenever an inlet keeps a leaver's crystal from turning to glass.
5. The chances that I'm shown are the ones that the next particle really has. A release after a missed turn keeps this rule, and every other rule of a release.
6. Nobody moves out of turn, and a move that's refused changes nothing and costs me nothing.
7. Each turn ends just once, by a move, by the clock or by its player's leaving, even when these come at the same instant.
8. No turn outlasts its time by more than a second, whatever any player does, and I never lose a turn before my time is up.
9. A player who disconnects or stops reading can't hold up the server, or anyone in another game.
10. A computer player plays by my rules: one legal move on each of its own turns, and no knowledge of where the particles will go. At the load in README.md it moves within a second, wherever people connect from.
11. A hinted move is legal, its chance is the very one that's printed for me if I make it, and its worth counts no particle that might not enter. Asking changes nothing in the game.
12. No room or game goes on without a person in it.

## Other rules
These are the ones that neither SPEC.md nor README.md gives.

### The dish
- A particle steps up, down, left or right, with the same chance for each empty spot beside it. It sticks as soon as it's side by side with a crystal cell, and corners don't count. If it touches several cells at once, each is as likely to catch it.
- A baffle may wall a crystal in. An inlet that a crystal has covered doesn't count as cut off.
- A chance under 1% is shown as `<1%`, and never as none. One over 99% is shown as `>99%`, unless nothing else could catch the particle.

### Rooms and leaving
- Players move in the order that they joined. In a room's next game, the one who went first goes after the others, and anyone who has joined since goes last.
- Nobody can join a room during its game, so a player who leaves or disconnects can't return to it.
- If two leavers' crystals are due to turn to glass together, they go in the order of play. So if an inlet needs one of the two, the later one stays. News of crystals that stay follows any news of glass, and is in the order of play too.
- `rooms` lists the first 50 rooms that can be joined, by name, and counts the rest.

### Time
- A turn is over at its deadline. So the room is told that the time ran out before it hears of a later move, `leave` or disconnection, and before a later move is refused.
- A shutdown abandons every game, and nobody wins by it. A move during one is in time if there was time left when it began.
- If the server is too busy to move a computer player within a second, it moves late, and the next turn still has its full time.
- Hints and computer players wait in one line to be worked out, whatever address they come from. If the turn or the game ends while a hint waits, the hint is refused as a move would be then.

### Connections
- A name is 1 to 12 letters or digits, though `dismiss` takes any one word. A line is at most 256 bytes, and case doesn't matter.
- A mistyped command, such as `bot` without a proper level, is refused for that first, wherever it's typed. A line that's refused doesn't end the connection.
- A client that isn't in a game is disconnected an hour after its last line, or after its last game ended if that's later. Typing part of a line can put that off.
- A client is disconnected if it falls 128 KiB behind, or takes none of its waiting output for a minute.
