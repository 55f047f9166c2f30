# Notes

## Open questions
None.

## What must always hold
1. Every cell of my crystal is connected to my seed, and nobody can take one from me while I stay in the game.
2. A crystal that particles can't reach is shown with no chance, and catches none.
3. A baffle that would cut an inlet off from every crystal is refused, and no other glass cuts an open one off, so no particle is ever trapped.
4. The chances that I'm shown are the ones that the next particle really has.
5. Nobody moves out of turn, and a move that's refused changes nothing and costs me nothing.
6. A player who disconnects or stops reading can't hold up the server, or anyone in another game.
7. No turn outlasts its time by more than a second, whatever any player does, and I never lose a turn before my time is up.
8. Each turn ends just once, by a move, by the clock or by its player's leaving, even when these come at the same instant.
9. A release after a missed turn keeps every rule of any other release, and has the chances that were printed for it.
10. A computer player plays by my rules: one legal move on each of its own turns, none at any other time, and no knowledge of where the particles will go.
11. A hinted move is legal, and its chance is the very one that's printed for me if I make it. Asking changes nothing in the game.
12. No room or game goes on without a person in it.
13. If I stay, I lose no cell by another's leaving.
14. Nothing sticks to a crystal that has turned to glass.
15. A move's worth counts no particle that might not enter.
16. The room is told whenever an inlet keeps a leaver's crystal from turning to glass.
17. At the load in README.md, a computer player moves within a second, wherever people connect from.

## Other rules
- A particle sticks as soon as it's side by side with a crystal cell. Corners don't count. If it touches several cells at once, each is as likely to catch it.
- Unless a player chooses an inlet, each particle takes an open one at random. A choice lasts for that turn's release.
- A crystal can cover an inlet, and that closes it for good, even if the crystal turns to glass. It doesn't count as cut off.
- A baffle is one to three cells in a straight line.
- A game ends after 24 turns, or sooner if every inlet is covered. The largest crystal wins.
- "Catching one" means the next particle, so the chances add up to 100%.
- The server is for people who trust each other, so it has no passwords, no rate limit, and no limit on computer players or hints.
- A particle steps up, down, left or right, with the same chance for each empty spot beside it.
- If a chosen inlet is covered partway through a release, the rest of its particles don't enter. Sending them in elsewhere could feed a crystal that was shown with no chance.
- A covered inlet can't be chosen, and a baffle can't be set on an inlet.
- A baffle may wall a crystal in, as long as every open inlet still leads to some crystal. Glass is never removed.
- A chance under 1% is shown as `<1%`, and never as none. One over 99% is shown as `>99%`, unless nothing else could catch the particle. The map marks each crystal's three hungriest tips.
- Players move in the order that they joined. In a room's next game, the one who went first goes after the others, and anyone who has joined since goes last.
- Anyone in a room can start its game, and nobody can join until that's over.
- A player who leaves or disconnects can't return to that game or win it. Their turns pass with no release. The last player left wins.
- A leaver's crystal turns to glass when the turn that's under way ends, which is at once if it was their own. Another player's turn keeps its dish through its release, so that the chances and hints that they were shown stay true (rules 4, 9 and 11). That goes for a game's last turn too.
- A leaving that ends the game changes nothing in the dish, even if an earlier leaver's crystal has yet to turn to glass.
- If two leavers' crystals are due to turn to glass together, they go in the order of play. So if an inlet needs one of the two, the later one stays. News of crystals that stay follows any news of glass, and is in the order of play too.
- A move counts for the turn that's under way when the server reads it. A turn is over at its deadline, so the room is told that the time ran out before a later move is played or refused. A `leave` or a disconnection that late comes after the missed turn too.
- A shutdown abandons every game, and nobody wins by it. A move during one is in time if there was time left when it began.
- A computer player has no clock. If the server is too busy to move it within a second, it moves late, and the next turn still has its full time.
- Hints and computer players wait in one line to be worked out, whatever address they come from.
- `bot` without a proper level is refused for that first, wherever it's typed, as any mistyped command is. `dismiss` takes any one word as a name.
- The clock runs while a hint is worked out. If the turn or the game ends meanwhile, the hint is refused as a move would be then.
- Players who tie for the largest crystal share the win.
- A client that isn't in a game is disconnected an hour after its last line, or after its last game ended if that's later. Typing part of a line can put that off.
- A client is disconnected if it falls 128 KiB behind, or takes none of its waiting output for a minute.
- A name is 1 to 12 letters or digits, and a line is at most 256 bytes. Case doesn't matter. A line that's refused doesn't end the connection.
- `rooms` lists the first 50 rooms that can be joined, by name, and counts the rest.
