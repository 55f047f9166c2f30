# Reviews

## 2027-01-09, at ae9670e
**No bug found.** All of this was tried on the built server, over sockets:
- About 2,600 random games of two to four people, heavy in baffles near inlets, growth to the rim and leavings, compared with a model written for this review. It agreed on every refusal, catch, turn and winner, on 84,000 maps with their percentages and tips, on 1,200 hints, and on 2,300 crystals that turned to glass.
- Lines of 255 to 258 bytes with LF and CR LF, overlong lines in pieces, bytes that aren't text, a half-closed connection, a person named `hard1`, and rejoining a game.
- Three people running out of time in turn beside a computer player, a player who stops reading, and a shutdown during games.
- Floods of `look` (500 clients), and of `hint`, `help`, blank lines and one endless line (100 each). No turn ended more than about 0.1 s late. Bursts of `start` and `leave`, or `bot` and `dismiss`, didn't disconnect the room's other player.
- 400, 1,000 and 2,000 rooms with three hard computer players each. Their slowest moves took 0.3, 0.5 and 0.9 s.

### For the owner to decide
1. **A leaver's crystal can go on taking particles to the end of the game.** This is the open question in NOTES.md, and departs from the ticket. ann, bob and cy play `baffle i4 i6`, `baffle k4 k6`, `baffle i1 i3`, `baffle k2 k3`, `baffle l2 m2` and `inlet 5`, so that inlet 1 leads only to ann. Then ann types `leave`. Her crystal stays, and catches from the other inlets too: one map gave her 27%. In 39 such games, with bob and cy following their hints, it never turned to glass, and took up to 8 of the 33 or so particles that were left. The room isn't told why, and `help` doesn't mention it.
2. **Against a computer player, a late move is usually played, and not refused.** With `--turn-seconds 1`, type `join lab ann`, `bot hard` and `start`, and send `inlet 3` after 1.4 s. Turn 1 was missed and hard1 has already moved, so it becomes ann's move for turn 3, in a dish that has seven new cells. The server can't tell which turn she meant, but README.md says "A move that comes too late is refused."
3. **A dropped connection loses the game for good.** Its player can't rejoin, and their crystal turns to glass. NOTES.md says so, and it looks deliberate.

The lack of passwords and of a limit on load isn't listed, since the owner has decided those.

## 2027-01-09, at b5e849e
**One bug found.** This review looked where the one above didn't, again on the built server.

### Bug: computer players take up to 13 seconds at a load that README.md says takes 0.7
**Input.** It's the load in README.md, on four cores, with each person connecting from an address of their own, as real players do. On one machine, bind each client's socket to a different 127.x.y.z.
- 400 people each send `join rN ann`, three of `bot hard`, and `start`. They play an open `inlet` as soon as it's their turn, and `start` again when a game ends.
- 100 more each send `join hN bob`, `bot easy` and `start`, and then `hint` whenever the last one has been answered.
- Time each move from "Waiting for hard1." to "hard1 adds …" or "hard1 chooses …", and likewise for the other two.

**Right answer.** Every computer player moves within a second. README.md says that this promise holds up to 400 such rooms and 100 such people, and that "The slowest computer move took 0.7 seconds, even with both loads at once". It doesn't say that everyone has to share one address.

**What it did.** In a run of 40 seconds, 1,834 of 1,870 moves were late, and half took over 8 seconds. Each of five runs had a slowest move of 11 seconds or more. Much less load breaks the promise too:

| Rooms | People sending `hint` | Slowest move, all from one address | Slowest move, an address each |
|-|-|-|-|
| 400 | 100 | 0.7 s | **13.4 s** |
| 400 | 10 | 0.5 s | **1.4 s** |
| 100 | 30 | 0.1 s | **1.3 s** |
| 50 | 100 | 0.1 s | **1.3 s** |
| 400 | 5 | 0.4 s | 0.6 s |

Under the full load from many addresses, hints still came in about 0.1 s, and people's turns still ran out on time.

### What else was tried, with nothing wrong
- About 2,500 games against computer players, compared with a model written for this review: 20,000 of hard's moves, 19,000 of easy's, 130,000 maps (7,500 from `look N`) and the order of play in a room's later games. Easy's choices were even, and a walled-in computer player chose inlets.
- Who caught 178,000 real particles, against the model's chances, by seat and by size of chance.
- 150,000 games on one pair of connections, and 75,000 connections reset around a hint or a computer player's turn. The server stayed at 4 MB.
- A full server (9,936 connections here), its `rooms`, and nearly all of them closing at once. Up to 300 clients sending bursts of `join`, `start` and `leave` at one room. A stalled player's minute, and a restart on the same port.
- The one-hour idle limit on the real clock: silent, waiting in a room, partway through a line, during a game, and after one that ended by a leaving or by the clock. Each ended when NOTES.md says, and nobody in a game was dropped.
- First lines that resemble HTTP, telnet's negotiation, a byte-order mark, tabs, odd numbers, typing a byte at a time, and odd options.

### For the owner to decide
1. **The best hint is often overrated when a crystal is about to cover the inlet.** Worth counts three particles, but a release stops once its chosen inlet is covered. With a crystal beside inlet 7, `hint` gave `inlet 7: 100% chance, worth 3.00` ahead of `grow j10: 49% chance, worth 2.46`. That `inlet` can gain only one cell, and the `grow` gains one before its three particles. In 200 games against `bot hard`, always playing the first hint, 142 of 2,399 moves released one particle and 127 released two. Hard chooses the same way. The formula is the one that you asked for, but README.md calls it "roughly how many cells the turn will gain you".
2. **A restart loses every game and room.** README.md and NOTES.md say so, and it looks deliberate.
