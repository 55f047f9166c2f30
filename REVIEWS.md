# Reviews

## 2027-01-09, at ae9670e
**No bug found.** All of this was tried on the built server, over sockets:
- About 2,600 random games of two to four people, heavy in baffles near inlets, growth to the rim and leavings, compared with a model written for this review. It agreed on every refusal, catch, turn and winner, on 84,000 maps with their percentages and tips, on 1,200 hints, and on 2,300 crystals that turned to glass.
- Lines of 255 to 258 bytes with LF and CR LF, overlong lines in pieces, bytes that aren't text, a half-closed connection, a person named `hard1`, and rejoining a game.
- Three people running out of time in turn beside a computer player, a player who stops reading, and a shutdown during games.
- Floods of `look` (500 clients), and of `hint`, `help`, blank lines and one endless line (100 each). No turn ended more than about 0.1 s late. Bursts of `start` and `leave`, or `bot` and `dismiss`, didn't disconnect the room's other player.
- 400, 1,000 and 2,000 rooms with three hard computer players each. Their slowest moves took 0.3, 0.5 and 0.9 s.

### For the owner to decide
1. **A leaver's crystal can go on taking particles to the end of the game.** This is the open question in NOTES.md, and departs from the ticket. ann, bob and cy play `baffle i4 i6`, `baffle k4 k6`, `baffle i1 i3`, `baffle k2 k3`, `baffle l2 m2` and `inlet 5`, so that inlet 1 leads only to ann. Then ann types `leave`. Her crystal stays, and catches from the other inlets too: one map gave her 27%. In 39 such games, with bob and cy following their hints, it never turned to glass, and took up to 8 of the 33 or so particles that were left. The room isn't told why, and `help` doesn't mention it.
2. **Against a computer player, a late move is usually played, and not refused.** With `--turn-seconds 1`, type `join lab ann`, `bot hard` and `start`, and send `inlet 3` after 1.4 s. Turn 1 was missed and hard1 has already moved, so it becomes ann's move for turn 3, in a dish that has seven new cells. The server can't tell which turn she meant, but README.md says "A move that comes too late is refused."
3. **A dropped connection loses the game for good.** Its player can't rejoin, and their crystal turns to glass. NOTES.md says so, and it looks deliberate.

The lack of passwords and of a limit on load isn't listed, since the owner has decided those.
