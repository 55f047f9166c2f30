# Copper in a Dish

A TCP server for an abstract game of branching crystals, for two to four players. Particles wander in from the rim of a dish and stick to the first crystal that they touch, so long branches starve short ones. The largest crystal wins.

## Run it

    stet build
    tmp/main --listen 127.0.0.1:9000

Each player connects with any line-by-line client, such as `nc 127.0.0.1 9000`. Games are kept in memory.

Run it only for people who trust each other, since it has no passwords and no rate limit. Anyone who can reach it can join a waiting room and start its game, or slow it down for the others.

A turn lasts 120 seconds at most. `--turn-seconds N` sets that for the whole server, from 1 to 3600.

| Ann types | Bob types |
|-|-|
| `join lab ann` | `join lab bob` |
| `start` | |
| `grow f10` | `inlet 2` |
| `baffle r8 r10` | `look 3` |

To play alone, type:

    join lab ann
    bot hard
    start

## Play it
A game has 24 turns, and players who tie for the largest crystal share the win. On your turn, you make one move:

| Move | What it does |
|-|-|
| `grow f10` | Adds a cell that shares a side with your crystal |
| `baffle c4 c6`, `baffle c4` | Sets one to three spots of glass in a row or a column. Particles have to go around it |
| `inlet 3` | Sends this turn's particles in at that inlet. Otherwise each takes an open one at random |

The server then prints every crystal's chance of catching the next particle, releases three, and prints the dish again for the next player. A crystal that covers an inlet closes it, so a branch can outgrow its own supply.

```
   a b c d e f g h i j k l m n o p q r s
 1             8 . . . . . 1               a: ann, 16 cells
 2         . . . . . . . . . . .              51% chance
 3       . . . . . . . . . . . . .            tips a11 9%, d7 9%, e7 7%
 4     . . . . . . . . . . . . . . .
 5   . . . . . . . . . . . . . . . . .     b: bob, 18 cells
 6   . . . . . . . . . . . . . . B*. .        49% chance
 7 7 . . A*A*. . . . . # # # . b b . . 2      tips p6 8%, s11 8%, q8 7%
 8 . . . . a . . . . . . . . b b b B*. .
 9 . . . a a . a . . . . . . b . . . . .   A*  one of a's hungriest tips
10 . a . . a a a a . . . b b b . . . . b   1-8 open inlet    # glass
11 A*a a a a . . . . . . . . b b b b b B*
12 . . . . . . . . . . . . . . . . . . .
13 6 . . . . . . . . . . . . . . . . . 3
14   . . . . . . . . . . . . . . . . .
15   . . . . . . . . . . . . . . . . .
16     . . . . . . . . . . . . . . .
17       . . . . . . . . . . . . .
18         . . . . . . . . . . .
19             5 . . . . . 4
```

`look` shows the map again, and `look 3` shows the chances from inlet 3 alone. Neither uses your turn. The other commands are `help`, `rooms`, `leave` and `quit`.

### The clock
Each turn has the full time, counted from its start, and the line after "Your turn" says how many seconds are left. Nothing restarts or pauses it: not `look`, a refused move or another player's leaving.

If your time runs out, the turn goes on without your move: the chances are printed, three particles enter at any open inlet, and it counts as one of the 24. You stay in the game, and can still win it.

A move counts for the turn that's under way when the server reads it. So one that comes too late is refused if it's someone else's turn by then, and is your next move if your turn has come round again. **Take care against computer players.** They move so quickly that a late move is usually played on your next turn, in a dish that you haven't seen. If your time runs out while you're typing, erase the line.

If you run out of time on two of your own turns in a row, it's as if you had typed `leave`. That turn has no release, and you stay connected. No clock runs during a shutdown.

### Leaving
If you leave a game that goes on without you, your crystal turns to glass, whether you type `leave` or `quit`, disconnect or run out of time twice. Each of its cells, the seed too, is then like a baffle's: it's drawn as `#` and catches nothing, particles go around it, and nobody can grow or set a baffle there. An inlet that it covered stays closed. Your turns pass with no release.

The room reads "ann's crystal turns to glass." when the turn that's under way ends. That's at once if the turn was yours, and goes for a game's last turn too. Another player's turn has its release first, so the chances and hints that they were shown stay true. A leaving that ends the game changes nothing in the dish, even if an earlier leaver's crystal has yet to turn to glass, and brings no news of any crystal.

There's one exception, since no particle may be trapped. While an open inlet leads to no other crystal, yours stays and goes on catching particles, and that inlet stays open. The room reads "ann's crystal stays, since an open inlet leads to no other." each time that it would have turned to glass. That's at the end of each turn that's played, missed or left, but not one that's passed over. It turns to glass at the end of the first turn after which no open inlet needs it.

### Computer players
Between games, anyone in a room can add one with `bot easy` or `bot hard`, and remove one by its name, as in `dismiss hard1`. It takes one of the four places, can win, and stays for later games. It moves within a second, never runs out of time and never sets a baffle. When the last person goes, so do the room and its game.

- **Easy** grows at a random legal spot. With nowhere to grow, it chooses a random open inlet.
- **Hard** makes the `grow` or `inlet` move that's worth most.

A move's **worth** is your chance of catching the next particle after that move, times the fewest particles that its release can have, plus 1 for a `grow`. That's roughly how many cells the turn will gain you. A release stops once its inlets are covered, so in the dish as the move leaves it, an open inlet counts:

- **1** if it shares a side with any crystal
- otherwise **2** if it shares a side with an empty spot that shares a side with any crystal
- otherwise **3**

An `inlet` move has its inlet's count. A `grow` has the sum for all open inlets, up to 3.

Moves within a millionth of the best are tied. Then a `grow` comes before an `inlet`, the spot nearest the top and then the left comes first, and so does the lowest inlet.

### Hints
On your turn, in any game, `hint` shows the three moves that are worth most to you. The first is what hard would play.

    grow h10: 54% chance, worth 2.62
    grow g9: 53% chance, worth 2.60
    grow g11: 53% chance, worth 2.60

Only you read it. It doesn't use your turn or stop your clock, and you may ask again.

## How much load it takes
Three things are promised within a second: a computer player moves within one, a hint is answered within one, and no turn outlasts its time by more than one. There's no limit on computer players or hints, so enough of either can break all three promises.

On four cores, they were measured to hold with both of these at once, and an address for each person:
- **400 rooms** of one person and three hard computer players, all playing without pause
- **100 people** sending `hint` without pause

In ten runs of 10 to 20 seconds, the slowest computer move of a run took 0.3 to 0.9 seconds, and usually 0.5 or less. No hint took over 0.5 seconds, and no turn ended more than 0.5 late. It's much the same with everyone on one address. At 1,000 such rooms, a move took up to 2.1 seconds. A slower or busier machine takes less load. To measure yours:

    stet build && PROGRAM=tmp/main PORT=9000 stet run slow/load.stet

## What's proved
The proofs cover the rules of the game. They leave out three jobs, which are only tested: reading what you type, working out the percentages, and printing what happened.

**The dish**
- Every crystal cell is connected to its owner's seed, by cells of the same crystal.
- No turn or leaving removes glass, or takes a cell from a player who stays.
- No open inlet is ever cut off from every crystal.
- No particle is ever trapped: wherever it has wandered, it still has a way to a crystal. How soon it finds that way is up to chance, so it isn't proved that a walk ends.

**A move**
- A move is accepted exactly when it's that player's turn, its time hasn't run out and the move is legal. A refused move leaves the game as it was.
- `grow` is legal on an empty spot beside your own crystal, and adds just that cell to it.
- A baffle is legal if it's one to three empty spots in a row or a column and neither covers an open inlet nor cuts one off. It puts glass on just the spots from one end to the other.
- `inlet` is legal if that inlet is open, and the turn's particles then enter only there.
- You can move only in your own room's game, and only as the player who has your name. It's only tested that the names in a room differ, and that each move does reach the game and is kept.

**The forecast and the release**
- The forecast before a release is made for the dish as the move left it, and for the inlets that the move allows. The release starts from that same dish and those inlets.
- Each map is drawn from the forecast for its own dish.
- A crystal has no chance exactly when no particle can touch it without first touching a crystal somewhere else. It then gains nothing from that release.
- Each particle adds one cell to the crystal that caught it, at a spot that it could reach from its inlet. The release changes nothing else, and never panics.
- A release has three particles, unless all the inlets that it may use get covered first.

**The game**
- Turns go round the players in order, and pass over just those who have left.
- A game is over exactly when 24 turns have gone, every inlet is covered or fewer than two players remain. The winners are exactly the remaining players with the most cells.

**Leaving**
- When a turn ends, each leaver's crystal turns to glass, whole, unless an open inlet would then be cut off. No other crystal does.
- The crystals that a turn reports as staying are exactly the leavers' that are still there, and an open inlet needs each. A leaving reports none if it's on another player's turn or ends the game.
- Your leaving doesn't change the dish partway through another player's turn. If it ends the game, it doesn't change the dish at all.
- A crystal that has turned to glass has no chance in any later release, catches nothing and never has a cell again.
- Every room, and so every game, has a person in it.

These hold once a player counts as having left. It's only tested that `leave`, `quit`, a disconnection and a second missed turn each take the right player out.

**The clock**
- Each turn starts with the full time. A refused move, or another player's leaving, doesn't change its deadline.
- No turn is missed before its deadline, and no person's move is accepted in it from then on. A computer player never misses a turn.
- A missed turn counts as one turn, and leaves you in the game. Its particles enter the dish as it stood, at any open inlet, and keep all the rules above.
- The clock puts you out only when your time is up and you missed your previous turn too. That second miss never has a release.

These go by the time that the game is told. It's only tested that this is the right time, and that an overdue turn is then ended.

**Computer players and hints**
- A computer player chooses a legal move, and never a baffle.
- The server moves for a computer player only on that player's turn. It's only tested that each such turn does get its move, and that a move chosen for an earlier dish is dropped.
- You get a hint only on your own turn, for your crystal and the dish as it stands. Asking changes no room, game or deadline.
- A hinted move is legal, and its chance comes from the very forecast that the turn has if you make it. It's only tested that the hint takes your own chance from that forecast, and that its three moves are the best.
- If you make a hinted move, every particle that was counted for it does enter, however they fall. It's only tested that the count is no lower than it has to be, and that worth is worked out from it.

**A connection**
- While the server waits for you to type, even partway through a line, news from your room can interrupt the wait. That the news then reaches you is only tested.

## What's checked at run time
- A new dish has no inlet cut off.
- The forecast's equations can be solved, which the solver checks row by row. It's proved that a particle can stick from each spot that they follow it through, but the algebra from there isn't.

## What's only tested
- The percentages, which come from solving the walk's equations in floating point. They're compared tip by tip with a plain model, and with real particles: 20,000 first particles in each of six cases, and 3,000 second and third ones. For a tip that has 10%, the first particles have to agree to about one point, and the others to about two.
- That each particle draws its own inlet, that each cell it touches is as likely to catch it, and that each release is drawn afresh.
- The dish's shape, and where its inlets and seeds are.
- Reading commands, and printing. Random maps are read back and compared with their dish and forecast.
- That a turn ends within a second of its deadline whatever players do, that it ends just once when a move, a leaving and the clock come together, and that a shutdown stops the clocks.
- Rooms, the seats in a room's later games, the seconds that a player is told, what follows a second miss, and who hears what. Random play is compared with a plain model of those.
- Worth, ties and hard's choice, which are compared with a plain model. The particles that a worth counts are also compared with a search of every way that they could fall.
- That easy's choices are equally likely. Neither easy nor hard is handed more than the dish and its seat, and a release is drawn only after the move is chosen.
- Seating and dismissing computer players, and that none moves in a shutdown. A script times their moves on the built server, in 20 rooms and beside a flood of hints. It then times moves, hints and turns in 100 rooms, beside 100 people sending `hint`, with an address for each person.
- That no command needs more than a connection's share of memory, among 20,000 rooms.
- Disconnections, the idle limit, shutdowns, stalled clients and players who act at once. A script plays 50 games at a time on the built server, beside a client that has stopped reading, and lets the real clock end 50 more.

## The code
| In src/ | What it has |
|-|-|
| grid, paths | Spots, and what it means for one to lead to another |
| dish | Crystals, glass and inlets, with the rules that always hold |
| particles, forecast, banded | The random walk, its odds, and the solver for those |
| game | Turns and the result |
| strategy | What moves are worth, and which a computer player makes |
| thinking | The line in which hints and computer players wait to be worked out |
| picture, narration, protocol | What players read and type |
| lobby, talk, timekeeper, bots, main | Rooms, connections, the tasks that keep time and move computer players, and startup |
