# Copper in a Dish

This is a TCP server for an abstract game of branching crystals, for two to four players. Each player owns a crystal in a small dish. Particles wander in from the rim and stick to the first crystal that they touch, so long branches starve short ones. The server shows everyone's chance of catching the next particle, and the largest crystal wins.

## Start it

    stet build
    tmp/main --listen 127.0.0.1:9000

A turn lasts 120 seconds at most, and `--turn-seconds N` changes that to anything from 1 to 3600. Games are kept in memory, so stopping the server ends them.

**Run it only for people who trust each other,** since it has no passwords and no rate limit. Anyone who can reach it can join a waiting room and start its game, or slow it down for the others.

## Play a first game
Connect with any line-by-line client, such as `nc 127.0.0.1 9000`. Then type these lines to open a room called lab, add a computer player and begin:

    join lab ann
    bot hard
    start

The server prints the dish. Your crystal is the `A*` in column g and row 10.

```
Turn 1 of 24. The chances from any open inlet are:
   a b c d e f g h i j k l m n o p q r s
 1             8 . . . . . 1               a: ann, 1 cell
 2         . . . . . . . . . . .              50% chance
 3       . . . . . . . . . . . . .            tips g10 50%
 4     . . . . . . . . . . . . . . .
 5   . . . . . . . . . . . . . . . . .     b: hard1, 1 cell
 6   . . . . . . . . . . . . . . . . .        50% chance
 7 7 . . . . . . . . . . . . . . . . . 2      tips m10 50%
 8 . . . . . . . . . . . . . . . . . . .
 9 . . . . . . . . . . . . . . . . . . .   A*  one of a's hungriest tips
10 . . . . . . A*. . . . . B*. . . . . .   1-8 open inlet    # glass
11 . . . . . . . . . . . . . . . . . . .
12 . . . . . . . . . . . . . . . . . . .
13 6 . . . . . . . . . . . . . . . . . 3
14   . . . . . . . . . . . . . . . . .
15   . . . . . . . . . . . . . . . . .
16     . . . . . . . . . . . . . . .
17       . . . . . . . . . . . . .
18         . . . . . . . . . . .
19             5 . . . . . 4
Your turn, ann (a): grow SPOT, baffle SPOT SPOT or inlet NUMBER.
You have 120 seconds.
```

The numbers on the rim are the inlets, where particles enter. Stars mark each crystal's three hungriest tips, which are the cells that are likeliest to catch one. Type `hint` to see your three best moves:

    grow h10: 54% chance, worth 2.62
    grow g9: 53% chance, worth 2.60
    grow g11: 53% chance, worth 2.60

Now type `grow h10`. The server prints the new chances, releases three particles and shows where they stuck. The computer player then moves, and it's your turn again. On each turn you make one of these moves:

| Move | What it does |
|-|-|
| `grow f10` | It adds a cell that shares a side with your crystal. |
| `baffle c4 c6`, `baffle c4` | It sets one to three spots of glass in a row or a column, which particles have to go around. |
| `inlet 3` | It sends this turn's particles in at that inlet. Otherwise each takes an open one at random. |

A crystal that covers an inlet closes it for good. The game ends after 24 turns, or sooner if every inlet is covered or only one player is left. Players who tie for the largest crystal share the win.

To play with friends, have each type `join lab` and a name of their own before anyone types `start`. `look` shows the map again, and `look 3` shows the chances from inlet 3 alone. The other commands are `help`, `rooms`, `leave` and `quit`.

**Take care with late moves.** A move counts for the turn that's under way when the server reads it, so a late one is refused only if it's someone else's turn by then. Computer players move so quickly that it's usually played on your next turn, in a dish that you haven't seen. If your time runs out while you're typing, erase the line.

## What's proved
The compiler proves these rules for every game.

**The dish.** Every crystal cell is connected to its owner's seed. No turn or leaving removes glass, or takes a cell from a player who stays. No open inlet is cut off from every crystal, so a particle always has a way to one.

**Moves.** A move is accepted exactly when it's legal, in turn and in time. It does just what was asked, and a refused one changes nothing. You can move only in your own room's game, as the player who has your name.

**Releases.** The forecast before a release is made for the very dish and inlets that the release uses, and each map is drawn from the forecast for its own dish. A crystal has no chance exactly when particles can't reach it, and it then catches none. Each particle adds one cell, at a spot that it could reach, and changes nothing else. A release has three particles unless its inlets get covered first, and it never panics.

**The game.** Turns go round in order, and pass over just those who have left. A game is over exactly when 24 turns have gone, every inlet is covered or fewer than two players remain. Its winners are the remaining players with the most cells. Every room has a person in it.

**Leaving.** When a turn ends, each leaver's crystal turns to glass unless an open inlet needs it, and the turn reports exactly those that stay. No other crystal turns to glass, and one that has never catches again. A leaving doesn't change the dish if it's on another player's turn or ends the game.

**The clock.** Each turn starts with the full time, and neither a refused move nor another player's leaving changes its deadline. No turn is missed before then, and a computer player misses none. A missed turn's release keeps every rule above. The clock puts you out only for a second miss in a row, and that turn has no release.

**Computer players and hints.** A computer player chooses a legal move that isn't a baffle, and the server makes it only on that player's turn. You get a hint only on your turn, for the dish as it stands, and asking changes no game. A hinted move is legal, its chance comes from the forecast that the turn would have, and every particle that's counted for it does enter.

**Connections.** News from your room can interrupt the server's wait for your typing, even partway through a line.

## What's only tested
- **The percentages** come from solving the walk's equations in floating point. They're compared tip by tip with a plain model and with thousands of real particles, which have to agree to a point or two on a tip that has 10%. Tests also check that particles draw their inlets and tips evenly, and afresh for each release.
- **Reading and printing** are tested, as are the dish's shape and the places of its inlets and seeds. Random maps are read back and compared with their dish.
- **Rooms** are compared with a plain model in random play. That covers who has which name and seat, who hears what, that each move reaches its game, and that each way of leaving takes the right player out.
- **Keeping time** is tested, since the proofs go by the time that a game is told. An overdue turn ends within a second and just once, whatever players do, and a shutdown stops the clocks and the computer players.
- **Worth and the choice of moves** are compared with a plain model. A hint takes your own chance from the forecast, counts no fewer particles than it has to, and gives the three best moves. Easy chooses evenly. Each computer player's turn gets its move, a move for an earlier dish is dropped, and the release is drawn only after the choice.
- **Connections** are tested with clients that disconnect, stall, fall silent, type half a line or act at once, and with a limit on each command's memory among 20,000 rooms. A script times the built server over real sockets, with up to 100 rooms and 100 people sending `hint`.

Two things are checked as the server runs: that a new dish has no inlet cut off, and that a forecast's equations can be solved. It isn't proved that a particle's walk ends, since how soon it finds a crystal is up to chance.

## How much load it takes
A computer player should move within a second, a hint should be answered within one, and no turn should outlast its time by more than one. There's no limit on computer players or hints, so enough of either can break all three promises.

On four cores, with an address for each person, they were measured to hold with both of these at once:
- **400 rooms** had one person and three hard computer players each, all playing without pause.
- **100 people** sent `hint` without pause.

In ten runs of 10 to 20 seconds, the slowest computer move of a run took 0.3 to 0.9 seconds, and usually 0.5 or less. No hint took over 0.5 seconds, and no turn ended more than 0.5 late. It's much the same with everyone on one address. At 1,000 such rooms, a move took up to 2.1 seconds. A slower or busier machine takes less load: in later runs with 400 rooms, the slowest move took 0.95 to 1.4 seconds. To measure your machine, run:

    stet build && PROGRAM=tmp/main PORT=9000 stet run slow/load.stet

## The finer rules
NOTES.md has those that aren't here.

### Glass and inlets
A baffle needs empty spots. It's refused if it would cover an open inlet, or cut one off from every crystal. A covered inlet can't be chosen or looked at. If a chosen inlet is covered partway through a release, the rest of its particles don't enter, since elsewhere they could feed a crystal that was shown with no chance.

### The clock
Nothing pauses or restarts a turn's clock, and neither `look` nor `hint` uses your turn. If your time runs out, three particles enter at any open inlet without your move, and that counts as one of the 24 turns. If it runs out on two of your own turns in a row, it's as if you had typed `leave`, and you stay connected. No clock runs during a shutdown.

### Leaving
If you leave, quit or disconnect, you can't win, and your turns pass with no release. Your whole crystal turns to glass when the turn that's under way ends, even if that's the game's last. This is at once on your own turn. Another player's turn has its release first, so that the chances and hints that they were shown stay true. The room is told, and each of your cells is then like a baffle's: it's drawn as `#`, catches nothing and can't be played on. An inlet that it covered stays closed.

While an open inlet leads to no other crystal, yours stays and goes on catching particles. The room is told so at the end of each turn that's played, missed or left, until no inlet needs it and it turns to glass.

A leaving that ends the game changes nothing in the dish and brings no news of any crystal, even if an earlier leaver's has yet to turn to glass.

### Computer players
Between games, anyone in a room can add one with `bot easy` or `bot hard`, and remove one by its name, as in `dismiss hard1`. It takes one of the four places, can win, has no clock and stays for later games. When the last person goes, so do the room and its game.

Easy grows at a random legal spot, or chooses a random open inlet if it has nowhere to grow. Hard makes the `grow` or `inlet` move that's worth most, which is the one that `hint` puts first. Only you read your hint.

### What a move is worth
A move's worth is roughly how many cells the turn will gain you. It's your chance of catching the next particle after that move, times the fewest particles that its release can have, plus 1 for a `grow`.

In the dish as the move leaves it, an open inlet counts 1 particle if it shares a side with any crystal, 2 if it shares one with an empty spot that does, and otherwise 3. An `inlet` move has its inlet's count, and a `grow` has the sum for all open inlets, up to 3.

Moves within a millionth of the best are tied. Then a `grow` comes before an `inlet`, the spot nearest the top and then the left comes first, and so does the lowest inlet.

## The code
`stet prove` checks the proofs, and `stet test --scripts` runs the tests.

| Where | What it has |
|-|-|
| src/grid, paths | Spots, and what it means for one to lead to another |
| src/dish | Crystals, glass and inlets, with the rules that always hold |
| src/particles, forecast, banded | The random walk, its odds, and the solver for those |
| src/game | Turns and the result |
| src/strategy, thinking | What moves are worth, and the line in which they wait to be worked out |
| src/picture, narration, protocol | What players read and type |
| src/lobby, lobby/ | The shared state, with a part each for outboxes, seating, games, computer players' turns and clocks |
| src/talk, timekeeper, bots, main | Connections, the tasks that keep time and move computer players, and startup |
| src/scenes/ | Tests of what clients see, by topic. Their helpers are in src/main.tests |
| test/, slow/ | Scripts that load the built server, and a reader of printed maps |
