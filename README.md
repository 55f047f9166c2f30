# Copper in a Dish

A TCP server for an abstract game of branching crystals, for two to four players. Particles wander in from the rim of a dish and stick to the first crystal that they touch, so long branches starve short ones. The largest crystal wins.

## Run it

    stet build
    tmp/main --listen 127.0.0.1:9000

Each player connects with any line-by-line client, such as `nc 127.0.0.1 9000`. Games are kept in memory, and there's no sign-in.

| Ann types | Bob types |
|-|-|
| `join lab ann` | `join lab bob` |
| `start` | |
| `grow f10` | `inlet 2` |
| `baffle r8 r10` | `look 3` |

## Play it
A game has 24 turns. On yours, you make one move:

| Move | What it does |
|-|-|
| `grow f10` | Adds a cell that shares a side with your crystal |
| `baffle c4 c6`, `baffle c4` | Sets one to three spots of glass in a row or a column. Particles have to go around it |
| `inlet 3` | Sends this turn's particles in at that inlet. Otherwise each takes an open one at random |

The server then prints every crystal's chance of catching the next particle, releases three, and prints the dish again for the next player. A crystal that covers an inlet closes it, so a branch can outgrow its own supply.

```
   a b c d e f g h i j k l m n o p q r s
 1             8 . . . . . 1               a: ann, 16 cells
 2         . . . . . . . . . . .              51% chance
 3       . . . . . . . . . . . . .            tips a11 9%, d7 9%, e7 7%
 4     . . . . . . . . . . . . . . .
 5   . . . . . . . . . . . . . . . . .     b: bob, 18 cells
 6   . . . . . . . . . . . . . . B*. .        49% chance
 7 7 . . A*A*. . . . . # # # . b b . . 2      tips p6 8%, s11 8%, q8 7%
 8 . . . . a . . . . . . . . b b b B*. .
 9 . . . a a . a . . . . . . b . . . . .   A*  one of a's hungriest tips
10 . a . . a a a a . . . b b b . . . . b   1-8 open inlet    # glass
11 A*a a a a . . . . . . . . b b b b b B*
12 . . . . . . . . . . . . . . . . . . .
13 6 . . . . . . . . . . . . . . . . . 3
14   . . . . . . . . . . . . . . . . .
15   . . . . . . . . . . . . . . . . .
16     . . . . . . . . . . . . . . .
17       . . . . . . . . . . . . .
18         . . . . . . . . . . .
19             5 . . . . . 4
```

`look` shows the map again, and `look 3` shows the chances from inlet 3 alone. Neither uses your turn. The other commands are `help`, `rooms`, `leave` and `quit`.

## What's proved
- Every crystal cell is connected to its owner's seed, by cells of the same crystal. No turn removes a cell or changes its owner.
- The forecast gives a crystal no chance exactly when no particle can touch it without first touching a crystal somewhere else. Such a crystal gains nothing from any particle of that release.
- A baffle on empty spots is refused exactly when it would cut an inlet off from every crystal, and nothing else ever cuts one off. That a new dish starts with none cut off is checked each time one is made.
- Each particle adds one cell to the crystal that caught it, and a release has three unless its inlets are all covered.
- A move by anyone but the player to move is refused, and a refused move leaves the game as it was.

## What's only tested
- The percentages, which come from solving the walk's equations in floating point. They're compared with a plain model, tip by tip, and with the outcomes of real particles.
- The order of turns, a baffle's shape, the end of a game and who wins.
- Reading commands, matching a connection to its seat, and printing the map and the forecast.
- Rooms, disconnections, slow clients and players who act at once. A script plays 50 games at a time on the built server.

## The code
| In src/ | What it has |
|-|-|
| grid, paths | Spots, and what it means for one to lead to another |
| dish | Crystals, glass and inlets, with the rules that always hold |
| particles, forecast, banded | The random walk, its odds, and the solver for those |
| game | Turns and the result |
| picture, narration, protocol | What players read and type |
| lobby, talk, main | Rooms, connections and startup |
