# Bear on Thin Ice

This is a game for the terminal. You are a polar bear, with 70 seconds to cross new sea ice to the solid
pack before the wind opens the water. You can run, slide or sprawl, and the color of the ice tells you
which of those it will bear. Your steps leave cracks, the wind makes them grow and join, and whole
plates drift away.

It's best with 256 colors or more and at least 80 by 24 characters.

## Your first crossing
Build the game, and start it on ice number 7. A seed always gives the same ice, and without `--seed` the
game picks one at random.

    stet build
    tmp/main --seed 7

You see the bear from above, on the shore at the left. The top of the screen looks like this, and the
clock waits for your first move.

     SPRAWL ······ 15 kg x 30  pack ··········  wind ·········· 70 s left  swims 0
    ╭ Bear on Thin Ice ────────────────────────────────────────────────────────────╮
    │ Reach the pack, far to the right, before the wind opens the water.           │
    │ Run on pale ice to build up speed. Slide over blue ice, and fast over gray.  │
    │ Sprawl when nothing else will hold. Ice 7. Press Space to run.               │
    ╰──────────────────────────────────────────────────────────────────────────────╯

1. Press Space. The bear runs to the right, and the top line says `RUN` and `225 kg x 2`, which is its
   weight on each of two paws.
2. Leave the keys alone, and after about 7 seconds the bear falls through thin ice. The top line says
   `SPLASH` and `swims 1`. A swim costs time, but it doesn't end the crossing.
3. Press `r` for the same ice again, and Space to run. This time, steer toward pale ice with the up and
   down arrows, and the right arrow to straighten out. Press Space to slide just before darker ice, and
   again to run once you're past it. `p` pauses while you look ahead.
4. The finish says `Safe on the pack!` or `The wind has opened the water.`, and shows your time, your
   swims and your trail over the broken ice. Press `q` to quit.

## The keys
| Key | What it does |
|-|-|
| Space | Run, or if running, slide |
| z, x, c (or 1, 2, 3) | Run, slide, sprawl |
| Arrows (or w, a, s, d) | Turn an eighth of a circle toward that side. At the finish, left and right follow the trail |
| p or Esc | Pause |
| m, b | Mark this moment, go back to the mark. Not in a journey |
| r, n, q | Retry this ice, try new ice, quit. A journey has its own uses for r and n |

Outside a journey, new ice is the next seed. Your best time lasts through retries of the same ice, and
nothing is saved.

## Reading the ice
The ice is a grid of small cells, and the bear weighs 450 kg. Running puts that on 2 paws, sliding on 15
cells of belly, and sprawling on 30 cells. These three are its gaits. A slide only loses speed and hardly
steers, so build up speed and aim first.

| Ice | What it bears |
|-|-|
| White | A run |
| Pale blue | A run, though each step cracks it |
| Blue | A slide |
| Gray | A sprawl. A fast slide gets over most of it |
| Nearly black | Nothing for long |

A bear that gets up to run on the thinnest pale blue ice can fall through its own cracks, since a slow
start keeps it among them.

Purple ice is cracked, and its shade says what it still bears unharmed. The legend shows each shade
beside the whole ice that bears the same gait.

| Purple | With few colors | Strength left | What it bears |
|-|-|-|-|
| Lightest | `&` | 225 kg or more | A run |
| Light | `%` | 30 kg or more | A slide |
| Dark | `x` | 15 kg or more | A sprawl |
| Darkest | `:` | Less | Nothing |

A bear that falls in flounders, swims until it finds ice that will bear it, and climbs out sprawling.
Gray ice or better will do. It has a rim of foam for as long as it's in the water.

## A mark
To try a hard stretch again, press `m` before it, in play or in a pause. `b` goes back to that moment,
paused, from play, a pause or the finish, and forgets all that came after. There's one mark, and its time
is on the bottom line. It stays until `m` replaces it, or `r` or `n` brings fresh ice.

A crossing that has gone back is practice until `r` or `n`. Its finish says so, and it sets no best. A
best that you had already set stays.

A journey has no marks, since every second, swim and life counts there.

## A journey
A journey is five crossings in a row, called legs, and is kept in a file between sittings. This starts
journey 7 in a new file named `trip`.

    tmp/main --journey trip --seed 7

It begins with the same briefing as a crossing, and these are the bottom two lines.

     journey 7  leg 1 of 5  3 lives  total 0.00 s, 0 swims
     Space run  z run  x slide  c sprawl  q quit

Press Space to run, and a few seconds later `q` to quit. Then come back, this time without `--seed`.

    tmp/main --journey trip

The bear is where you left it, and the bottom line looks like this. Press `p` to go on.

      Paused   p go on  r give up (costs a life)  q quit

Journey N is on ice N to N+4, and each leg's ice is scaled thinner than the last. Without `--seed`, a new
journey gets a number at random.

The bear has three lives for the whole journey. Missing the deadline costs one, and so does giving up a
try, by `r` in a pause. Enter goes on from a finish, to the next leg or to the same one on fresh ice. The
fifth win or the last life leads to a summary of each leg's tries, time and swims, with the file's quickest
won journey. There `r` begins the same journey again, and `n` begins journey N+5.

You never have to save. The journey reopens on the screen that you left, paused if it was in play.

### How hard the legs are
These are the scripted players' wins, on each leg of the 10,000 journeys that the game picks from.
Practice, another lane and study each count only the ice that the columns before them lost.

| Leg | Thickness | Careful, first try | With practice | In another lane | With study | Never won | Running straight |
|-|-|-|-|-|-|-|-|
| 1 | 105% | 9,774 | 226 | 0 | 0 | 0 | 202 |
| 2 | 100% | 9,717 | 282 | 1 | 0 | 0 | 141 |
| 3 | 95% | 9,457 | 532 | 8 | 3 | 0 | 73 |
| 4 | 90% | 8,824 | 1,136 | 32 | 8 | 0 | 24 |
| 5 | 85% | 7,135 | 2,698 | 98 | 69 | 0 | 7 |

The players are in src/players.tests. The one that studies searches ahead, with a choice of keys every
0.4 s, so it shows that the ice can be won and not that it's easy. This was measured once, and the
tests repeat only a sample.

## Limits of terminals
With fewer than 256 colors, the game draws the ice in shades. The colors are those of the terminal that it
draws on, wherever standard error goes.

A slow terminal slows the game, and one that has stalled stops it. When it comes back, play goes on from
there, and keys that were typed meanwhile count in order. But the game can't know of output that a
connection has accepted and not yet shown. So the clock can be ahead of your screen by as many pictures as
the connection holds. A pseudo-terminal's 20 KB are about 0.25 s of running with 256 colors, but several
seconds of sprawling with few colors, and SSH may hold much more.

SIGTERM or SIGHUP saves a journey at once, even if the terminal has stalled. The game then gives the
terminal 5 s to come back and be restored. If it doesn't, the game still ends, about 10 s after the signal.

## Limits of saves
Here FILE is the name that you gave to `--journey`.

A journey is saved when it begins, when a try ends, when Enter goes on, and at Ctrl-Z. It's also saved on
leaving by `q`, Ctrl-C, SIGTERM, SIGHUP or closing the terminal. Being killed loses at most the try in
progress. If a save fails, the screen says so until one works, and play goes on.

A save goes ahead only if FILE is missing, is empty, or holds exactly the save that this game last read
or wrote. Otherwise it fails, says that another file has taken the name, and leaves that file untouched.
If FILE is a symbolic link, or one has taken its place, that goes for the file that it leads to at the time,
and the link stays. The game looks one last time just before it renames the new save into place. A file
that replaces FILE, or is written into it, in the instant between those steps can't be protected, and is
lost.

The game exits with 1 if FILE can't be read or created, could never be saved (as when it or its folder is
read-only), isn't exactly a whole saved journey, or is open in another game. A journey still opens on a disk
that's only full or failing for now. The game also exits with 1 if the save on leaving fails. With no
terminal to play on, it exits with 1 and creates no FILE. `--seed` with any existing FILE exits with 2.

## What's proved, and what's only tested
A proved rule holds for every input. A rule that's only tested has held in the cases that the tests try.
Each subject below lists both kinds.

The game moves in ticks of 50 ms, and the proofs say what a tick or a player's action does. Indexes and
arithmetic that the compiler can't prove safe are checked as the game runs.

### The bear
**Proved**
- In every tick, the loads that the bear puts on the cells it touches add up to its whole weight,
  and press on the ice once.
- Unless it's in the water, those are exactly the solid cells under its planted paws or its body, and
  there's at least one. In the water, they're among the cells that it floats in.
- No such cell is more than 8 rows or columns from the bear's center, or 5 if it isn't running. The
  first limit rests on a bound on sines and cosines, which is checked on every call.

**Only tested**
- The shapes of the poses, which pose each gait has, and just where a paw lands.
- The bear's speeds, and when it falls in and climbs out. The tests send a swimmer at even, uneven and
  cracked ice from every heading, and check that gray ice takes it without a crack.

### Cracking
**Proved**
- A cell weakens or breaks exactly when the loads on it, the bear's and the wind's together, exceed
  its remaining strength. No load changes anything else, or makes ice stronger.
- In a tick, any drift that's due comes first, and then that cracking. Nothing else happens to the ice.
  No key changes it, except by starting afresh or going back to a mark.

**Only tested**
- How fast overloaded ice gives way, and where and how hard the wind pulls.
- Growing cracks, gusts and the gale, both alone and as part of a crossing.

### Drifting
**Proved**
- The ice drifts every 0.4 s. The cells that move are exactly those with no path of unbroken ice to
  the shore or the pack. Cracked ice counts as unbroken until it gives way.
- Each moves one cell downwind unchanged, unless it would leave the map, or would come to lie beside
  fast ice, the shore or the pack. Then it's lost, so a plate never joins on again.
- A drift carries the bear exactly when more than half of the cells it touches are loose. The proof
  doesn't say which cells those are just after its last footing has broken.

**Only tested**
- That a bear that's carried moves one cell downwind, and that growing cracks go with their plates.

### Color
**Proved**
- Whole ice is classed by the hardest gait that it bears unharmed: a run on 2 cells, a slide on 15, a
  sprawl on 30, or none. Pale blue and blue both count as a slide here.
- Cracked ice is classed as one of the four purples, by the strength that it has left, as in the table
  above. Whole ice, cracked ice, water and land are never taken for one another.

**Only tested**
- What reaches the screen: each class's color or glyph, where a cell is drawn, and the legend. The tests
  read a frame back, name its colors as the tables above do, and compare its pixels with the ice. They
  name each shade on a 256-color terminal too, and check that the four purples are far apart, and that
  each glyph has its tint with few colors.
- The line between pale blue and blue, and that pale blue ice holds a runner. The tests send the bear over
  ice of every thickness, to see that it bears what its color says.

### The finish
**Proved**
- A crossing is won exactly when the bear's center is on the pack by the deadline. It's lost only at
  the deadline, and its outcome never changes after that, unless the player goes back to a mark.
- Each tick adds 50 ms to the time, and the bear's place and pose to the trail. The clock stands
  still before the start, in a pause and at the finish.
- A swim is counted exactly when a bear that was out of the water ends a tick in it.
- The best time changes only at an arrival that isn't practice, and then exactly if it's the first or
  quicker. Only new ice forgets it.

**Only tested**
- That the deadline is at 70 s, and that a retry is on the same ice.
- What the finish's screen shows. The tests compare its pixels with the ice and the trail.

### Marks
**Proved**
- Marking in play or in a pause keeps the whole crossing as it is then, and changes nothing else. Before
  the start and at the finish it does nothing.
- Going back gives that very crossing, paused, and makes it practice. With no mark it does nothing.
- Only marking again or fresh ice changes the mark, and only fresh ice ends the practice.
- Until you go back, a mark has no effect on the crossing. After you do, the same keys at the same ticks
  give the same crossing as they did from the mark.
- In a journey, marking and going back change nothing.

**Only tested**
- What the screens say of a mark and of practice.

### Journeys
**Proved**
- A try is counted once, as it ends or is given up, with its own time and swims. The totals are the
  sums over those tries and the one in progress. No key changes them before the summary.
- Each missed deadline or given-up try costs exactly one of the three lives, and nothing else does.
  The journey is won exactly at five wins, and lost exactly at no lives.
- Only a won journey takes the best, exactly when it's quicker. No key loses the best.
- Scaling for a leg leaves land and water alone. Ice stays whole, and its thickness is rounded down to no
  less than 1 mm. That it's at most 250 mm is checked on every call. What's proved of color holds on
  every leg.

**Only tested**
- Which ice and percentage each leg has, each leg's own totals, and what `r` and `n` begin at the summary.

### Saving
**Proved**
- A journey that's turned into bytes reads back as the very same journey. Coming back pauses a try that
  was in play, and changes nothing else.
- A save replaces the file only after a lock, a write and a sync to disk have all succeeded. The proof
  doesn't say what's written, or in what order.
- The code that plays crossings without `--journey` uses no files.

**Only tested**
- When a journey is saved, and that leaving keeps it. The tests leave in each way while cracks grow, a
  plate drifts and the bear flounders, and compare the rest of the try tick for tick. test/journey.py
  closes a real terminal.
- That a kill or a power cut leaves a whole save. The tests fail the disk or cut its power at each step of
  a save.
- Which files are refused. The tests cut saves short, and run two games at once. They open the file under
  each of its owner's permissions, and its folder's, and compare that with whether a save works.
- That a save destroys nothing else. The tests remove, replace, rewrite and move the file between saves,
  and put a file or a symbolic link in its place, both between saves and during one.

### The keys, the screens and the terminal
Nothing here is proved.

**Only tested**
- Which key is which action, when ticks and keys are taken, and which keys each screen names.
- That a pause hides none of the picture, where the briefing is, and the foam around a swimmer, from every
  heading.
- That the colors don't depend on where standard error goes.
- Slow and stalled terminals. The tests play over a connection that slows or sticks at any byte, compare
  the clock with each picture that arrives, and send signals to a game that's stuck. test/stalls.py stalls
  a real terminal.

### The fairness of the ice
Nothing here is proved, and no test shows that every seed can be won.

**Only tested**
- Scripted players cross a sample of seeds on every leg, and on a smaller sample, running or sprawling
  alone doesn't. A crossing needn't take a change of gait, though. Running straight ahead and swimming the
  rest is enough on 141 of the 10,000 seeds that the game picks from, or about one in 70.

## The code
| In src/ | What it has |
|-|-|
| grid, heading, terrain | The map's cells, the eight directions, and making ice from a seed |
| ice, plates, grade | Cracking, drifting, and the five kinds of ice |
| bear, motion, pose, weight | The bear's gaits, movement, shapes and load |
| proofs/paws | Why a runner's paws stay near it |
| wind, cracks | Gusts, the gale, and cracks that grow |
| crossing, app | One attempt, and a sitting of several, with its mark and its best |
| logbook, journey | A journey's tries, lives and best, and going from one try to the next |
| saved, save_file | A journey as bytes, the locked file that it's kept in, and what a save may replace |
| display | Drawing without blocking, and what the terminal has yet to take |
| main | The command line, taking over the terminal, and the save on leaving |
| keys | What each key asks for, and the words that name the keys |
| passes | Taking each key or tick, and when a journey is saved during play |
| view, hud, finish, summary, scene, picture | The screens, and their drawing |

The tests of x.stet are in x.tests, or at its end. The other test files are these.

| In src/ | What it has |
|-|-|
| marks, journey_screens | Marks and journeys, played by the keys and read from the screens |
| sittings, stalls | The whole program, on a simulated machine and on a slow connection |
| headless, connection | Helpers that play with no terminal, and over a slow connection |
| players, screens | Scripted players, and reading a screen back as a player sees it |

The scripts in test/ play the built game on a real terminal. To check everything, run
`stet prove --thorough` and then `stet test --thorough --scripts`.
