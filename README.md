# Bear on Thin Ice

A game for the terminal. A polar bear has 70 seconds to cross new sea ice to the solid pack, before
the wind opens the water. Its steps leave cracks, the wind makes them grow and join, and whole
plates drift away. The finish shows the time, the swims and the broken trail.

    stet build
    tmp/main                    # ice picked at random
    tmp/main --seed 7           # the same ice every time
    tmp/main --journey FILE     # five crossings in a row, kept between sittings

It's best with 256 colors or more and at least 80 by 24 characters. With fewer colors, it draws the
ice in shades.

A slow terminal slows the game, and one that has stalled stops it. When it comes back, play goes on from
there, and keys that were typed meanwhile count in order. But the game can't know of output that a connection
has accepted and not yet shown. So the clock can be ahead of your screen by as many pictures as the connection
holds. A pseudo-terminal's 20 KB are about 0.25 s of running with 256 colors, but several seconds of
sprawling with few colors, and SSH may hold much more.

## Playing
| Key | What it does |
|-|-|
| Space | Run, or if running, slide |
| z, x, c (or 1, 2, 3) | Run, slide, sprawl |
| Arrows (or w, a, s, d) | Turn an eighth of a circle toward that side. At the finish, left and right follow the trail |
| p or Esc | Pause |
| m, b | Mark this moment, go back to the mark. Not in a journey |
| r, n, q | Retry this ice, try new ice, quit. A journey has its own uses for r and n, below |

The bear weighs 450 kg. Running puts that on 2 paws, sliding on 15 cells of belly, and sprawling on
30 cells. A slide only loses speed and hardly steers, so build up speed and aim first.

| Ice | What it bears |
|-|-|
| White | A run |
| Pale blue | A run, though each step cracks it |
| Blue | A slide |
| Gray | A sprawl. A fast slide gets over most of it |
| Nearly black | Nothing for long |

A bear that gets up to run on the thinnest pale blue ice can fall through its own cracks, since a slow
start keeps it among them.

Purple ice is cracked, and its shade says what it still bears unharmed. The legend shows each shade
beside the whole ice that bears the same gait.

| Purple | With few colors | Strength left | What it bears |
|-|-|-|-|
| Lightest | `&` | 225 kg or more | A run |
| Light | `%` | 30 kg or more | A slide |
| Dark | `x` | 15 kg or more | A sprawl |
| Darkest | `:` | Less | Nothing |

A bear that falls in flounders, swims until it finds ice that will bear it, and climbs out sprawling.
Gray ice or better will do. It has a rim of foam for as long as it's in the water.

## A mark
To try a hard stretch again, press `m` before it, in play or in a pause. `b` goes back to that moment,
paused, from play, a pause or the finish, and forgets all that came after. There's one mark, and its time
is on the bottom line. It stays until `m` replaces it, or `r` or `n` brings fresh ice.

A crossing that has gone back is practice. Its finish says so, and it sets no best.

A journey has no marks, since every second, swim and life counts there.

## A journey
`--journey FILE` plays the journey that's kept in FILE. If there's no such file it starts one, numbered
by `--seed` or at random. Journey N has five legs, on ice N to N+4, with its thickness scaled as below.

The bear has three lives. Missing the deadline costs one, and so does giving up a try, by `r` in a
pause. Enter goes on from a finish, to the next leg or to the same one on fresh ice. The fifth win or
the last life leads to a summary of each leg's tries, time and swims, with the file's quickest won journey.
There `r` begins the same journey again, and `n` begins journey N+5.

It's saved whenever a try ends, and on leaving by `q`, Ctrl-C, SIGTERM, SIGHUP or closing the terminal.
It reopens on the same screen, paused if it was in play. Being killed loses at most the try in progress.
If a save fails, the screen says so, play goes on, and later saves try again.

SIGTERM or SIGHUP saves it at once, even if the terminal has stalled. The game then gives the terminal
5 s to come back and be restored. If it doesn't, the game still ends, about 10 s after the signal.

A save goes ahead only if FILE is missing, is empty, or holds exactly the save that this game last read
or wrote. Otherwise it fails, says that another file has taken the name, and leaves that file untouched.
If FILE is a symbolic link, or one has taken its place, that goes for the file that it leads to, and the link
stays. The game looks one last time just before it renames the new save into place. A file that
replaces FILE, or is written into it, in the instant between those steps can't be protected, and is lost.

The game exits with 1 if FILE can't be read or created, could never be saved (as in a read-only folder),
isn't a whole saved journey or is open in another game, or if the save on leaving fails. `--seed` with an
existing FILE exits with 2.

**How hard the legs are.** These are the scripted players' wins, on each leg of the 10,000 journeys
that the game picks from. Practice, another lane and study each count only the ice that the columns
before them lost.

| Leg | Thickness | Careful, first try | With practice | In another lane | With study | Never won | Running straight |
|-|-|-|-|-|-|-|-|
| 1 | 105% | 9,774 | 226 | 0 | 0 | 0 | 202 |
| 2 | 100% | 9,717 | 282 | 1 | 0 | 0 | 141 |
| 3 | 95% | 9,457 | 532 | 8 | 3 | 0 | 73 |
| 4 | 90% | 8,824 | 1,136 | 32 | 8 | 0 | 24 |
| 5 | 85% | 7,135 | 2,698 | 98 | 69 | 0 | 7 |

The players are in src/players.tests. The one that studies searches ahead, with a choice of keys every
0.4 s, so it shows that the ice can be won and not that it's easy. This was measured once, and the
tests repeat only a sample.

## What's proved
The game moves in ticks of 50 ms, and the proofs say what a tick or a player's action does. They don't
cover the terminal: which key is which action, when ticks and keys are taken, or what the screens show.

**The bear's weight**
- In every tick, the loads that the bear puts on the cells it touches add up to its whole weight,
  and press on the ice once.
- Unless it's in the water, those are exactly the solid cells under its planted paws or its body, and
  there's at least one. In the water, they're among the cells that it floats in.
- No such cell is more than 8 rows or columns from the bear's center, or 5 if it isn't running. The
  first limit rests on a bound on sines and cosines, which is checked on every call.
- The shapes of the poses, which pose each gait has, and just where a paw lands, are only tested.

**Cracking**
- A cell weakens or breaks exactly when the loads on it, the bear's and the wind's together, exceed
  its remaining strength. No load changes anything else, or makes ice stronger.
- In a tick, any drift that's due comes first, and then that cracking. Nothing else happens to the ice.
  No key changes it, except by starting afresh or going back to a mark.
- How fast overloaded ice gives way, and where and how hard the wind pulls, are only tested.

**Drifting**
- The ice drifts every 0.4 s. The cells that move are exactly those with no path of unbroken ice to
  the shore or the pack. Cracked ice counts as unbroken until it gives way.
- Each moves one cell downwind unchanged, unless it would leave the map, or would come to lie beside
  fast ice, the shore or the pack. Then it's lost, so a plate never joins on again.
- A drift carries the bear exactly when more than half of the cells it touches are loose.
- It isn't proved that the bear then moves one cell downwind, or that growing cracks go with their
  plates. Nor is it proved which cells the bear touches just after its last footing has broken.

**Color**
- Whole ice is classed by the hardest gait that it bears unharmed: a run on 2 cells, a slide on 15, a
  sprawl on 30, or none. Pale blue and blue both count as a slide here.
- Cracked ice is classed as one of the four purples, by the strength that it has left, as in the table
  above. Whole ice, cracked ice, water and land are never taken for one another.
- What reaches the screen is only tested: each class's color or glyph, where a cell is drawn, and the
  legend. So are the line between pale blue and blue, and that pale blue ice holds a runner.

**The finish**
- A crossing is won exactly when the bear's center is on the pack by the deadline. It's lost only at
  the deadline, and its outcome never changes after that, unless the player goes back to a mark.
- Each tick adds 50 ms to the time, and the bear's place and pose to the trail. The clock stands
  still before the start, in a pause and at the finish.
- A swim is counted exactly when a bear that was out of the water ends a tick in it.
- The best time changes only at an arrival that isn't practice, and then exactly if it's the first or
  quicker. Only new ice forgets it.
- That the deadline is at 70 s, that a retry is on the same ice, and what the finish's screen shows, are
  only tested.

**A mark**
- Marking in play or in a pause keeps the whole crossing as it is then, and changes nothing else. Before
  the start and at the finish it does nothing.
- Going back gives that very crossing, paused, and makes it practice. With no mark it does nothing.
- Only marking again or fresh ice changes the mark, and only fresh ice ends the practice.
- Until you go back, a mark has no effect on the crossing. After you do, the same keys at the same ticks
  give the same crossing as they did from the mark.
- In a journey, marking and going back change nothing.

**A journey**
- A try is counted once, as it ends or is given up, with its own time and swims. The totals are the
  sums over those tries and the one in progress. No key changes them before the summary.
- Each missed deadline or given-up try costs exactly one of the three lives, and nothing else does.
  The journey is won exactly at five wins, and lost exactly at no lives.
- Only a won journey takes the best, exactly when it's quicker. No key loses the best.
- Scaling for a leg leaves land and water alone. Ice stays whole, and its thickness is rounded down to no
  less than 1 mm. That it's at most 250 mm is checked on every call. What's proved of color holds on
  every leg.
- A journey that's turned into bytes reads back as the very same journey. Coming back pauses a try that
  was in play, and changes nothing else.
- A save replaces the file only after a lock, a write and a sync to disk have all succeeded. The proof
  doesn't say what's written, or in what order. So it's only tested that a kill or a power cut leaves a
  whole save.
- A game without `--journey` uses no files.
- Which ice and percentage each leg has, each leg's own totals, what `r` and `n` begin at the summary,
  when a journey is saved, which files are refused, and which a save may replace, are only tested.

## What's only tested
- The bear's speeds, and when it falls in and climbs out. The tests send a swimmer at even, uneven and
  cracked ice from every heading, and check that gray ice takes it without a crack.
- Growing cracks, gusts and the gale, both alone and as part of a crossing.
- The keys and the screens. The tests read a frame back, name its colors as the tables above do, and
  compare its pixels with the ice and the trail. They name each shade on a 256-color terminal too.
  They send the bear over ice of every thickness, to see that it bears what its color says. They
  check that the four purples are far apart, that each glyph has its tint with few colors, and that
  the colors don't depend on where standard error goes.
- That a pause hides none of the picture, and which keys each screen names.
- Where the briefing is, and the foam around a swimmer, from every heading.
- Keeping a journey. The tests leave in each way while cracks grow, a plate drifts and the bear
  flounders, and compare the rest of the try tick for tick. They cut saves short, fail the disk or cut
  its power at each step of a save, and run two games at once. test/journey.py closes a real terminal.
- That a save destroys nothing else. The tests remove, replace, rewrite, move and link the file between
  saves, and put a file or a link in its place during one. They open it under each of its owner's
  permissions, and its folder's, and compare that with whether a save works.
- Slow and stalled terminals. The tests play over a connection that slows or sticks at any byte, compare the
  clock with each picture that arrives, and send signals to a game that's stuck. test/stalls.py stalls a
  real terminal.
- The fairness of the ice. Scripted players cross a sample of seeds on every leg, and on a smaller sample, running
  or sprawling alone doesn't. No test shows that every seed can be won. Running straight ahead and
  swimming the rest is enough on 141 of the 10,000 seeds that the game picks from, or about one in 70.

Indexes and arithmetic that the compiler can't prove safe are checked as the game runs.

## The code
| In src/ | What it has |
|-|-|
| grid, heading, terrain | The map's cells, the eight directions, and making ice from a seed |
| ice, plates, grade | Cracking, drifting, and the five kinds of ice |
| bear, motion, pose, weight | The bear's gaits, movement, shapes and load |
| proofs/paws | Why a runner's paws stay near it |
| wind, cracks | Gusts, the gale, and cracks that grow |
| crossing, app | One attempt, and a sitting of several, with its mark and its best |
| logbook, journey | A journey's tries, lives and best, and going from one try to the next |
| saved, save_file | A journey as bytes, and the locked file that it's kept in |
| display | Drawing without blocking, and what the terminal has yet to take |
| main | The command line, taking over the terminal, and the save on leaving |
| keys | What each key asks for, and the words that name the keys |
| passes | Taking each key or tick, and when a journey is saved during play |
| view, hud, finish, summary, scene, picture | The screens, and their drawing |
