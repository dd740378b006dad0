# Bear on Thin Ice

A game for the terminal. A polar bear has 70 seconds to cross new sea ice to the solid pack, before
the wind opens the water. Its steps leave cracks, the wind makes them grow and join, and whole
plates drift away. The finish shows the time, the swims and the broken trail.

    stet build
    tmp/main              # ice picked at random
    tmp/main --seed 7     # the same ice every time

It's best with 256 colors or more and at least 80 by 24 characters. With fewer colors, it draws the
ice in shades.

## Playing
| Key | What it does |
|-|-|
| Space | Run, or if running, slide |
| z, x, c (or 1, 2, 3) | Run, slide, sprawl |
| Arrows (or w, a, s, d) | Turn an eighth of a circle toward that side. At the finish, left and right follow the trail |
| p or Esc | Pause |
| r, n, q | Retry this ice, try new ice, quit |

The bear weighs 450 kg. Running puts that on 2 paws, sliding on 15 cells of belly, and sprawling on
30 cells. A slide only loses speed and hardly steers, so build up speed and aim first.

| Ice | What it bears |
|-|-|
| White | A run |
| Pale blue | A run, though each step cracks it |
| Blue | A slide |
| Gray | A sprawl. A fast slide gets over most of it |
| Nearly black | Nothing for long |

Purple ice is cracked, and its shade says what it still bears unharmed. The legend shows each shade
beside the whole ice that bears the same gait.

| Purple | With few colors | Strength left | What it bears |
|-|-|-|-|
| Lightest | `&` | 225 kg or more | A run |
| Light | `%` | 30 kg or more | A slide |
| Dark | `x` | 15 kg or more | A sprawl |
| Darkest | `:` | Less | Nothing |

A bear that falls in flounders, swims until it finds ice that will bear it, and climbs out sprawling.
Gray ice or better will do.

## What's proved
**The bear's weight**
- In every tick, the loads that the bear puts on the cells it touches add up to its whole weight,
  and press on the ice once.
- Unless it's in the water, those are exactly the solid cells under its planted paws or its body, and
  there's at least one. In the water, they're among the cells that it floats in.
- None of them is more than 8 rows or columns from the bear's center, or 5 if it isn't running. The
  first limit rests on a bound on sines and cosines, which is checked on every call.
- The shapes of the poses, which pose each gait has, and just where a paw lands, are only tested.

**Cracking**
- A cell weakens or breaks exactly when the loads on it, the bear's and the wind's together, exceed
  its remaining strength. No load changes anything else, or makes ice stronger.
- A tick does nothing to the ice but any drift that's due, and then that rule, with the loads of
  this crossing's bear and wind. No key changes the ice, except by starting afresh.
- How fast overloaded ice gives way, and where and how hard the wind pulls, are only tested.

**Drifting**
- The ice drifts every 0.4 s. The cells that move are exactly those with no path of unbroken ice to
  the shore or the pack.
- Each moves one cell downwind unchanged, unless it would leave the map, or would come to lie beside
  fast ice, the shore or the pack. Then it's lost, so a plate never joins on again.
- A drift carries the bear exactly when more than half of the cells it touches are loose. That it's
  carried one cell downwind, which cells count just after its last footing has broken, and that
  growing cracks go with their plates, aren't proved.

**Color**
- Whole ice gets the paint for running, sliding or sprawling by whether it bears the weight spread
  over 2, 15 or 30 cells. Exactly the cracked ice is painted as cracked, and water and land as such.
- Cracked ice gets one of four paints by the strength that it has left, as in the table above.
- The color of each paint, where a cell is drawn, the legend, the line between pale blue and blue,
  and that pale blue ice holds a runner, are only tested.

**The finish**
- A crossing is won exactly when the bear's center is on the pack by the deadline. It's lost only at
  the deadline, and its outcome never changes after that.
- Each tick adds 50 ms to the time, and the bear's place and pose to the trail. The clock stands
  still before the start, in a pause and at the finish.
- A swim is counted exactly when a bear that was out of the water ends a tick in it.
- That the deadline is at 70 s, the best time, and what the finish's screen shows, are only tested.

## What's only tested
- The bear's speeds, and when it falls in and climbs out. The tests send a swimmer at even, uneven and
  cracked ice from every heading, and check that gray ice takes it without a crack.
- Growing cracks, gusts and the gale, both alone and as part of a crossing.
- The keys and the screens. The tests read a frame back, name its colors as the tables above do, and
  compare its pixels with the ice and the trail. They name each shade on a 256-color terminal too.
  They send the bear over ice of every thickness, to see that it bears what its color says. They
  check that the four purples are far apart, that each glyph has its tint with few colors, and that
  the colors don't depend on where standard error goes.
- The fairness of the ice. Scripted players cross a sample of seeds, and on a smaller sample, running
  or sprawling alone doesn't. No test shows that every seed can be won. Running straight ahead and
  swimming the rest is enough on 141 of the 10,000 seeds that the game picks from, or about one in 70.

Indexes and arithmetic that the compiler can't prove safe are checked as the game runs.

## The code
| In src/ | What it has |
|-|-|
| grid, heading, terrain | The map's cells, the eight directions, and making ice from a seed |
| ice, plates, grade | Cracking, drifting, and the five kinds of ice |
| bear, motion, pose, weight | The bear's gaits, movement, shapes and load |
| proofs/paws | Why a runner's paws stay near it |
| wind, cracks | Gusts, the gale, and cracks that grow |
| crossing, app | One attempt, and a sitting of several |
| main, view, hud, finish, scene, picture | The terminal, the keys and the drawing |
