# Bear on Thin Ice

A game for the terminal. A polar bear has 70 seconds to cross new sea ice to the solid pack, before
the wind opens the water. Its steps leave cracks, the wind makes them grow and join, and whole
plates drift away. The finish shows the time, the swims and the broken trail.

    stet build
    tmp/main              # ice picked at random
    tmp/main --seed 7     # the same ice every time

It's best with 256 colors or more and at least 80 by 24 characters. With fewer colors, it draws the
ice in shades.

## Playing
| Key | What it does |
|-|-|
| Space | Run, or if running, slide |
| z, x, c (or 1, 2, 3) | Run, slide, sprawl |
| Arrows (or w, a, s, d) | Turn an eighth of a circle toward that side. At the finish, left and right follow the trail |
| p or Esc | Pause |
| r, n, q | Retry this ice, try new ice, quit |

The bear weighs 450 kg. Running puts that on 2 paws, sliding on 15 cells of belly, and sprawling on
30 cells. A slide only loses speed and hardly steers, so build up speed and aim first.

| Ice | What it bears |
|-|-|
| White | A run |
| Pale blue | A run, though each step cracks it |
| Blue | A slide |
| Gray | A sprawl. A fast slide gets over most of it |
| Nearly black | Nothing for long |
| Purple | It's cracked, and bears less than it did |

A bear that falls in flounders, swims until it finds ice that will bear it, and climbs out sprawling.

## What's proved
- The loads that the bear puts on the cells it touches add up to its whole weight, and they press on
  the ice once in every tick. Which cells it touches is only tested.
- A cell weakens or breaks exactly when the loads on it, the bear's and the wind's together, exceed
  its remaining strength. No load changes anything else, or makes ice stronger. Where the wind puts
  its loads is only tested.
- When the ice drifts, the cells that move are exactly those with no path of unbroken ice to the
  shore or the pack. Each moves one cell downwind unchanged, unless it would leave the map, or
  would come to lie beside fast ice, the shore or the pack. Then it's lost, so a plate never joins
  on again.
- Uncracked ice is graded as fit to run, slide or sprawl on exactly when it bears the weight spread
  over 2, 15 or 30 cells. The colors of the grades, and that pale blue ice holds a runner, are only
  tested.
- A crossing is won exactly when the bear is on the pack by the deadline. It's lost only at the
  deadline, and no tick changes it after that. Each tick adds the bear's place and pose to the trail.

## What's only tested
Movement, swimming, the growth of cracks, the count of swims, the keys and the screens. So is the
fairness of the ice: scripted players cross a sample of seeds, and running or sprawling alone doesn't.
Indexes and arithmetic that the compiler can't prove safe are checked as the game runs.

## The code
| In src/ | What it has |
|-|-|
| grid, heading, terrain | The map's cells, the eight directions, and making ice from a seed |
| ice, plates, grade | Cracking, drifting, and the five kinds of ice |
| bear, motion, pose, weight | The bear's gaits, movement, shapes and load |
| wind, cracks | Gusts, the gale, and cracks that grow |
| crossing, app | One attempt, and a sitting of several |
| main, view, hud, finish, scene, picture | The terminal, the keys and the drawing |
