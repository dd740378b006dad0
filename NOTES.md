# Notes

## Open questions
None.

## Rules that must always hold
1. The bear's whole weight is always divided among the cells it touches, also while it climbs out.
2. Ice cracks only where its load exceeds its remaining strength, and a crack never heals. Going back to
   a mark forgets the cracks that came after it, with everything else.
3. A plate drifts exactly when no unbroken ice connects it to the shore or the pack.
4. The color of the ice, whole or cracked, tells the truth about what it will bear, on every leg of
   a journey too.
5. The bear wins only by reaching the pack before the wind opens the water, and a good player can, on
   every leg of a journey too.
6. The finish shows the true time, swims and trail.
7. Leaving a journey and coming back changes nothing: the same keys at the same moments give the same
   ice, trail, lives and totals. That goes for leaving by a signal too, whatever the terminal is doing. So
   nothing may block on the terminal while the journey is unsaved.
8. A journey's time and swims are exactly the sums over all its tries, and each lost or given-up try
   costs exactly one life.
9. Being killed loses at most the try in progress, and never damages the journey's file.
10. A save never destroys anything but this game's own last save.
11. Marking alone changes nothing about a crossing or its result. After going back, the same keys at the
    same moments give the same crossing as they did from the mark.
12. The clock never runs on unseen, and is never more than 1 s ahead of the last picture that the terminal
    has taken whole. It starts at the first gait that's chosen and counts ticks, each of which waits until
    the terminal has taken the picture before it. So a slow or stalled terminal slows the game, skips no
    pictures, and costs the player no time.

## Other rules
### The ice and the wind
- Ice that's h cm thick bears h² kg on a cell. Overloaded ice loses a twelfth of the excess in each
  tick, and breaks when it has no strength left.
- Cells connect along their sides. Ice that meets only at a corner doesn't connect.
- About one in five cells that the bear cracks starts a crack that grows. Thick ice holds a crack up
  until the wind has risen. A crack grows on a plate as it does on fast ice, and ends if its tip is lost.
- From 14 s on, a gust every 3.5 s starts a crack at the edge of the ice, ahead of the bear.
- In the last 6 s a gale opens a lead along the pack. A bear that swims it in time still wins.
- Downwind is south, which is down the screen. The edges of the map stop the bear, even on a plate.
- A plate takes its cracks with it, and a break in one that has drifted becomes open sea.

### The bear
- A bear that gets up to run finishes its first stride, 0.25 s, before it can change its gait.
- A slide that's too slow becomes a sprawl. The bear never stands still on the ice.
- A running bear falls in when both paws lose their footing, and one that's lying down when fewer
  than 6 cells hold it.
- When the last cell under the bear has just broken, the status line says "no footing". The bear falls
  in at the next tick, unless a new stride or another gait finds ice. Meanwhile it counts as touching the
  cells that it would float in. So a plate can carry it, as it can a swimmer among its pieces.
- A swim begins with 1.5 s of floundering, with all of the bear's weight on up to 4 solid cells among those
  that it floats in, which widens the hole.
- A swimmer weighs on all the cells that it floats in, and breaks nearly black ice among them. It goes at
  half speed while there's ice in its way.
- A swimmer climbs out once 22 or more cells of a sprawl would bear it between them. So from any heading,
  it gets onto ice that bears a sprawl and is wide enough to lie on before its center is 8 cells past the
  edge.
- Over ice that bears a sprawl but not a slide, such as gray, a swimmer spreads its limbs, and weighs
  on the 30 cells of a sprawl, water and all. It keeps climbing for as long as the next cell forward
  would put more of it on ice that bears a sprawl. On blue ice it doesn't wait, and comes out with a limb
  still over water. So the thinnest gray, behind a blue rim about 5 cells wide, can let it in again.
- Where the map's edge leaves a bear fewer than the 6 cells that it needs to lie on, or the 22 to
  climb out on, all that are left will do.

### The screens
- The four purples are easy to tell from each other, from whole ice and from water, with 256 colors
  too. The legend in play explains them within 80 columns.
- With few colors, cracked ice is magenta, and one character stands for two cells. It shows water before
  any ice, and otherwise the cell that bears less by README.md's table of purples, or the cracked one on a
  tie. So pale blue ice counts as bearing a slide.
- The bear's outline darkens the cells beside it, unless they're cracked, and a splash hides a few
  more. While the bear is in the water, climbing out too, foam hides every cell that shares a side with
  its trunk.
- At 80 by 24, the briefing leaves the bear and the 40 cells ahead of it clear, for 8 cells to each side.
- A pause says "Paused" below the picture, and hides none of it.
- Every screen names the keys that work there, and no others, within 80 by 24. Outside a journey that
  takes two rows.
- The finish draws the bear's path where it went, over the ice as it ended.
- On the finish's whole map, a pixel stands for a square of cells. It shows a swim first, then the
  path, then any break: as darker ice, or with few colors as a blank. Cracks that didn't break through,
  and breaks that have become open sea, may show only in the close-up.

### A journey
- A try can be given up as soon as its first gait is chosen.
- A win counts, for the best too, as the bear arrives. It doesn't wait for Enter.
- The fifth win and a last missed deadline show their finish first, where `r` and `n` do nothing.
  Giving up the last life goes straight to the summary.
- The warning of a failed save adds that the last good save stays, unless another file has taken its place.
- Even this game's own earlier save, or a folder, counts as another file that has taken the name. If
  another game has the file open, the save says that instead.
- If FILE is a symbolic link to a missing file, a save creates that file. If the link itself is removed,
  FILE becomes a plain file.
