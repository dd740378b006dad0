# Notes

## Open questions
None.

## Rules that must always hold
1. The bear's whole weight is always divided among the cells it touches, also while it climbs out.
2. Ice cracks only where its load exceeds its remaining strength, and a crack never heals. Going back to
   a mark forgets the cracks that came after it, with everything else.
3. A plate drifts exactly when no unbroken ice connects it to the shore or the pack.
4. The color of the ice, whole or cracked, tells the truth about what it will bear, on every leg of
   a journey too.
5. The bear wins only by reaching the pack before the wind opens the water, and a good player can, on
   every leg of a journey too.
6. The finish shows the true time, swims and trail.
7. Leaving a journey and coming back changes nothing: the same keys at the same moments give the same
   ice, trail, lives and totals.
8. A journey's time and swims are exactly the sums over all its tries, and each lost or given-up try
   costs exactly one life.
9. Being killed loses at most the try in progress, and never damages the journey's file.
10. After going back to a mark, the same keys at the same moments give the same crossing as they did
    from the mark.
11. Marking alone changes nothing about a crossing or its result.
12. A slow or stalled terminal slows the game, and never runs the clock on unseen. The clock is never
    more than 1 s ahead of the last picture that the terminal has taken whole.
13. Leaving by a signal keeps the journey, whatever the terminal is doing. So nothing may block on the
    terminal while the journey is unsaved.
14. A save never destroys anything but this game's own last save.

## Other rules
- Ice that's h cm thick bears h² kg on a cell. Overloaded ice loses a twelfth of the excess in each
  tick of 50 ms, and breaks when it has no strength left.
- The wind's pull is a load, and cracks ice by the same rule as the bear's weight.
- Cells connect along their sides. Ice that meets only at a corner doesn't connect.
- A paw or a flank that's over water bears nothing, so the rest bears more. A swimmer's weight is on
  the cells that it floats in, and breaks nearly black ice among them. A floundering bear puts it all
  on up to 4 solid cells among those, which widens the hole.
- A running bear falls in when both paws lose their footing, and one that's lying down when fewer
  than 6 cells hold it. Each fall is one swim, and begins with 1.5 s of floundering.
- When the last cell under the bear has just broken, the status line says "no footing". The bear falls
  in at the next tick, unless a new stride or another gait finds ice.
- A swimmer goes at half speed while there's ice in its way. It climbs out, sprawling, once 22 or more
  cells of a sprawl would bear it between them. So from any heading, it gets onto ice that bears a
  sprawl and is wide enough to lie on before its center is 8 cells past the edge.
- Over ice that bears a sprawl but not a slide, such as gray, a swimmer spreads its limbs, and weighs
  on the 30 cells of a sprawl, water and all. It keeps climbing for as long as the next cell forward
  would put more of it on ice that bears a sprawl.
- A swimmer doesn't wait on a narrow rim of blue ice, even if the thinnest gray lies just behind it. It
  comes out with a limb still over water, and if the rim is about 5 cells wide, the gray can then
  crack and let it in again.
- Where the map's edge leaves a bear fewer than the 6 cells that it needs to lie on, or the 22 to
  climb out on, all that are left will do.
- A bear that gets up to run finishes its first stride, 0.25 s, before it can change its gait.
- A slide that's too slow becomes a sprawl. The bear never stands still on the ice.
- About one in five cells that the bear cracks starts a crack that grows. Thick ice holds a crack up
  until the wind has risen. A crack grows on a plate as it does on fast ice, and ends if its tip
  slides under.
- From 14 s on, a gust every 3.5 s starts a crack at the edge of the ice, ahead of the bear.
- In the last 6 s a gale opens a lead along the pack. A bear that swims it in time still wins.
- Plates drift south, which is down the screen, by one cell every 0.4 s. They carry a bear that's
  mostly on them, which means more than half of the cells that it touches. The edges of the map stop
  the bear.
- A plate that meets fixed ice slides under it and is gone. A cell is lost as soon as its move would
  put it beside fast ice, the shore or the pack, even if it's only passing by.
- A bear with no footing counts as touching the cells that it would float in, so a plate can carry a
  bear that's falling through it, or is in the water among its pieces.
- The four purples are easy to tell from each other, from whole ice and from water, with 256 colors
  too. The legend in play explains them within 80 columns.
- The bear's outline darkens the cells beside it, unless they're cracked, and a splash hides a few
  more. While the bear is in the water, climbing out too, foam hides every cell that shares a side with
  its trunk.
- At 80 by 24, the briefing leaves the bear and the 40 cells ahead of it clear, for 8 cells to each side.
- A pause hides none of the picture that play shows. It says "Paused" below it, in a journey too.
- Every screen names the keys that work there, and no others, within 80 by 24. Outside a journey that
  takes two rows.
- The colors are those of the terminal that the game draws on, wherever standard error goes.
- With few colors, each shade of cracked ice has its own glyph, in magenta. One character stands for
  two cells. It shows water before any ice, and otherwise the cell that bears less by README.md's
  table of purples, or the cracked one on a tie. So pale blue ice counts as bearing a slide.
- A crossing needn't take a change of gait. On the odd seed, running straight ahead and swimming the
  rest wins within the 70 s.
- The clock starts at the first gait that's chosen. It counts ticks, and each waits until the terminal
  has taken the picture before it. So a slow terminal skips no pictures, and costs the player no time.
- Outside a journey, new ice is the next seed, the best time lasts only through retries, and nothing is
  saved.
- The finish draws the bear's path where it went, over the ice as it ended. Cracks in a plate that
  has drifted have gone with the plate.
- A break in a plate that has drifted becomes open sea, at the finish too. The close-up shows it as
  water, and the whole map may leave it out.
- On the finish's whole map, a pixel stands for a square of cells. It shows a swim first, then the
  path, then any break: as darker ice, or with few colors as a blank. Cracks that didn't break
  through may show only in the close-up.

## Other rules of a mark
- There's one mark. `m` sets it in play or in a pause, and `b` goes back to it, paused, from there or
  from the finish. It lasts until `r` or `n`, and its time is on the screen for as long.
- A crossing that has gone back is practice until `r` or `n`, even if it went back no time at all, or is
  marked again. It sets no best, and its finish says "practice".
- Going back from a win leaves the best that it set.

## Other rules of a journey
- A journey has no marks, so `m` and `b` do nothing there.
- The three lives are for the whole journey. A try can be given up as soon as its first gait is chosen.
- The totals on the screen include the try in progress.
- The fifth win and a last missed deadline show their finish first, where `r` and `n` still do nothing.
  Giving up the last life goes straight to the summary.
- A win counts, for the best too, as the bear arrives. It doesn't wait for Enter.
- It's also saved at Enter and at Ctrl-Z, and when `r` or `n` begins a journey.
- The screen says that a save failed until a later one works. It adds that the last good save stays,
  unless another file has taken its place.
- `--seed` with an existing FILE exits 2, whatever the file holds.
- A FILE that can't be written, or whose folder can't, is refused at the start, and so is a save with any
  byte changed or added. A journey still opens on a disk that's only full or failing for now.
- With no terminal to play on, no FILE is created.
- If FILE is a symbolic link, the journey is kept in the file that it leads to at the time of each save.
  If that's missing it's created, and if the link itself is removed, FILE becomes a plain file again.
- Even this game's own earlier save, or a folder, counts as another file that has taken the name. If
  another game has the file open, the save says that instead.
