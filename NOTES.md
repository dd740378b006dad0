# Notes

## Open questions
SPEC.md is a short brief. These are the readings that were chosen.

- **Is the wind a load?** Yes. Cracks have to grow and the water has to open, yet ice may crack only
  under too much load. So the wind's pull is a load, under the same rule as the bear's weight.
- **What does a drifting plate do when it meets fixed ice?** It slides under it and is gone, as
  young ice does. A cell is lost as soon as its move would put it beside fast ice, the shore or the
  pack, even if it's only passing by. If a plate jammed, one that nothing connects would not be
  drifting, and if it touched, it would be connected again.
- **Does ice that meets only at a corner connect?** No. Cells connect along their sides.
- **Should a swimmer be able to climb onto gray ice?** It mostly can't, though gray ice bears a
  sprawl and the screen says "Swim to ice that will bear you". The swimmer's own weight breaks it
  first. Spreading that weight as a sprawl does would let it, and make swims cheaper.
- **Should purple say how much cracked ice still bears?** It doesn't. Its shade shows the share of the
  strength that's left, so thick and thin ice look alike once cracked. Tinting a crack by the gait
  that it still bears would tell the player more.
- **Is a break still part of the broken trail once its plate drifts?** No, it counts as open sea from
  then on. The finish's close-up shows it as water, but the whole map may leave it out. To keep it,
  holes would have to drift as ice does.
- **Must every crossing need a change of gait?** No. On some ice, such as seed 38, a bear that runs
  straight ahead whenever it can arrives in time, after several swims. A shorter deadline would
  make that rarer.

## Rules that must always hold
1. The bear's whole weight is always divided among the cells it touches.
2. Ice cracks only where its load exceeds its remaining strength, and a crack never heals.
3. A plate drifts exactly when no unbroken ice connects it to the shore or the pack.
4. The color of the ice tells the truth about what it will bear.
5. The bear wins only by reaching the pack before the wind opens the water, and a good player can.
6. The finish shows the true time, swims and trail.

## Other rules
- Ice that's h cm thick bears h² kg on a cell. Overloaded ice loses a twelfth of the excess in each
  tick of 50 ms, and breaks when it has no strength left.
- A paw or a flank that's over water bears nothing, so the rest bears more. A swimmer's weight is on
  the cells that it floats in, and breaks any thin ice among them. A floundering bear puts it all on
  up to 4 solid cells among those, which widens the hole.
- A running bear falls in when both paws lose their footing, and one that's lying down when fewer
  than 6 cells hold it. Each fall is one swim, and begins with 1.5 s of floundering.
- When the last cell under the bear has just broken, the status line says "no footing". The bear falls
  in at the next tick, unless a new stride or another gait finds ice.
- A swimmer goes at half speed while there's ice in its way. It climbs out once 22 cells of a sprawl
  would bear it.
- Where the map's edge leaves a bear fewer than the 6 cells that it needs to lie on, or the 22 to
  climb out on, all that are left will do.
- A bear that gets up to run finishes its first stride, 0.25 s, before it can change its gait.
- A slide that's too slow becomes a sprawl. The bear never stands still on the ice.
- About one in five cells that the bear cracks starts a crack that grows. Thick ice holds a crack up
  until the wind has risen. A crack grows on a plate as it does on fast ice, and ends if its tip
  slides under.
- From 14 s on, a gust every 3.5 s starts a crack at the edge of the ice, ahead of the bear.
- In the last 6 s a gale opens a lead along the pack. A bear that swims it in time still wins.
- Plates drift south, which is down the screen, by one cell every 0.4 s. They carry a bear that's
  mostly on them, which means more than half of the cells that it touches. The edges of the map stop
  the bear.
- A bear with no footing counts as touching the cells that it would float in, so a plate can carry a
  bear that's falling through it, or is in the water among its pieces.
- The bear's outline darkens the cells beside it, and a splash hides a few more.
- With few colors, one character stands for two cells, and shows the less safe of them.
- The clock starts at the first gait that's chosen. It counts ticks, so a slow terminal slows the
  game and costs the player no time.
- New ice is the next seed. The best time lasts only through retries, and nothing is saved.
- The finish draws the bear's path where it went, over the ice as it ended. Cracks in a plate that
  has drifted have gone with the plate.
- On the finish's whole map, a pixel stands for a square of cells. It shows a swim first, then the
  path, then any break: as darker ice, or with few colors as a blank. Cracks that didn't break
  through may show only in the close-up.
