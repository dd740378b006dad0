# Notes

## Open questions
SPEC.md is a short brief. These are the readings that were chosen.

- **Is the wind a load?** Yes. Cracks have to grow and the water has to open, yet ice may crack only
  under too much load. So the wind's pull is a load, under the same rule as the bear's weight.
- **What does a drifting plate do when it meets fixed ice?** It slides under it and is gone, as
  young ice does. If it jammed, a plate that nothing connects would not be drifting.
- **Does ice that meets only at a corner connect?** No. Cells connect along their sides.

## Rules that must always hold
1. The bear's whole weight is always divided among the cells it touches.
2. Ice cracks only where its load exceeds its remaining strength, and a crack never heals.
3. A plate drifts exactly when no unbroken ice connects it to the shore or the pack.
4. The color of the ice tells the truth about what it will bear.
5. The bear wins only by reaching the pack before the wind opens the water, and a good player can.
6. The finish shows the true time, swims and trail.
