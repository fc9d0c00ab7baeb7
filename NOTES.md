# Notes

## Open questions
- **Should slots differ in size?** Exchanging slots only works if every label fits every slot, so
  all slots are as large as the largest label that's shown. One tall label therefore means fewer
  slots on the left and right, and one wide label means fewer at the top and bottom.
- **What if there's a slot, but no way to reach it?** Five right-angled leaders can't leave one spot
  without overlapping. Uncrossed leaders come first: a point whose leader can't be routed along with
  those of the points ranked above it becomes a marker, with the reason `crowded`, and a less
  important point elsewhere may still get a label.
- **Must markers be kept clear?** A marker is centered on its point, since nothing else says which
  point it means. So it may lie over a leader or another marker, or reach a label if `gap` is less
  than half of `marker_size`.

## Rules that must always hold
1. No label covers another label or the picture. That goes for the key too.
2. No two leaders cross or touch, except at the start when their points are at the same spot.
3. Every point gets exactly one label or one numbered marker, and each number is in the key once.
4. No point goes without a slot while a less important point has one.
5. A leader runs from its own point to its own label, and through no label.
6. A label has the size that I gave, and is on a side that I allowed.

## Other rules
