# Notes

## Open questions
None. The owner has settled these:
- **Slots stay one size, for now.** Exchanging slots only works if every label fits every slot, so
  all slots are as large as the largest label that's shown. One tall label therefore means fewer
  slots on the left and right, and one wide label means fewer at the top and bottom. With only
  those two sides, one important label of over half the frame's width leaves two slots in all.
- **Uncrossed leaders come first.** Five right-angled leaders can't leave one spot without
  overlapping. A point whose leader can't be routed along with those of the points ranked above it
  becomes a marker, with the reason `crowded`, and a less important point elsewhere may still get a
  label. A point in the open can be crowded too, if a clump's leaders wall it off from the spare
  slots, or if its label would make the slots so large that a clump lost some that it needs.
- **The search in a large clump isn't cut short.** Every point gets its turn while a slot is spare,
  so right-angled leaders can take minutes for a clump of many thousands. README.md's warning is
  enough.
- **`gap` has no upper limit.** It grows to keep right-angled leaders `leader_spacing` apart, so 27
  points in a short column can push their labels out from 24 to over 150. A wide margin is better
  than leaders that run together.
- **The gutter may overflow** at 100,000 tracks with the largest `leader_spacing`. README.md
  mentions it.

## Rules that must always hold
1. No label covers another label or the picture. That goes for the key too.
2. No two leaders cross or touch, except at the start when their points are at the same spot.
3. Every point gets exactly one label or one numbered marker, and each number is in the key once.
4. No point goes without a slot while a less important point has one, unless it's `crowded`.
5. A leader runs from its own point to its own label, and through no label.
6. A label has the size that I gave, and is on a side that I allowed.
7. A point only goes without a slot once the slots have run out.
8. No marker ever covers any part of a label.
9. No two markers overlap, unless one of them says that it's buried.
10. A marker is never more than `marker_size`, in x or in y, from being centered on its own point.

## Other rules
- Of equally important points, as many as possible get slots. Those whose labels alone would leave
  fewer slots become markers first, and then those that are later in the list. But if another slot
  size would label more of them, the labels that don't fit it become markers before the rest. Of
  such sizes, the lowest is used, and then the narrowest.
- Once a point's label would leave too few slots, it and all the points ranked below it become
  markers, even if a smaller label among them would fit.
- Slots are spread evenly along each side, and a leader ends at the middle of its label's near edge.
- A side that's shorter than a label still has one slot, which overhangs its ends. If slots would
  overhang in both directions, and the left or right is allowed, the top and bottom have none.
- With no sides allowed, every point gets a marker.
- A point may be on the frame's edge, or at the same spot as another. A label's size may be 0.
- If no two points share an x or a y, none is `crowded`. Nor is a point that, when its turn comes,
  has a straight way to a side with a spare slot, `leader_spacing` clear of the leaders so far,
  provided that their labels still fit on their sides.
- Rather than leave a point `crowded`, leaders may be longer than the shortest, or closer than
  `leader_spacing`. The points nearest to it give up their spacing first, and others only if that
  isn't enough.
- Markers are numbered by their points' positions, from top to bottom and then from left to right,
  wherever the markers move to.
- Only a marker that moves keeps off labeled points. One that's centered may cover them.
- A label with no width or height is still in a moving marker's way.
- The key starts `gap` below the rest, and runs down as many columns as fit the figure's width.
