# Notes

## Open questions
- **How large is a figure whose search may be cut short?** The owner allowed it for 20,000 points.
  Today it's from 10,000, where sorted points start to take several seconds.
- **Which total does an exchange have to shorten by a tenth?** Today it's that of the two leaders,
  which also covers every exchange that would save a tenth of the whole figure's.
- **Does rule 15 cover a row that other points hem in?** Today uncrossed leaders still come first,
  so a clump's leaders can wall off a row's point, and so can others once the search is cut short.
- **May a label take an empty side if labels would then overhang in both directions?** Today only if
  all are in line, since that was already a rule, though they wouldn't always collide.

The owner has settled these:
- **Two points may not share a number,** even if both would get labels.
- **Automatic numbers skip a labeled point's number too.**
- **Allowing another side may now and then mean fewer fitted labels.**
- **`even` slots are one size.** All are as large as the largest label that's shown, so one tall
  label means fewer slots on the left and right, and one wide label means fewer at the top and
  bottom. Together they may close the top and bottom. `fitted` slots are the answer for labels of
  mixed sizes.
- **Uncrossed leaders come first.** Five right-angled leaders can't leave one spot without
  overlapping. A point whose leader can't be routed along with those of the points ranked above it
  becomes a marker, with the reason `crowded`, and a less important point elsewhere may still get a
  label. A point in the open can be crowded too, if a clump's leaders wall it off from the spare
  slots, or if its label would make the slots so large that a clump lost some that it needs.
- **The search is only cut short in a very large figure.** So right-angled leaders can take minutes
  for a clump of thousands, and a grid of many thousands may be as slow and as crowded. README.md's
  warning is enough.
- **`gap` has no upper limit.** It grows to keep right-angled leaders `leader_spacing` apart, so 27
  points in a short column can push their labels out from 24 to over 150. A wide margin is better
  than leaders that run together.
- **The gutter may overflow** at 100,000 tracks with the largest `leader_spacing`. README.md
  mentions it.
- **Markers stay as they are.** A centered one may cover a labeled point, though one that moves
  keeps off them. A label with no width or height is still in a moving one's way. A narrow `gap` may
  mean routing twice.
- **`leader_spacing` doesn't hold short fitted labels apart.** If a label and its `label_spacing`
  take less than `leader_spacing`, neighbors may still be in line or pressed together, and their
  right-angled leaders are then that close. Small even slots do the same.

## Rules that must always hold
1. No label covers another label or the picture, whatever their sizes. That goes for the key too.
2. No two leaders cross or touch, except at the start when their points are at the same spot.
3. Every point gets exactly one label or one numbered marker, and each number is in the key once.
4. No point goes without a slot while a less important point has one, unless it's `crowded`.
5. A leader runs from its own point to its own label, and through no label.
6. A label has the size that I gave, and is on a side that I allowed.
7. A point only goes without a slot once the slots have run out, or with `fitted`, the room.
8. No marker ever covers any part of a label.
9. No two markers overlap, unless one of them says that it's buried.
10. A marker is never more than `marker_size`, in x or in y, from being centered on its own point.
11. A fitted label never passes the ends of its side, unless it's longer than that side.
12. `fitted` never labels fewer points than `even`, unless one of the two has a `crowded` point.
13. A marker whose point was given a number never shows any other.
14. Numbers never change which points get labels, or where labels, leaders and markers go.
15. No point of a rough row or column, 40 apart and within 2 of a line, is `crowded`.
16. With `fitted`, a point finds room if an allowed side is empty, and its label could go there with
    a leader of at most one bend, breaking no rule and moving nothing else.
17. Two right-angled leaders don't run together, or go the long way around, where exchanging their
    labels' places would cure it.

## Other rules
With `even` slots:
- Of equally important points, as many as possible get slots. Those whose labels alone would leave
  fewer slots become markers first, and then those that are later in the list. But if another slot
  size would label more of them, the labels that don't fit it become markers before the rest. Of
  such sizes, the lowest is used, and then the narrowest.
- Once a point's label would leave too few slots, it and all the points ranked below it become
  markers, even if a smaller label among them would fit.
- If no two points share an x, or no two share a y, none is `crowded`.
- Slots are spread evenly along each side.
- A side that's shorter than a label still has one slot, which overhangs its ends. If slots would
  overhang in both directions, and the left or right is allowed, the top and bottom have none.

With `fitted` slots:
- A label's length is its height on the left or right, and its width at the top or bottom, and 0
  counts as 1. A side holds labels whose lengths, with `label_spacing` between neighbors, add up to
  no more than its own. A label that's longer than its side has it to itself, and is centered on it.
- Points take turns from most to least important. With one side or two opposite sides, equals go
  shortest label first, and then in the order given. With other sides, they go as with `even`.
- Once a point finds no room, it and all after it are `no_slot` markers, even if a smaller label
  would fit. A `crowded` point takes no room.
- With one side, a point finds room exactly when the side holds its label along with those before
  it. With two opposite sides, it does at least when those would fit one side as long as both, with
  the longest counted twice. With other sides, mixed labels fill three quarters of them on average.
- After a point that only found room by rule 16, each needs a side that holds its label, and a way
  to it past the leaders so far. The first that has none is `no_slot`, and not `crowded`.
- If every label can be in line on its nearest allowed side, that's the layout. Of equally near
  sides, the order is left, right, top, bottom.
- Otherwise a label is out of line only as far as a neighbor, the side's end or another leader makes
  it. On scattered points that get labels either way, leaders are no longer on average than
  `even`'s.
- Labels don't overhang the frame in both directions, unless all are in line and none overlap.
- Labels that want the same place share the distance that they have to move, where leaders allow.

With either:
- A leader ends at the middle of its label's near edge.
- With no sides allowed, every point gets a marker.
- A point may be on the frame's edge, or at the same spot as another. A label's size may be 0.
- If no two points share an x or a y, none is `crowded`. Nor is a point that, when its turn comes,
  has a straight way to a side with room for it, `leader_spacing` clear of the leaders so far,
  provided that their labels still fit on their sides.
- Every point gets its turn while a slot is spare, even once the search is cut short. Where it's cut
  depends on the figure alone, and not on the clock.
- Rather than leave a point `crowded`, leaders may be longer than the shortest, or closer than
  `leader_spacing`. The points nearest to it give up their spacing first, and others only if that
  isn't enough.
- Two right-angled leaders aren't left closer than `leader_spacing` if their labels could exchange
  places, with nothing else moving, and both then keep it. That holds even if they get longer.
- Nor are they left as they are if such an exchange would shorten the two of them by a tenth, not
  counting the `gap` that each has to cross anyway.
- A fitted label's place, in an exchange, is all the room between its neighbors.
- A point's number is refused if it's below 1, above a billion or the same as an earlier point's,
  whether or not the point would get a label.
- Markers without a number take the lowest ones that no point was given. They take them by their
  points' positions, from top to bottom and then from left to right, wherever the markers move to.
- The key starts `gap` below the rest, and runs from the lowest number to the highest, down as many
  columns as fit the figure's width. Gaps in the numbers take no room.
