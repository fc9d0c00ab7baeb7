# Notes

## Rules that must always hold
1. No label covers another label or the picture, whatever their sizes. That goes for the key too.
2. No two leaders cross or touch, except at the start when their points are at the same spot.
3. Every point gets exactly one label or one numbered marker, and each number is in the key once.
4. No point goes without a slot while a less important point has one, unless it's `crowded`.
5. A leader runs from its own point to its own label, and through no label.
6. A label has the size that I gave, and is on a side that I allowed.
7. A point only goes without a slot once the slots have run out, or with `fitted`, the room.
8. No marker ever covers any part of a label.
9. No two markers overlap, unless one of them says that it's buried.
10. A marker is never more than `marker_size`, in x or in y, from being centered on its own point.
11. A fitted label never passes the ends of its side, unless it's longer than that side.
12. `fitted` never labels fewer points than `even`, unless one of the two has a `crowded` point.
13. A marker whose point was given a number never shows any other.
14. Numbers never change which points get labels, or where labels, leaders and markers go.
15. A point isn't `crowded` in any of these cases:
    - No two points share an x, and no two share a y. With `even`, either of those is enough.
    - When its turn comes, it has a straight way to a side with room for it, `leader_spacing` clear
      of the leaders so far, and their labels still fit on their sides.
    - It's in a rough row or column, 40 apart and within 2 of a line. Uncrossed leaders come first,
      so this doesn't cover a row that other points' leaders hem in.
16. With `fitted`, a point finds room if an allowed side is empty, and its label could go there with
    a leader of at most one bend, moving nothing else and breaking no rule. That includes the rule
    below against overhanging in both directions.
17. Two right-angled leaders aren't left as they are if exchanging their labels' places would help,
    with nothing else moving and both then keeping `leader_spacing`. It helps if they're closer than
    that now, even if they get longer. It also helps if it saves a tenth of the two leaders' total,
    not counting the `gap` that each has to cross anyway. A fitted label's place is all the room
    between its neighbors.

## Other rules
With `even` slots:
- Of equally important points, as many as possible get slots. Those whose labels alone would leave
  fewer slots become markers first, and then those that are later in the list. But if another slot
  size would label more of them, the labels that don't fit it become markers before the rest. Of
  such sizes, the lowest is used, and then the narrowest.
- A side that's shorter than a label still has one slot, which overhangs its ends. If slots would
  overhang in both directions, and the left or right is allowed, the top and bottom have none. One
  wide label and one tall one are enough for that.

With `fitted` slots:
- A side holds labels whose lengths, with `label_spacing` between neighbors, add up to no more than
  its own. A length of 0 counts as 1.
- With one side or two opposite sides, equally important points go shortest label first, and then in
  the order given. With other sides, they go as with `even`.
- With two opposite sides, a point finds room at least when its label and those before it would fit
  one side as long as both, with the longest counted twice. With sides that meet at a corner, mixed
  labels fill at least three quarters of them on average.
- After a point that only found room by rule 16, each needs a side that holds its label, and a way
  to it past the leaders so far. The first that has none is `no_slot`, and not `crowded`.
- Of equally near sides, the order is left, right, top, bottom.
- Labels don't overhang the frame in both directions, unless all are in line and none overlap.
- Labels that want the same place share the distance that they have to move, where leaders allow.

With either:
- Once a point finds no slot or no room, it and all the points ranked below it are `no_slot`
  markers, even if a smaller label among them would fit. With no sides allowed, that's every point.
- A `crowded` point takes no slot and no room. A point in the open may be `crowded` if its label
  would make the slots so large that a clump lost some that it needs.
- Rather than leave a point `crowded`, leaders may be longer than the shortest, or closer than
  `leader_spacing`. The points nearest to it give up their spacing first, and others only if that
  isn't enough.
- `leader_spacing` doesn't hold short labels apart. If a label and its `label_spacing` take less
  than that, its right-angled leader may be that close to its neighbor's.
- `gap` grows without limit to keep right-angled leaders `leader_spacing` apart.
- Where the search is cut short depends on the figure alone, and not on the clock.
- A point may be on the frame's edge, or at the same spot as another. A label's size may be 0, and
  it's then still in a moving marker's way.
- A centered marker may cover a labeled point.
- Automatic numbers go by the points' positions, wherever their markers move to.
- The key starts `gap` below the rest, and runs down as many columns as fit the figure's width.
