# callouts
A Stet package that puts labels in slots around a picture, and joins each to its point with a short
leader line that crosses no other. When slots run short, the least important points get numbered
markers and a key instead. You measure the text and do the drawing, and it works out the geometry.

Add it to your project with `stet add PATH/TO/THIS/FOLDER figures/callouts`.

```stet
import figures/callouts { Options, Point, Rect }

fn main() {
  names = ["Lid", "Spout", "Foot"]
  points = [
    Point { x: 100, y: 8, label_width: 36, label_height: 20, importance: 2 },
    Point { x: 180, y: 30, label_width: 52, label_height: 20, importance: 1 },
    Point { x: 60, y: 55, label_width: 44, label_height: 20 },
  ]

  frame = Rect { x: 0, y: 0, width: 200, height: 60 }
  layout = callouts.arrange(frame, points, Options { sides: [:right], leaders: :right_angled })

  for index, callout in layout.callouts {
    match callout {
      :label(label) => {
        path = label.leader.map(corner => "{corner.x},{corner.y}").join(" ")
        Console.print("{names[index]}: label at {label.rect.x},{label.rect.y}, leader {path}")
      }
      :marker(marker) => Console.print("{names[index]}: marker {marker.number}")
    }
  }

  for entry in layout.key {
    Console.print("Key {entry.number}: {names[entry.point]} at {entry.rect.x},{entry.rect.y}")
  }
}
```
```text
Lid: label at 224,3, leader 100,8 100,13 224,13
Spout: label at 224,36, leader 180,30 180,46 224,46
Foot: marker 1
Key 1: Foot at 22,87
```

demo/main.stet draws a labeled bicycle, and shows how to turn a layout into SVG:

    stet build demo/main.stet -o tmp/demo
    tmp/demo > tmp/all-sides.svg
    tmp/demo right_angled right > tmp/with-key.svg

## What you give
Coordinates are whole numbers of up to a billion, in any unit, and y grows downward. For finer
positions, work in tenths of a pixel, say, and scale the options too. `arrange` fails with a
`Problem` if a point is outside the frame or a number is out of range.

One valid input is known to overflow, and so panic: about 100,000 right-angled leaders that each
need a track of their own between the frame and one side's labels, with the largest
`leader_spacing`.

| Option | Default | Least | Meaning |
|-|-|-|-|
| `sides` | all four | | Any of `:left`, `:right`, `:top` and `:bottom` |
| `leaders` | `:straight` | | Or `:right_angled`, with one bend where there's room, and at most three |
| `gap` | 24 | 1 | From the frame to the labels. It grows on a side where right-angled leaders need more |
| `label_spacing` | 6 | 0 | Between neighboring labels on a side, and in the key |
| `leader_spacing` | 6 | 1 | Between right-angled leaders, where the points leave room |
| `marker_size` | 16 | 1 | A marker's width and height |

Every slot is as large as the largest label that's shown, so labels of similar sizes fit best.

A figure that would have any marker is laid out, key included, as if `gap` were at least half of
`marker_size`, rounded up. A figure that would have none keeps your `gap`.

## What you get
- `callouts` has a label or a marker for each point, in the order that you gave them. A marker's
  `reason` is `:no_slot`, or `:crowded` if no right-angled leaders were found for its point and the
  more important ones together. That takes a tight clump, whose leaders may also wall off a point
  outside it. Less important points may then still have labels.
- A marker's `buried` is true if it overlaps another and had nowhere to go, so you may want to warn
  the figure's author. Draw markers after the leaders, which may pass behind them.
- `key` has an entry for each marker, under the figure, with a `badge` for the number and a `rect`
  for the label.
- `bounds` holds all of it, and so says how large a canvas you need.

With scattered points, 100 labels take about a millisecond, 1,000 a tenth of a second, and 10,000
over a minute and 450 MB. 100,000 `:no_slot` markers add about a fifth of a second if many have to
move, and less if they're all at one spot. A million add up to 3 seconds and 900 MB.

Each `:crowded` point means routing again, so a dense clump with right-angled leaders is much
slower: about 2 seconds for 300 points, and 30 to 90 for 1,000. Even with only 200 slots, a clump of
10,000 can take 25 seconds. The time doubles if `gap` has to grow just for `:crowded` markers.
Straight leaders don't have those costs.

## Where markers go
1. Markers are taken from most to least important, and equals in the order given. Each stays
   centered on its point, unless it would overlap an earlier one that stays.
2. The others then move, in the same order. Each goes to the clear place that's nearest in a
   straight line, **moving at most `marker_size` in x and at most `marker_size` in y.** Of equally
   near places it takes the highest, and then the leftmost.
3. A marker with no clear place remains centered, and is `buried`. It's in no other's way.

A place is clear if a marker there overlaps no label and no marker that has stayed or moved, and has
no labeled point strictly inside it. Edges may touch, and it may be outside the frame.

## How sure you can be
**Proved,** for both styles of leader. The claims are on `arrange`, and layout/rules.stet defines
their terms. Every call ends, with all its exchanges of slots, and in every call that returns:
- Input is refused only if a point is outside the frame or a number is out of range.
- Every point gets exactly one label or one marker. The markers are numbered from 1, and each has
  one entry in the key, which names its point and fits its label.
- No marker covers any part of a label, and no two overlap unless one of them is `buried`.
- A marker is at most `marker_size`, in x and in y, from being centered on its point. A `buried` one
  is centered, and has no clear place within that limit.
- No label overlaps another or the picture, and those on one side are `label_spacing` apart.
- No two leaders cross or touch, except that points at the same spot share their start. That's
  stated as having no point in common, so it doesn't depend on the code's own test for a crossing.
- A label has the size you gave, and is at least `gap` beyond a side you allowed. Its leader has the
  style you chose, runs from its own point to the middle of the label's near edge, and passes
  through no label, nor the key.
- No point is a `:no_slot` marker while a less important point has a label. Nor is it one unless the
  slots ran out for it, or for a point that's at least as important: with slots large enough for
  that label and those that are shown, the allowed sides have none to spare.
- With straight leaders, no point is `:crowded`. With right-angled ones, a point is only `:crowded`
  if two points share an x or a y, out of itself and the labeled ones that are at least as
  important.
- No part of the key covers another part, the picture, a label or a marker.
- `bounds` holds the frame, the labels, the leaders, the markers and the key.

The proofs assume the claims of `std` and `graph`, which come with Stet. They don't say how long a
call takes, or that it can't panic.

**Checked on every call,** which would panic rather than return a bad layout:
- The `graph` library's matching gives each point a slot of its own. The library doesn't claim that,
  and the proofs rely on it.
- No number overflows, no index is out of range, and a lane that was found once is found again.

**Only tested:**
- That valid input passes those checks. The tests have random figures at five scales, and figures
  with every number at its limit.
- That leaders are short, compared with a separate search for the best matching, on figures of up to
  40 points. Straight leaders have the least total length. So do right-angled ones, if the points
  are `leader_spacing` apart in both x and y, and they're within a tenth of it for scattered points,
  a menu, a keypad or a toolbar. That leaves out any growth of `gap`, which can add nearly half as
  much again when many leaders go to one side. In a figure with a tight clump their length isn't
  tested.
- That few points are `:crowded` where some do line up. The proof allows any number, once two more
  important points share an x or a y. In the tests every control of a menu, a keypad, a toolbar or a
  grid gets a label, and a tight clump gets no fewer than it does today. A point also gets one if
  it has a clear way to a spare slot when its turn comes.
- That as many equally important points get labels as any slot size allows, if none is `:crowded`.
  The proof would let one large label push out all of its equals.
- That right-angled leaders keep `leader_spacing`, for points that are that far apart in both x and
  y, and for a small menu, keypad or toolbar with a clump elsewhere. Where a leader has to squeeze
  past others, they can be as little as 1 apart.
- That right-angled leaders have one bend where there's room, on a few examples.
- Which markers stay centered, and that each of the others takes the nearest clear place in its
  turn, off the labeled points. That's compared with a search of every place, on small figures.
- That 100,000 `:no_slot` markers take under 5 seconds, in six patterns and four sizes.
- That a narrow `gap` grows no more than it has to, and only in a figure that would have a marker.
- Which of equally important points become markers, the order of the markers' numbers, and the
  key's columns.
