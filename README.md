# callouts
A Stet package that puts labels in slots around a picture, and joins each to its point with a short
leader line that crosses no other. When slots run short, the least important points get numbered
markers and a key instead. You measure the text and do the drawing, and it works out the geometry.

Add it to your project with `stet add PATH/TO/THIS/FOLDER figures/callouts`.

```stet
import figures/callouts { Options, Point, Rect }

fn main() {
  names = ["Lid", "Spout", "Foot"]
  points = [
    Point { x: 100, y: 8, label_width: 36, label_height: 20, importance: 2 },
    Point { x: 180, y: 30, label_width: 52, label_height: 20, importance: 1 },
    Point { x: 60, y: 55, label_width: 44, label_height: 20 },
  ]

  frame = Rect { x: 0, y: 0, width: 200, height: 60 }
  layout = callouts.arrange(frame, points, Options { sides: [:right], leaders: :right_angled })

  for index, callout in layout.callouts {
    match callout {
      :label(label) => {
        path = label.leader.map(corner => "{corner.x},{corner.y}").join(" ")
        Console.print("{names[index]}: label at {label.rect.x},{label.rect.y}, leader {path}")
      }
      :marker(marker) => Console.print("{names[index]}: marker {marker.number}")
    }
  }

  for entry in layout.key {
    Console.print("Key {entry.number}: {names[entry.point]} at {entry.rect.x},{entry.rect.y}")
  }
}
```
```text
Lid: label at 224,3, leader 100,8 100,13 224,13
Spout: label at 224,36, leader 180,30 180,46 224,46
Foot: marker 1
Key 1: Foot at 22,87
```

demo/main.stet draws a labeled bicycle, and shows how to turn a layout into SVG:

    stet build demo/main.stet -o tmp/demo
    tmp/demo > tmp/all-sides.svg
    tmp/demo right_angled right > tmp/with-key.svg
    tmp/demo fitted left right > tmp/fitted.svg
    tmp/demo numbered right > tmp/numbered.svg

## What you give
Coordinates are whole numbers of up to a billion, in any unit, and y grows downward. For finer
positions, work in tenths of a pixel, say, and scale the options too. `arrange` fails with a
`Problem` if a point is outside the frame, a number is out of range, or two points have the same
`number`.

One valid input is known to overflow, and so panic: about 100,000 right-angled leaders that each
need a track of their own between the frame and one side's labels, with the largest
`leader_spacing`.

| Option | Default | Least | Meaning |
|-|-|-|-|
| `sides` | all four | | Any of `:left`, `:right`, `:top` and `:bottom` |
| `leaders` | `:straight` | | Or `:right_angled`, with one bend where there's room, and at most three |
| `gap` | 24 | 1 | From the frame to the labels. It grows on a side where right-angled leaders need more |
| `label_spacing` | 6 | 0 | Between neighboring labels on a side, and in the key |
| `leader_spacing` | 6 | 1 | Between right-angled leaders, where the points leave room |
| `marker_size` | 16 | 1 | A marker's width and height |
| `slots` | `:even` | | Or `:fitted`, so that each label takes only the room that it needs |

A figure that would have any marker is laid out, key included, as if `gap` were at least half of
`marker_size`, rounded up. A figure that would have none keeps your `gap`.

## Your own numbers
Markers are numbered from 1, from top to bottom and then from left to right, so a part's number
depends on the layout. To match a manual's "item 17", give its point `number: 17`.
- If that point becomes a marker, for either reason, the marker and its entry in the key show 17. If
  it gets a label, it has no entry.
- You can number some points and not others. Markers without a number take the lowest ones that you
  gave to no point, in the usual order. So no other part's marker shows 17, even if item 17 has a
  label.
- The key runs from the lowest number to the highest, and gaps take no room. Don't look up an entry
  as `key[number - 1]`.
- A number is from 1 to a billion, or `arrange` fails with `:bad_number`. One that an earlier point
  has fails with `:repeated_number`. Both give the point's position in your list, and apply to
  points that would get labels too.
- Numbers don't change which points get labels, or where labels, leaders and markers go. A marker
  doesn't grow, so choose a `marker_size` that holds your longest number.

## Even or fitted slots
`:even` slots are all as large as the largest label that's shown, and are spread evenly along each
side. Choose them for labels of similar sizes in tidy rows, or when speed matters most.

Choose `:fitted` when sizes are mixed, such as short names and a note of several lines, or when you
want leaders without needless jogs.
- A label takes its own height on the left or right, and its own width at the top or bottom, and
  stays between its side's ends. One that's longer than its side is centered there, alone.
- Points take turns from most to least important. Once one finds no room, it and all after it are
  markers. That never leaves fewer labels than `:even` does, unless a point is `:crowded`.
- A point isn't refused while an allowed side is empty, if its label could go there with a leader of
  at most one bend, breaking no rule and moving nothing else.
- A label is in line with its point, unless a neighbor, the side's end or another leader is in the
  way. If all can be in line on their nearest sides, they are.

One side is filled until the next label doesn't fit. With more, the division isn't perfect. Take 60
scattered points in a 600 by 400 frame with all four sides, and labels 40 to 130 wide, of which
three in five are 20 high and the rest 34 or 76. Over 200 such figures, labels and the spacing
between them **fill 93% of the sides' length** on average, with either style of leader. That's 33
labels where `:even` has 16. If all the points are equally important, it's 94%, and 41 to 35.

Allowing another side may now and then mean fewer fitted labels, since it changes the division.

## What you get
- `callouts` has a label or a marker for each point, in the order that you gave them. A marker's
  `reason` is `:no_slot`, or `:crowded` if no right-angled leaders were found for its point and the
  more important ones together. That takes a tight clump, a dense strip or a large grid, whose
  leaders may also wall off a point outside it, or else a search that was cut short. Less important
  points may then still have labels.
- A marker's `buried` is true if it overlaps another and had nowhere to go, so you may want to warn
  the figure's author. Draw markers after the leaders, which may pass behind them.
- `key` has an entry for each marker, under the figure and in the order of their numbers, with a
  `badge` for the number and a `rect` for the label.
- `bounds` holds all of it, and so says how large a canvas you need.

With scattered points, 100 labels take about a millisecond, 1,000 a tenth of a second, and 10,000
over a minute and 450 MB. 100,000 `:no_slot` markers add about a fifth of a second if many have to
move, and less if they're all at one spot. A million add up to 3 seconds and 900 MB. Giving
them your own numbers adds under a tenth of a second for 100,000, and half a second for a million.

Fitted slots take longer: up to 10 milliseconds for 100 labels, about a second for 1,000, and 25 to
50 seconds for 10,000 of mixed sizes. If even slots would hold the labels too, add the time for
those, since that layout is tried as a start.

Each `:crowded` point means routing again, so a dense clump with right-angled leaders is much
slower: 2 to 4 seconds for 300 points, and from half a minute to over 4 for 1,000. A clump or a
grid of several thousand is slow even with only 200 slots. The time doubles if `gap` has to grow
just for `:crowded` markers. Straight leaders don't have those costs. Fitted slots about double a
clump's time, and are routed twice whenever `gap` has to grow.

## Limits of right-angled leaders
**Spacing and length.** Two labels exchange places if their leaders are closer than `leader_spacing`
or would be a tenth shorter between them, provided that both can then keep their spacing with
nothing else moving. Leaders stay close or long where it would take more than that, such as moving
three labels. They can be as little as 1 apart where one has to squeeze past others, and they're as
close as their points, or their labels' middles.

**Sorted points.** Equals take turns in the order that you gave. So if there are far more points
than slots, and they're listed from top to bottom, all the labels go to one dense strip. 20,000 such
points take 2 to 4 seconds with up to 1,200 slots, and some may be `:crowded`. Shuffled, they take
under half a second, and the labeled ones are spread over the picture.

**From 10,000 points, the search is cut short** after a few seconds' work, or a few layouts if those
take longer. From then on a point only gets a label if it has a straight way to a side with room,
past the leaders so far, and their labels still fit on their sides. Hundreds or thousands may be
`:crowded` where a full search would have left a few, and their slots go to later points.

## Where markers go
1. Markers are taken from most to least important, and equals in the order given. Each stays
   centered on its point, unless it would overlap an earlier one that stays.
2. The others then move, in the same order. Each goes to the clear place that's nearest in a
   straight line, **moving at most `marker_size` in x and at most `marker_size` in y.** Of equally
   near places it takes the highest, and then the leftmost.
3. A marker with no clear place remains centered, and is `buried`. It's in no other's way.

A place is clear if a marker there overlaps no label and no marker that has stayed or moved, and has
no labeled point strictly inside it. Edges may touch, and it may be outside the frame.

## How sure you can be
**Proved,** for both styles of leader and both kinds of slot. With fitted slots, the rules on where
labels and leaders go hold because they're checked on every call, as the next list says. The claims
are on `arrange`, and layout/rules.stet defines their terms. No call runs forever, and unless it
panics:
- Input is refused just when a point is outside the frame, two points have the same `number`, or a
  coordinate, size, option or `number` is out of range.
- Every point gets exactly one label or one marker. Each marker has one entry in the key, which has
  its number, names its point and fits its label. The key's numbers rise, so none is there twice.
- A marker whose point has a `number` shows that one. The others have the lowest numbers, from 1,
  that no point was given.
- No marker covers any part of a label, and no two overlap unless one of them is `buried`.
- A marker is at most `marker_size`, in x and in y, from being centered on its point. A `buried` one
  is centered, and has no clear place within that limit.
- No label overlaps another or the picture, and those on one side are `label_spacing` apart.
- A fitted label is between its side's ends, unless it's longer than that side. Then it's centered.
- No two leaders cross or touch, except that points at the same spot share their start. That
  they're short, or keep `leader_spacing`, is only tested.
- A label has the size you gave, and is at least `gap` beyond a side you allowed. Its leader has the
  style you chose, runs from its own point to the middle of the label's near edge, and passes
  through no label, nor the key.
- No point is a `:no_slot` marker while a less important point has a label.
- A point is only a `:no_slot` marker if the slots ran out for it, or for one that's at least as
  important. The proof counts even slots that are large enough for that label and all those shown.
  If such a slot is both wider and taller than the frame, and the left or right is allowed, the top
  and bottom count as having none. That fitted slots find more room is only tested.
- With straight leaders, no point is `:crowded`. With right-angled ones, take a `:crowded` point and
  the labeled points that are at least as important: some two of them share an x or a y.
- No part of the key covers another part, the picture, a label or a marker.
- `bounds` holds the frame, the labels, the leaders, the markers and the key.

The proofs assume the claims of `std` and `graph`, which come with Stet. They don't say how long a
call takes, or that it can't panic.

**Checked on every call,** which would panic rather than return a bad layout:
- The `graph` library's matching gives each point a slot of its own. The library doesn't claim that,
  and the proofs rely on it.
- Fitted labels are on allowed sides, stay between the ends or are centered, keep `label_spacing`
  and don't overlap, and their leaders don't cross. The search for their places isn't proved, but
  it's proved that only a layout that keeps those rules gets past the check.
- Fitted slots find room wherever even ones would, and each label that finds room gets a place,
  unless its point is `:crowded`. So with fitted slots, the rules on when a point may be `:no_slot`
  or `:crowded` rest on a check too.
- No arithmetic overflows, no index is out of range, and a leader's route that was found once is
  found again.

**Only tested:**
- That valid input passes those checks. The tests have random figures at five scales, and figures
  with every number at its limit.
- Who gets a fitted label: the order of equals, that one side takes just what it holds, that two
  opposite sides take what NOTES.md promises, and that there are no fewer labels than with `:even`.
  Also that mixed labels fill over nine tenths of four sides, and that no point is refused an empty
  side that it could reach. That's compared with a search of the places on that side.
- That fitted labels are in line if all can be, and that any other can neither be put in line nor
  moved a unit nearer. Their leaders are no longer on average than with `:even`, for each choice of
  sides. 100 take under a tenth of a second, and 1,000 under 5 seconds.
- That leaders to even slots are short, compared with a separate search for the best matching, on
  figures of up to 40 points. Straight leaders have the least total length. So do right-angled ones,
  if the points are `leader_spacing` apart in both x and y, and they're within a tenth of it for
  scattered points, a menu, a keypad or a toolbar. That leaves out any growth of `gap`, which can
  add nearly half as much again when many leaders go to one side. In a figure with a tight clump
  their length isn't tested.
- That no exchange of two labels would part right-angled leaders that run together, or shorten them
  by a tenth. That's compared with a separate search, on figures of up to 21 points.
- That few points are `:crowded` where some do line up. The proof allows any number, once two more
  important points share an x or a y. In the tests all 20 controls of a menu, a keypad, a toolbar or
  a grid get labels, and with even slots a tight clump gets no fewer than today. No point of a rough
  row or column, 40 apart, is `:crowded`, whatever the labels' sizes. A point also gets a label if
  it has a clear way to a spare slot when its turn comes, even once the search is cut short. But a
  large grid can be as crowded and as slow as a clump, even with its points 40 apart.
- That 20,000 sorted points fill every slot in under 10 seconds, in six figures with either kind of
  slot.
- That as many equally important points get even slots as any slot size allows, if none is
  `:crowded`. The proof would let one large label push out all of its equals.
- That right-angled leaders keep `leader_spacing`, for points that are that far apart in both x and
  y, and for a small menu, keypad or toolbar with a clump elsewhere. Also for two points that nearly
  line up in an empty frame.
- That right-angled leaders have one bend where there's room, on a few examples.
- Which markers stay centered, and that each of the others takes the nearest clear place in its
  turn, off the labeled points. That's compared with a search of every place, on small figures.
- That 100,000 `:no_slot` markers take under 5 seconds with straight leaders, in six patterns and
  four sizes, and at one size with fitted slots or with numbers of their own.
- That numbers change no label, leader or marker's place, and that gaps in them take no room in the
  key. That's compared with the same random figures without numbers, or without gaps. Also which
  point a `Problem` names.
- That a narrow `gap` grows no more than it has to, and only in a figure that would have a marker.
- Which of equally important points become markers, the order of the automatic numbers, and the
  key's columns.
