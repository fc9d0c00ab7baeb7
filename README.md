# callouts
This Stet package lays out the labels of a parts diagram or an annotated screenshot. It puts each
label in a *slot* outside the picture, so that nothing is covered, and joins it to its point with a
short line, a *leader*, that crosses no other. When slots run short, the least important points get
numbered *markers* instead, and a *key* under the figure says what each number stands for.

You measure the text and do the drawing, and the package works out the geometry.

## Laying out a figure
Add the package to your project with `stet add PATH/TO/THIS/FOLDER figures/callouts`. Then call
`arrange` with the picture's frame, the points to label and any options.

```stet
import figures/callouts { Options, Point, Rect }

fn main() {
  names = ["Lid", "Spout", "Foot"]
  points = [
    Point { x: 100, y: 8, label_width: 36, label_height: 20, importance: 2 },
    Point { x: 180, y: 30, label_width: 52, label_height: 20, importance: 1 },
    Point { x: 60, y: 55, label_width: 44, label_height: 20 },
  ]

  frame = Rect { x: 0, y: 0, width: 200, height: 60 }
  layout = callouts.arrange(frame, points, Options { sides: [:right], leaders: :right_angled })

  for index, callout in layout.callouts {
    match callout {
      :label(label) => {
        path = label.leader.map(corner => "{corner.x},{corner.y}").join(" ")
        Console.print("{names[index]}: label at {label.rect.x},{label.rect.y}, leader {path}")
      }
      :marker(marker) => Console.print("{names[index]}: marker {marker.number}")
    }
  }

  for entry in layout.key {
    Console.print("Key {entry.number}: {names[entry.point]} at {entry.rect.x},{entry.rect.y}")
  }
}
```

The right side has room for only two labels, so the least important point gets a marker:

```text
Lid: label at 224,3, leader 100,8 100,13 224,13
Spout: label at 224,36, leader 180,30 180,46 224,46
Foot: marker 1
Key 1: Foot at 22,87
```

demo/main.stet draws a labeled bicycle, and shows how to turn a layout into SVG:

    stet build demo/main.stet -o tmp/demo
    tmp/demo > tmp/all-sides.svg
    tmp/demo right_angled right > tmp/with-key.svg
    tmp/demo fitted left right > tmp/fitted.svg
    tmp/demo numbered right > tmp/numbered.svg

### What you give
The frame is the rectangle that the picture fills. Each point has a position in that frame and the
size of its label. Points take turns for a slot, starting with the highest `importance`, which is 0
unless you give it.

Coordinates and sizes are whole numbers of up to a billion, in any unit, and y grows downward. For
finer positions, work in tenths of a pixel, say, and scale the options too.

| Option | Default | Least | What it sets |
|-|-|-|-|
| `sides` | all four | | Which of `:left`, `:right`, `:top` and `:bottom` may have labels |
| `leaders` | `:straight` | | Whether leaders are `:straight` or `:right_angled` |
| `slots` | `:even` | | Whether slots are `:even`, all one size, or `:fitted` to each label |
| `gap` | 24 | 1 | The distance from the frame to the labels |
| `label_spacing` | 6 | 0 | The distance between neighboring labels, on a side or in the key |
| `leader_spacing` | 6 | 1 | The distance between right-angled leaders, where there's room |
| `marker_size` | 16 | 1 | A marker's width and height |

`arrange` fails with a `Problem` if a point is outside the frame, or if a coordinate, a size or an
option is out of range. It also fails if a point has a `number` that can't be used (see
[Your own numbers](#your-own-numbers)). If there are several faults, it names the first, taking the
frame, then the options and then each point in order.

### What you get
`arrange` returns a `Layout`, which has three fields.
- `callouts` has a label or a marker for each point, in the order that you gave them.
- `key` has an entry for each marker, from the lowest number to the highest. An entry gives its
  `point`'s position in your list, a `badge` to draw the `number` in and a `rect` for the text.
- `bounds` holds the frame and all of that, so it says how large a canvas you need.

A label has a `side`, a `rect` and a `leader`. The leader is a list of positions, which runs from
the point to the middle of the label's near edge.

A marker has a `number`, a `rect` and a `reason`. The reason is `:no_slot` if the slots ran out.
It's `:crowded` if there was a slot, but no way was found to get a right-angled leader to it. A
marker's `buried` is true if it overlaps another and had nowhere to go, so you may want to warn the
figure's author. Draw markers after the leaders, which may pass behind them.

## Even or fitted slots
`:even` slots are all as large as the largest label that's shown, and are spread evenly along each
side. So one tall label means fewer slots on the left and right, and one wide label means fewer at
the top and bottom. Choose them for labels of similar sizes in tidy rows, or when speed matters
most.

Choose `:fitted` when sizes are mixed, such as short names and a note of several lines, or when you
want leaders without needless jogs.
- A label takes its own height on the left or right, and its own width at the top or bottom, and
  stays between its side's ends. One that's longer than its side is centered there, alone.
- There are never fewer labels than with `:even`, unless a point is `:crowded`.
- A label is out of line with its point only as far as a neighbor, the side's end or another leader
  makes it. If all can be in line on their nearest sides, they are. For scattered points that get
  labels either way, leaders are no longer on average than with `:even`.

A single side is filled until the next label doesn't fit. With more sides the points aren't divided
perfectly, and allowing another side may now and then even mean fewer labels.

As an example, take 60 scattered points in a 600 by 400 frame with all four sides, and labels 40 to
130 wide, of which three in five are 20 high and the rest 34 or 76. On average, fitted labels and
the spacing between them fill 93% of the sides' length. That's 33 labels where `:even` has 16. If
all the points are equally important, they fill 94%, with 41 labels where `:even` has 35.

## Right-angled leaders
A right-angled leader has one bend where there's room, and at most three. `gap` grows on a side
where the leaders need more room to pass each other.

Uncrossed leaders come first. If a point's leader can't be routed along with those of the points
that had their turns before it, the point is `:crowded`, and less important points may still get
labels. That takes a tight clump, a dense strip or a large grid, whose leaders may also wall off a
point outside it, or else a search that was [cut short](#times-and-limits). For example, five
leaders can't leave one spot.

Two labels exchange places where that parts their leaders or makes them much shorter. Leaders stay
close or long where it would take more than that, such as moving three labels. They can be as little
as 1 apart where one has to squeeze past others, or where their points are that close.

## Where markers go
1. Markers are taken from most to least important, and equals in the order given. Each stays
   centered on its point, unless it would overlap an earlier one that stays.
2. The others then move, in the same order. Each goes to the clear place that's nearest in a
   straight line, **moving at most `marker_size` in x and at most `marker_size` in y.** Of equally
   near places it takes the highest, and then the leftmost.
3. A marker with no clear place remains centered, and is `buried`. It's in no other's way.

A place is clear if a marker there overlaps no label and no marker that has stayed or moved, and has
no labeled point strictly inside it. Edges may touch, and it may be outside the frame.

A figure that would have any marker is laid out, key included, as if `gap` were at least half of
`marker_size`, rounded up. A figure that would have none keeps your `gap`.

## Your own numbers
Markers are numbered from 1, from top to bottom and then from left to right, so a part's number
depends on the layout. To match a manual's "item 17", give its point `number: 17`.
- If that point becomes a marker, for either reason, the marker and its entry in the key show 17. If
  it gets a label, it has no entry.
- You can number some points and not others. Markers without a number take the lowest ones that you
  gave to no point, in the usual order. So no other part's marker shows 17, even if item 17 has a
  label.
- The key runs from the lowest number to the highest, and gaps take no room. Don't look up an entry
  as `key[number - 1]`.
- A number is from 1 to a billion, or `arrange` fails with `:bad_number`. One that an earlier point
  has fails with `:repeated_number`. Both give the point's position in your list, and apply to
  points that would get labels too.
- Numbers don't change which points get labels, or where labels, leaders and markers go. A marker
  doesn't grow, so choose a `marker_size` that holds your longest number.

## Times and limits
These are rough times, from one machine.

| Figure | Even slots | Fitted slots |
|-|-|-|
| 100 labels for scattered points | 1 ms | up to 10 ms |
| 1,000 labels for scattered points | 0.1 to 0.3 s | 1 s |
| 10,000 labels for scattered points | over a minute, and 450 MB | 25 to 50 s, for mixed sizes |
| A dense clump of 300 points, with right-angled leaders | 2 to 4 s | twice as long |
| A dense clump of 1,000 points, with right-angled leaders | 30 s to over 4 minutes | twice as long |

If even slots would hold your fitted labels too, add the time for those, since that layout is tried
as a start. If `gap` has to grow for markers, the time doubles with fitted slots, and it does with
even ones if the only markers are `:crowded`.

**Markers are cheap.** 100,000 `:no_slot` markers add about a fifth of a second if many have to
move. A million add up to 4 seconds and 900 MB. Your own numbers add under a tenth of a second for
100,000, and half a second for a million.

**Crowded points are slow,** since each means routing again. A clump or a grid of several thousand
points can take minutes, even with only 200 slots or with the grid's points 40 apart, and many of
them may be `:crowded`. Straight leaders don't have that cost.

**Sorted points can crowd each other.** Points that are otherwise equal take turns in the order that
you gave. So if there are far more points than slots, and they're listed from top to bottom, all the
labels go to one dense strip. With right-angled leaders and up to 1,200 slots, 20,000 such points
take up to 5 seconds, and some may be `:crowded`. Shuffled, they take under half a second, and the
labeled ones are spread over the picture.

**The search may be cut short from 10,000 points,** after a few seconds' work, or a few layouts if
those take longer. Every point still gets its turn while a slot is spare. But from then on it only
gets a label if it has a straight way to a side with room, past the leaders so far, and their labels
still fit on their sides. Hundreds or thousands may be `:crowded` where a full search would have
left a few, and their slots go to later points.

**One valid input is known to overflow,** and so panic. It takes about 100,000 right-angled leaders
that each need a track of their own between the frame and one side's labels, with the largest
`leader_spacing`.

## What's proved, and what's only tested
### Proved
These rules are proved for both styles of leader and both kinds of slot. With fitted slots, those on
where labels and leaders go hold because they're checked on every call, as the next list says. The
claims are on `arrange`, and layout/rules.stet defines their terms. No call runs forever, and unless
it panics:
- Input is refused just when a point is outside the frame, two points have the same `number`, or a
  coordinate, size, option or `number` is out of range.
- Every point gets exactly one label or one marker. Each marker has one entry in the key, which has
  its number, names its point and fits its label. The key's numbers rise, so none is there twice.
- A marker whose point has a `number` shows that one. The others have the lowest numbers, from 1,
  that no point was given.
- No marker covers any part of a label, and no two overlap unless one of them is `buried`.
- A marker is at most `marker_size`, in x and in y, from being centered on its point. A `buried` one
  is centered, and has no clear place within that limit.
- No label overlaps another or the picture, and those on one side are `label_spacing` apart.
- A fitted label is between its side's ends, unless it's longer than that side. Then it's centered.
- No two leaders cross or touch, except that points at the same spot share their start. That
  they're short, or keep `leader_spacing`, is only tested.
- A label has the size you gave, and is at least `gap` beyond a side you allowed. Its leader has the
  style you chose, runs from its own point to the middle of the label's near edge, and passes
  through no label, nor the key.
- No point is a `:no_slot` marker while a less important point has a label.
- A point is only a `:no_slot` marker if the slots ran out for it, or for one that's at least as
  important. The proof counts even slots that are large enough for that label and all those shown.
  If such a slot is both wider and taller than the frame, and the left or right is allowed, the top
  and bottom count as having none. That fitted slots find more room is only tested.
- With straight leaders, no point is `:crowded`. With right-angled ones, take a `:crowded` point and
  the labeled points that are at least as important: some two of them share an x or a y.
- No part of the key covers another part, the picture, a label or a marker.
- `bounds` holds the frame, the labels, the leaders, the markers and the key.

The proofs assume the claims of `std` and `graph`, which come with Stet. They don't say how long a
call takes, or that it can't panic.

### Checked on every call
If one of these checks failed, `arrange` would panic rather than return a bad layout.
- The `graph` library's matching gives each point a slot of its own. The library doesn't claim that,
  and the proofs rely on it.
- Fitted labels are on allowed sides, stay between the ends or are centered, keep `label_spacing`
  and don't overlap, and their leaders don't cross. The search for their places isn't proved, but
  it's proved that only a layout that keeps those rules gets past the check.
- Fitted slots find room wherever even ones would, and each label that finds room gets a place,
  unless its point is `:crowded`. So with fitted slots, the rules on when a point may be `:no_slot`
  or `:crowded` rest on a check too.
- No arithmetic overflows, no index is out of range, and a leader's route that was found once is
  found again.

### Only tested
**Valid input passes those checks** in random figures at five scales, and in figures with every
coordinate, size and option at its limit.

**Just which points get labels** is compared with a slow model, on the same figures. It covers the
order of equally important points, the room that fitted labels find and their use of an empty side.
The proof alone would let one large label push out all of its equals. Another test checks that mixed
fitted labels fill over nine tenths of four sides.

**Few points are `:crowded`** in the tests, though the proof allows any number once two more
important points share an x or a y. None is crowded in a menu, a keypad, a toolbar or a grid of 20
controls, nor in a rough row or column, nor if it has a clear way to a spare slot when its turn
comes. Tight clumps have to reach a fixed count of labels with even slots.

**Leaders' lengths** with even slots are compared with a separate search for the best matching, on
figures of up to 40 points. Straight leaders have the least total length. So do right-angled ones if
the points are `leader_spacing` apart in both x and y, and they're within a tenth of it for
scattered points, a menu, a keypad or a toolbar. That leaves out any growth of `gap`, which can add
nearly half as much again when many leaders go to one side. Their length in a tight clump isn't
tested. For fitted slots, tests check that no label could be nearer to being in line, and compare
the leaders' average length with that for even slots.

**Right-angled leaders keep `leader_spacing`** in tests of points that are that far apart in both x
and y, of a small menu, keypad or toolbar with a clump elsewhere, and of two points that nearly line
up. A separate search, on figures of up to 21 points, finds no exchange of two labels that would
help. Only a few examples show that a leader has one bend where there's room.

**Markers' places and numbers** are compared with slow models, on small random figures. Those check
which markers stay centered, that the others take the nearest clear place, and that your own numbers
move nothing and leave no gaps in the key. The same figures show that a narrow `gap` grows only when
and as far as it has to. The order of the automatic numbers, the key's columns and the fault that a
`Problem` names are tested on examples.

**Speed** is tested against loose limits. 100 fitted labels have to take under a tenth of a second,
and 1,000 under 5 seconds. 100,000 `:no_slot` markers have to take under 5 seconds with straight
leaders, and 20,000 sorted points have to fill every slot in under 10.

## Working on the package
A change has to pass `stet prove --thorough` and `stet test --thorough --scripts`. NOTES.md has the
rules that must always hold, and the finer ones that this page leaves out.

| Where | What's there |
|-|-|
| callouts.stet | `arrange`, its claims and the public types, with the first examples in callouts.tests |
| layout/ | The private modules, each with any tests of its own beside it. Start at selection.stet |
| layout/proofs/ | Those modules' lemmas |
| proofs/ | The long searches that `stet prove` has saved |
| tests/ | Tests of whole layouts, a file for each subject, which `stet test` runs |
| tests/helpers/ | What tests share, to make figures and to read and measure layouts |
| tests/models/ | Slow models of the rules that several tests check. They share no code with the package |
| test/ | Scripts that time large figures. Only `stet test --scripts` runs them, and it needs this name |
| bench/ | Programs to time on an optimized build. A script in test/ runs the one for sorted points |
| demo/ | The program that draws the bicycle |
