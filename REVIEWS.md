# Reviews

## 2027-01-08, at 171c3be
Two bugs, both in how right-angled leaders run. I saw no panic, and nothing wrong with numbers.

**Tried,** through a caller and checks of my own:
- The ticket's eight cases, and numbers that are repeated or at the ends of Int.
- 7 million layouts of up to 40 points, in frames from 1 to a billion across: scattered points, grids,
  rows, diagonals and clumps, with ties, and labels that are empty or longer than a side. I checked
  the numbers, the key's order, `bounds`, who finds fitted room, fitted against even, and that numbers
  move nothing.
- Over 10 million more, for some of: leaders' length, spacing and bends, labels that are needlessly
  out of line, and markers' places against a search of every place.
- Times for 100 and 1,000 labels in eight patterns, and for 101,000 numbered points in four. Five of
  those last runs were stopped at 40 seconds. All had right-angled leaders and 1,000 slots or more,
  and four were grids, as below.
- I didn't try the overflow at 100,000 tracks, which the owner has settled.

Below, frames start at (0,0), and importance and options are the defaults unless given.

### Bug 1: right-angled leaders wrap around each other to reach each other's nearest label
**Input.** A 600 by 400 frame, `leaders: :right_angled`, and labels of 100 by 20 for the points
(533,352), (440,382) and (441,350), in that order. They're over 30 apart, and share no x or y.

**Right answer.** SPEC.md keeps the lines short, and README.md has them within a tenth of the shortest
for scattered points. The first two should go (533,352) (542,352) (542,424), and (440,382) (421,382)
(421,424). With the third as it is below, that uses the same slots, keeps `leader_spacing`, and totals
345. The program itself finds 337 if the first point is listed last.

**What it did.** The total is 531, over half as long again. The right-hand point gets the left-hand
label, by going over and around its neighbor:

    (533,352) (434,352) (434,412) (421,412) (421,424)
    (440,382) (542,382) (542,424)
    (441,350) (441,346) (612,346) (612,362) (624,362)

Fitted slots do it too: (534,352), (472,383), (472,350) and (324,354) total 507, where 383 would do.
It's rare. With even slots and 5 to 10 points that are within 4 of a few rows and columns, as when
they're marked by hand, 1 or 2 figures in 1,000 are over a tenth too long.

### Bug 2: two fitted leaders run 1 apart in a frame that's otherwise empty
**Input.** A 200 by 100 frame, `sides: [:top]`, `leaders: :right_angled` and `slots: :fitted`. Point
(136,40) has a label of 50 by 20, and (167,41) has one of 130 by 20.

**Right answer.** README.md keeps leaders `leader_spacing` (6) apart "where the points leave room",
and neither has anything to squeeze past. With the second point at (167,40), the program keeps them 31
apart. The same routes work here, and total 258: (136,40) (39,40) (39,-24), and (167,41) (167,-12)
(135,-12) (135,-24).

**What it did.** They total 256, and run 1 apart for all 31 units between the points, each brushing
the other's point. Drawn, that's one line through both, and each point seems to have the other's label:

    (136,40) (175,40) (175,-24)
    (167,41) (79,41) (79,-24)

### For the owner to decide
These break no rule, but could hurt a user.
- **A plain grid can be as slow as a clump.** Take 100 by 100 points, 40 apart from (40,40) and listed
  by rows, in a frame of 4,040 each way, with labels of 40 by 20 on the right only. Right-angled leaders
  take about 38 seconds, or 46 to 66 with fitted slots, and 3,544 points are `crowded`. Straight ones
  take a hundredth of a second for as many labels, 155. The slow search was settled for clumps. Is it
  acceptable here too?
- **A fitted label can be `no_slot` while a side that would hold it is empty.** In a 200 by 100 frame
  with left and right, give (86,53), (20,89) and (9,99) labels that are 20, 76 and 34 high. The second
  is a marker, and the right side has nothing. That's within the promise for two opposite sides. With
  mixed labels, a side was empty beside a `no_slot` marker in 67 of 40,000 random figures.
- **One wide label and one tall one can close the top and bottom** to even slots. In a 200 by 100
  frame, give (100,10) a label of 210 by 20 and importance 2, and (10,50) one of 40 by 110 and
  importance 1. Then (190,50) and (100,90), with labels of 40 by 20, are markers, and the top and
  bottom are empty. NOTES.md has this rule, and the proof that the slots ran out counts by it.

## 2027-01-08, at ce27df9
A second look at the same code. Two more bugs, numbered on from those above, and again both with
right-angled leaders. I saw no panic.

**Tried,** from another project that adds the package as README.md says:
- Who is `crowded`, on about 8 million small figures: exact and rough rows and grids, points on the
  frame's edge, and clumps. I found no `crowded` point with the clear, straight way that NOTES.md
  says is enough. Exact grids of up to 60 points, 24 or 40 apart, had none at all.
- 590,000 figures with an argument changed. Moving the frame by up to a billion, reordering or
  repeating sides, and shifting importance to the ends of Int made no difference to the layout. I
  also narrowed `gap` and added a side. On the smaller ones, equals got as many even slots as a
  search of every slot size allows.
- Times for 630,000 small figures in units up to a million times finer. None took 20 milliseconds.
- Times for 4,500 figures of 100 to 100,000 points, in wide and tall frames, listed at random or
  sorted by x or y.
- README.md's example, which prints what it says, and all 128 choices of the demo's arguments.
- I didn't try the settled overflow either.

Below, frames start at (0,0), and importance and options are the defaults unless given.

### Bug 3: one of four points, 40 apart, is `crowded`, and loses its label to a less important one
**Input.** A 200 by 100 frame, `sides: [:left, :top, :bottom]` and `leaders: :right_angled`. The
points (62,20), (102,19), (142,21) and (182,20), like a toolbar marked by hand, have importance 1.
Then (20,80) has importance 0. All labels are 130 by 20.

**Right answer.** The four important points get labels. There are six slots, and README.md says that
`crowded` "takes a tight clump or a large grid". Given just those four, the program labels them all
with `sides: [:left]`, or with fitted slots, or if every y is 20.

**What it did.** (182,20) is a `crowded` marker, and (20,80) has a label. It's `crowded` without the
fifth point too, when three of the left side's four slots are empty.

I saw this only with even slots, and mostly with three sides. Take rows of 4 to 14 points, 40 apart
and within 2 of a line, in a 600 by 400 frame with the sides above. It happens in 1 row of 100 with
labels 160 wide, and 1 of 20 with labels 200 wide. With all four sides it's much rarer.

### Bug 4: scattered points take minutes if they're listed from top to bottom
**Input.** A 10,000 by 10,000 frame, `leaders: :right_angled`, and 20,000 scattered points with labels
of 40 by 20. To make them, start with s = 1, and for each x and then y, set
`s = s * 48271 % 2147483647` and take s modulo the frame's width or height. The first two are
(8271,5794) and (4886,637). Then sort them by y, and equals by x.

**Right answer.** A layout in seconds. There are 1,202 slots, and for scattered points README.md gives
a tenth of a second for 1,000 labels. The owner accepted minutes for a clump, and README.md warns of
clumps and grids. This is neither: there's one point to each 70 by 70. Unsorted, the same points take
0.24 seconds, and none is `crowded`. Sorted, with straight leaders, they take half a second.

**What it did.** It hadn't returned when I stopped it at 9 minutes. Points made the same way in other
frames did finish:

| Frame | Points | Sides | Labels | Unsorted | Sorted | `crowded` when sorted |
|-|-|-|-|-|-|-|
| 3,840 by 2,160 | 20,000 | all | 332 | 0.05 s | 3.8 s | 2 |
| 1,200 by 8,000 | 20,000 | left, right | 614 | 0.06 s | 25 s, or 39 s if fitted | 45 |
| 1,200 by 8,000 | 100,000 | all | 666 | 0.13 s | 95 s | 217 |

### For the owner to decide
- **Allowing another side can mean fewer fitted labels.** In a 200 by 100 frame, give importance 2 to
  (101,85), (95,27) and (101,58), with labels of 75 by 34, 129 by 20 and 80 by 76. Give importance 1
  to (53,63), with a label of 50 by 21. With left and right, all four have labels. Allow the top too,
  and the last is `no_slot`. That breaks no rule, but an author who adds a side wants more room. It
  happened about 170 times in the 590,000 figures, cost one or two labels, and never with even slots.
