# Reviews

## 2027-01-08, at 171c3be
Two bugs, both in how right-angled leaders run. I saw no panic, and nothing wrong with numbers.

**Tried,** through a caller and checks of my own:
- The ticket's eight cases, and numbers that are repeated or at the ends of Int.
- 7 million layouts of up to 40 points, in frames from 1 to a billion across: scattered points, grids,
  rows, diagonals and clumps, with ties, and labels that are empty or longer than a side. I checked
  the numbers, the key's order, `bounds`, who finds fitted room, fitted against even, and that numbers
  move nothing.
- Over 10 million more, for some of: leaders' length, spacing and bends, labels that are needlessly
  out of line, and markers' places against a search of every place.
- Times for 100 and 1,000 labels in eight patterns, and for 101,000 numbered points in four. Five of
  those last runs were stopped at 40 seconds. All had right-angled leaders and 1,000 slots or more,
  and four were grids, as below.
- I didn't try the overflow at 100,000 tracks, which the owner has settled.

Below, frames start at (0,0), and importance and options are the defaults unless given.

### Bug 1: right-angled leaders wrap around each other to reach each other's nearest label
**Input.** A 600 by 400 frame, `leaders: :right_angled`, and labels of 100 by 20 for the points
(533,352), (440,382) and (441,350), in that order. They're over 30 apart, and share no x or y.

**Right answer.** SPEC.md keeps the lines short, and README.md has them within a tenth of the shortest
for scattered points. The first two should go (533,352) (542,352) (542,424), and (440,382) (421,382)
(421,424). With the third as it is below, that uses the same slots, keeps `leader_spacing`, and totals
345. The program itself finds 337 if the first point is listed last.

**What it did.** The total is 531, over half as long again. The right-hand point gets the left-hand
label, by going over and around its neighbor:

    (533,352) (434,352) (434,412) (421,412) (421,424)
    (440,382) (542,382) (542,424)
    (441,350) (441,346) (612,346) (612,362) (624,362)

Fitted slots do it too: (534,352), (472,383), (472,350) and (324,354) total 507, where 383 would do.
It's rare. With even slots and 5 to 10 points that are within 4 of a few rows and columns, as when
they're marked by hand, 1 or 2 figures in 1,000 are over a tenth too long.

### Bug 2: two fitted leaders run 1 apart in a frame that's otherwise empty
**Input.** A 200 by 100 frame, `sides: [:top]`, `leaders: :right_angled` and `slots: :fitted`. Point
(136,40) has a label of 50 by 20, and (167,41) has one of 130 by 20.

**Right answer.** README.md keeps leaders `leader_spacing` (6) apart "where the points leave room",
and neither has anything to squeeze past. With the second point at (167,40), the program keeps them 31
apart. The same routes work here, and total 258: (136,40) (39,40) (39,-24), and (167,41) (167,-12)
(135,-12) (135,-24).

**What it did.** They total 256, and run 1 apart for all 31 units between the points, each brushing
the other's point. Drawn, that's one line through both, and each point seems to have the other's label:

    (136,40) (175,40) (175,-24)
    (167,41) (79,41) (79,-24)

### For the owner to decide
These break no rule, but could hurt a user.
- **A plain grid can be as slow as a clump.** Take 100 by 100 points, 40 apart from (40,40) and listed
  by rows, in a frame of 4,040 each way, with labels of 40 by 20 on the right only. Right-angled leaders
  take about 38 seconds, or 46 to 66 with fitted slots, and 3,544 points are `crowded`. Straight ones
  take a hundredth of a second for as many labels, 155. The slow search was settled for clumps. Is it
  acceptable here too?
- **A fitted label can be `no_slot` while a side that would hold it is empty.** In a 200 by 100 frame
  with left and right, give (86,53), (20,89) and (9,99) labels that are 20, 76 and 34 high. The second
  is a marker, and the right side has nothing. That's within the promise for two opposite sides. With
  mixed labels, a side was empty beside a `no_slot` marker in 67 of 40,000 random figures.
- **One wide label and one tall one can close the top and bottom** to even slots. In a 200 by 100
  frame, give (100,10) a label of 210 by 20 and importance 2, and (10,50) one of 40 by 110 and
  importance 1. Then (190,50) and (100,90), with labels of 40 by 20, are markers, and the top and
  bottom are empty. NOTES.md has this rule, and the proof that the slots ran out counts by it.
