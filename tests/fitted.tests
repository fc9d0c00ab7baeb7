// Who gets a label with fitted slots, and where it sits.
import callouts { Layout, LeaderStyle, Options, Point, Position, Rect, Side }
import random
import ./helpers/figures { SideSet, picture, point_at, sides_in, thumbnail }
import ./helpers/layouts { labels_of, places }

// Lays the points out with each style of leader in turn.
fn arranged(points: [Point], sides: [Side] = Side.all) -> Layout {
  callouts.arrange(thumbnail, points, Options {
    sides,
    leaders: each(LeaderStyle.all),
    slots: :fitted,
  })
}

test "labels are in line on their nearest sides" {
  layout = arranged([point_at(30, 37), point_at(170, 61), point_at(100, 10)])
  expect places(layout) == ["label at -64,27", "label at 224,51", "label at 80,-44"]
  for i, (x, y) in [(-24, 37), (224, 61), (100, -24)] {
    expect layout.callouts[i] is :label(label) and label.leader[1..] == [Position { x, y }]
  }
}

test "labels of odd sizes are in line at negative coordinates" {
  points = [point_at(-190, -51, width: 41, height: 21), point_at(-101, -95, width: 41, height: 21)]
  options = Options { leaders: each(LeaderStyle.all), slots: :fitted }
  layout = callouts.arrange(Rect { ..thumbnail, x: -200, y: -100 }, points, options)
  expect places(layout) == ["label at -265,-61", "label at -121,-145"]
  expect layout.bounds == Rect { x: -265, y: -145, width: 265, height: 145 }
  for i, (x, y) in [(-224, -51), (-101, -124)] {
    expect labels_of(layout)[i].leader == [points[i].position(), Position { x, y }]
  }
}

test "the leaders' spacing doesn't hold short labels apart" {
  points = [point_at(150, 50, height: 2), point_at(150, 52, height: 2)]
  options = Options { sides: [:right], leaders: :right_angled, label_spacing: 0, slots: :fitted }
  layout = callouts.arrange(thumbnail, points, options)
  expect places(layout) == ["label at 224,49", "label at 224,51"]
  expect labels_of(layout).all(label => label.leader.size == 2)
}

test "labels of different lengths fill a side exactly" {
  points = [
    point_at(150, 20, importance: 2, height: 48),
    point_at(150, 65, importance: 1),
    point_at(150, 95),
  ]

  expect places(arranged(points, [:right]))
    == ["label at 224,0", "label at 224,54", "label at 224,80"]
  expect places(callouts.arrange(thumbnail, points, Options { sides: [:right] }))
    == ["label at 224,26", "1 at 142,57", "2 at 142,87"]
}

test "one unit more leaves no room for the last" {
  points = [
    point_at(150, 20, importance: 2, height: 49),
    point_at(150, 65, importance: 1),
    point_at(150, 95),
  ]

  layout = arranged(points, [:right])
  expect places(layout) == ["label at 224,0", "label at 224,55", "1 at 142,87"]
  expect layout.callouts[2].rect() == Rect { x: 142, y: 87, width: 16, height: 16 }
}

test "all the points after one that finds no room are markers" {
  points = [
    point_at(150, 30, importance: 2, height: 60),
    point_at(150, 70, importance: 1, height: 40),
    point_at(150, 90, height: 10),
  ]

  expect places(arranged(points, [:right])) == ["label at 224,0", "1 at 142,62", "2 at 142,82"]
}

test "of equals, the shortest labels go first" {
  points = [point_at(150, 50, height: 70), point_at(150, 15), point_at(150, 85, height: 30)]
  expect places(arranged(points, [:right])) == ["1 at 142,42", "label at 224,5", "label at 224,70"]
}

test "at the top, a label's length is its width" {
  points = [point_at(20, 10, width: 30), point_at(90, 10, width: 120), point_at(185, 10, width: 38)]
  expect places(arranged(points, [:top]))
    == ["label at 0,-44", "label at 36,-44", "label at 162,-44"]
}

test "a label that's longer than its side has it to itself, and is centered" {
  points = [point_at(150, 20, importance: 1, height: 120), point_at(150, 80)]
  expect places(arranged(points, [:right])) == ["label at 224,-10", "1 at 142,72"]
}

test "a length of 0 counts as 1" {
  points = [point_at(150, 90, importance: 1, height: 93), point_at(150, 0, height: 1)]
  expect places(arranged(points + [point_at(150, 5, height: 0)], [:right]))
    == ["label at 224,7", "label at 224,0", "1 at 142,-3"]
}

test "labels overhang in both directions only if they're in line and apart" {
  (tall, wide) = (point_at(0, 50, importance: 1, height: 160), point_at(100, 0, width: 248))
  expect places(arranged([tall, wide], [:left, :top])) == ["label at -64,-30", "label at -24,-44"]
  expect places(arranged([tall, Point { ..wide, label_width: 250 }], [:left, :top]))
    == ["label at -64,-30", "1 at 92,-8"]
}

test "a wide label and a tall one close the top and bottom to even slots, but not to fitted ones" {
  points = [
    point_at(100, 10, importance: 2, width: 210),
    point_at(10, 50, importance: 1, height: 110),
    point_at(190, 50),
    point_at(100, 90),
  ]

  expect places(callouts.arrange(thumbnail, points))
    == ["label at 224,40", "label at -64,-5", "1 at 182,42", "2 at 92,82"]
  expect places(arranged(points))
    == ["label at -5,-44", "label at -64,-5", "label at 224,40", "label at 80,124"]
}

const three_on_the_left: List<Point> = [
  point_at(86, 53),
  point_at(20, 89, height: 76),
  point_at(9, 99, height: 34),
]

test "a label that finds no room goes to an empty side" {
  expect places(arranged(three_on_the_left, [:left, :right]))
    == ["label at -64,40", "label at 224,24", "label at -64,66"]
}

test "the points after it then have their turns, until one finds no room" {
  later = [
    point_at(190, 95, importance: -1, height: 18),
    point_at(10, 10, importance: -2, height: 34),
    point_at(10, 30, importance: -3, height: 1),
  ]

  expect places(arranged(three_on_the_left + later, [:left, :right])) == [
    "label at -64,40", "label at 224,0", "label at -64,66", "label at 224,82", "label at -64,0",
    "1 at 2,22",
  ]
}

test "an empty side doesn't let labels overhang in both directions if one is out of line" {
  (tall, wide) =
    (point_at(0, 50, importance: 2, height: 110), point_at(100, 0, importance: 1, width: 210))
  expect places(arranged([tall, wide, point_at(9, 9)], [:left, :top]))
    == ["label at -64,-5", "label at -5,-44", "1 at 1,1"]
  expect places(arranged([tall, Point { ..wide, x: 101 }], [:left, :top]))
    == ["label at -64,-5", "1 at 93,-8"]
}

test "a right-angled leader that's out of line has one bend where there's room" {
  points = [point_at(110, 5, height: 30), point_at(150, 10), point_at(190, 15, height: 10)]
  options = Options { sides: [:right], leaders: :right_angled, slots: :fitted }
  layout = callouts.arrange(thumbnail, points, options)
  expect places(layout) == ["label at 224,42", "label at 224,16", "label at 224,0"]
  expect layout.callouts.all(callout => callout is :label(label) and label.leader.size == 3)
}

// Three labels in five are one line high.
fn mixed_point(edit rng: random.Rng) -> Point {
  (x, y, importance) = (rng.below(601), rng.below(401), rng.below(5))
  (label_width, label_height) = (40 + rng.below(91), [20, 20, 20, 34, 76][rng.below(5)])
  Point { x, y, label_width, label_height, importance }
}

// NOTES.md only promises three quarters, but README.md tells users to expect this much.
test "mixed labels and the spacing between them fill over nine tenths of four sides" {
  options = Options { leaders: each(LeaderStyle.all), slots: :fitted }
  var rng = random.new(1), filled = 0
  for _ in 0..50 {
    points = List.filled_by(60, _ => mixed_point(edit rng))
    filled += labels_of(callouts.arrange(picture, points, options))
      .sum(label => 6 + if label.side.is_vertical { label.rect.height } else { label.rect.width })
    filled -= 4 * 6
  }

  expect filled / 50 > 2_000 * 9 / 10
}

fn total_length(layout: Layout) -> F64 {
  var total = 0.0
  for label in labels_of(layout) {
    for i, to in label.leader[1..] {
      total += F64(to.x - label.leader[i].x).hypot(F64(to.y - label.leader[i].y))
    }
  }

  total
}

// Labels of one size that take every even slot leave the least to gain.
test "leaders are no longer on average than with even slots" {
  even = Options { sides: sides_in(each(1..=15)), leaders: each(LeaderStyle.all) }
  (is_mixed, share) = (each(false, true), each(1, 2))
  var rng = random.new(1), saved = 0.0
  for _ in 0..8 {
    all = List.filled_by(50, i => {
      point = Point { ..mixed_point(edit rng), importance: -i }
      if is_mixed { point } else { Point { ..point, label_width: 60, label_height: 20 } }
    })

    points = all[..labels_of(callouts.arrange(picture, all, even)).size / share]
    fitted = callouts.arrange(picture, points, Options { ..even, slots: :fitted })
    expect fitted.key.is_empty()
    saved += total_length(callouts.arrange(picture, points, even)) - total_length(fitted)
  }

  expect saved >= 0.0
}

// In so small a frame, points are often on its edge, or as near to one side as to another.
test "if every label can be in line on its nearest side, that's the layout" (
  seed: u32,
  set: SideSet,
) {
  small = Rect { x: 0, y: 0, width: 30, height: 20 }
  sides = sides_in(set)
  var rng = random.new(seed), points = List<Point>(), spans = List<(Side, Int, Int)>()
  for _ in 0..40 {
    point = point_at(
      rng.below(31),
      rng.below(21),
      importance: rng.below(3),
      width: rng.below(8),
      height: rng.below(8),
    )
    depths = [point.x, 30 - point.x, point.y, 20 - point.y]
    side = sides.min_by(each => depths[Int(each)]) else panic("a side is allowed")
    (along, length, end) = if side.is_vertical {
      (point.y, max(point.label_height, 1), 20)
    } else {
      (point.x, max(point.label_width, 1), 30)
    }

    (from, to) = (along - length / 2, along - length / 2 + length)
    is_taken = spans.any(((other, low, high)) => other == side and from <= high and low <= to)
    if from < 0 or to > end or is_taken { continue }
    points.push(point)
    spans.push((side, from, to))
  }

  for leaders in LeaderStyle.all {
    options = Options { sides, leaders, label_spacing: 1, slots: :fitted }
    for i, callout in callouts.arrange(small, points, options).callouts {
      (side, from, _) = spans[i]
      expect callout is :label(label)
        and (label.side, label.leader.size) == (side, 2)
        and from == if side.is_vertical { label.rect.y } else { label.rect.x }
    }
  }
}
