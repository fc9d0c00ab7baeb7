// Who gets a label with fitted slots, and where it sits.
import callouts { Layout, LeaderStyle, Marker, Options, Point, Position, Rect, Side }

const frame = Rect { x: 0, y: 0, width: 200, height: 100 }

fn point_at(x: Int, y: Int, importance: Int = 0, width: Int = 40, height: Int = 20) -> Point {
  Point { x, y, label_width: width, label_height: height, importance }
}

// Lays the points out with each style of leader in turn.
fn arranged(points: [Point], sides: [Side] = Side.all) -> Layout {
  callouts.arrange(frame, points, Options { sides, leaders: each(LeaderStyle.all), slots: :fitted })
}

// Lists the top left corner of each point's label, or else why it has none.
fn places(layout: Layout) -> List<Text> {
  layout.callouts.map(callout => match callout {
    :label(label) => "{label.rect.x},{label.rect.y}"
    :marker(marker) => "{marker.reason.name}"
  })
}

test "labels are in line on their nearest sides" {
  layout = arranged([point_at(30, 37), point_at(170, 61), point_at(100, 10)])
  expect places(layout) == ["-64,27", "224,51", "80,-44"]
  for i, (x, y) in [(-24, 37), (224, 61), (100, -24)] {
    expect layout.callouts[i] is :label(label) and label.leader[1..] == [Position { x, y }]
  }
}

test "labels of different lengths fill a side exactly" {
  points = [point_at(150, 20, 2, height: 48), point_at(150, 65, 1), point_at(150, 95)]
  expect places(arranged(points, [:right])) == ["224,0", "224,54", "224,80"]
  expect places(callouts.arrange(frame, points, Options { sides: [:right] }))
    == ["224,26", "no_slot", "no_slot"]
}

test "one unit more leaves no room for the last" {
  points = [point_at(150, 20, 2, height: 49), point_at(150, 65, 1), point_at(150, 95)]
  layout = arranged(points, [:right])
  expect places(layout) == ["224,0", "224,55", "no_slot"]
  expect layout.callouts[2].rect() == Rect { x: 142, y: 87, width: 16, height: 16 }
}

test "all the points after one that finds no room are markers" {
  points = [
    point_at(150, 30, 2, height: 60),
    point_at(150, 70, 1, height: 40),
    point_at(150, 90, height: 10),
  ]

  expect places(arranged(points, [:right])) == ["224,0", "no_slot", "no_slot"]
}

test "of equals, the shortest labels go first" {
  points = [point_at(150, 50, height: 70), point_at(150, 15), point_at(150, 85, height: 30)]
  expect places(arranged(points, [:right])) == ["no_slot", "224,5", "224,70"]
}

test "at the top, a label's length is its width" {
  points = [point_at(20, 10, width: 30), point_at(90, 10, width: 120), point_at(185, 10, width: 38)]
  expect places(arranged(points, [:top])) == ["0,-44", "36,-44", "162,-44"]
}

test "a label that's longer than its side has it to itself, and is centered" {
  points = [point_at(150, 20, 1, height: 120), point_at(150, 80)]
  expect places(arranged(points, [:right])) == ["224,-10", "no_slot"]
}

test "a length of 0 counts as 1" {
  points = [point_at(150, 90, 1, height: 93), point_at(150, 0, height: 1)]
  expect places(arranged(points + [point_at(150, 5, height: 0)], [:right]))
    == ["224,7", "224,0", "no_slot"]
}

test "labels overhang in both directions only if they're in line and apart" {
  (tall, wide) = (point_at(0, 50, 1, height: 160), point_at(100, 0, width: 248))
  expect places(arranged([tall, wide], [:left, :top])) == ["-64,-30", "-24,-44"]
  expect places(arranged([tall, Point { ..wide, label_width: 250 }], [:left, :top]))
    == ["-64,-30", "no_slot"]
}

test "a right-angled leader that's out of line has one bend where there's room" {
  points = [point_at(110, 5, height: 30), point_at(150, 10), point_at(190, 15, height: 10)]
  options = Options { sides: [:right], leaders: :right_angled, slots: :fitted }
  layout = callouts.arrange(frame, points, options)
  expect places(layout) == ["224,42", "224,16", "224,0"]
  expect layout.callouts.all(callout => callout is :label(label) and label.leader.size == 3)
}
