// Right-angled leaders that run together or go the long way around.
import callouts { Label, Options, Point, Rect }
import ./rules { distance_between, expect_rules, labels_of }

const small = Rect { x: 0, y: 0, width: 200, height: 100 }

fn point_at(x: Int, y: Int, label_width: Int = 100, label_height: Int = 20) -> Point {
  Point { x, y, label_width, label_height }
}

fn labels_for(frame: Rect, points: [Point], options: Options) -> List<Label> {
  labels_of(expect_rules(frame, points, Options { ..options, leaders: :right_angled }))
}

test "two fitted leaders don't brush each other's points" {
  points = [point_at(136, 40, 50), point_at(167, 41, 130)]
  expect labels_for(small, points, Options { sides: [:top], slots: :fitted }) is [a, b]
    and distance_between(a.leader, b.leader) >= 6
}
