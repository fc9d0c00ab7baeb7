import ./geometry { Position }

fn label_between(point_y: Int, port_y: Int) -> Label {
  point = Point { x: 50, y: point_y, label_width: 30, label_height: 10 }
  results.label_at_end(point, :left, [point.position(), Position { x: -10, y: port_y }])
}

fn collide(a: Label, b: Label) -> Bool {
  a.rect.overlaps(b.rect) or paths_cross(a.leader, b.leader)
}

test "labels collide if they overlap or their leaders cross" {
  expect not collide(label_between(20, 20), label_between(40, 30))
  expect collide(label_between(20, 20), label_between(40, 29))
  expect collide(label_between(20, 20), label_between(10, 30))
}
