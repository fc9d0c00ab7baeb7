// Where markers go, and the room that's made for them.
import callouts { Layout, Options, Point, Rect }

// This has one slot on the right.
const strip = Rect { x: 0, y: 0, width: 200, height: 30 }

fn point_at(x: Int, y: Int, importance: Int = 0) -> Point {
  Point { x, y, label_width: 40, label_height: 20, importance }
}

// Says where each point's label or marker has its top left corner.
fn places(layout: Layout) -> List<Text> {
  layout.callouts.map(callout => match callout {
    :label(label) => "label at {label.rect.x},{label.rect.y}"
    :marker(marker) => "{marker.number} at {marker.rect.x},{marker.rect.y}"
  })
}

test "a narrow gap grows, so that a marker on the frame's edge doesn't cover a label" {
  points = [point_at(100, 15, 1), point_at(200, 10)]
  layout = callouts.arrange(strip, points, Options { sides: [:right], gap: 4 })
  expect places(layout) == ["label at 208,5", "1 at 192,2"]
  expect layout.key[0].badge == Rect { x: 0, y: 40, width: 16, height: 16 }
}

test "a figure with no markers keeps its narrow gap" {
  layout = callouts.arrange(strip, [point_at(100, 15)], Options { sides: [:right], gap: 4 })
  expect places(layout) == ["label at 204,5"]
}
