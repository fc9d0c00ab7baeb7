// Checks a whole layout against the rules, with no code from the package or its claims.
import callouts { Label, Layout, Marker, Options, Point, Position, Rect }
import ../helpers/geometry { holds, paths_cross, share_area }
import ../helpers/layouts { has_crowded, labels_of }
import ./fitted { expect_no_needless_offset, expect_within_sides }
import ./turns { expect_markers_are_needed, expect_room_is_used, most_labels }

// Lays out points that have no numbers of their own, and returns the layout once it has passed.
pub fn expect_rules(frame: Rect, points: [Point], options: Options) -> Layout {
  layout = callouts.arrange(frame, points, options)
  expect layout.callouts.size == points.size
  match options.slots {
    :even => {
      expect_markers_are_needed(frame, points, options, layout)
      expect has_crowded(layout) or labels_of(layout).size == most_labels(frame, points, options)
    }
    :fitted => {
      expect_room_is_used(frame, points, options, layout)
      expect_within_sides(frame, options, labels_of(layout))
      expect_no_needless_offset(frame, options, labels_of(layout))

      // No layout with even slots has more labels than `most_labels`.
      expect has_crowded(layout) or labels_of(layout).size >= most_labels(frame, points, options)
    }
  }

  var labels = List<Label>(), boxes: List<Rect> = [frame]
  for index, callout in layout.callouts {
    match callout {
      :label(label) => {
        expect_joined(frame, points[index], options, label)
        labels.push(label)
        boxes.push(label.rect)
      }
      :marker(marker) => {
        entry = layout.key[marker.number - 1]
        expect entry.number == marker.number and entry.point == index
        expect entry.rect.width == points[index].label_width
        expect entry.rect.height == points[index].label_height
        expect_clear_and_near(points[index], options.marker_size, marker, layout)
        boxes.extend([entry.badge, entry.rect])
        if marker.reason is :crowded {
          expect options.leaders is :right_angled
          continue
        }

        for other, point in points {
          if point.importance < points[index].importance {
            expect layout.callouts[other] is :marker(_)
          }
        }
      }
    }
  }

  expect labels.size + layout.key.size == points.size
  for i, box in boxes {
    expect not boxes[..i].any(other => share_area(box, other))
    expect holds(layout.bounds, box.x, box.y)
    expect holds(layout.bounds, box.x + box.width, box.y + box.height)
  }

  for i, label in labels {
    for other in labels[..i] { expect not paths_cross(label.leader, other.leader) }
    for corner in label.leader {
      expect labels.all(other => in_front(other, corner.x, corner.y) >= 0)
      expect layout.key.all(entry => corner.y < min(entry.rect.y, entry.badge.y))
      expect holds(layout.bounds, corner.x, corner.y)
    }
  }

  layout
}

fn expect_joined(frame: Rect, point: Point, options: Options, label: Label) {
  leader = label.leader
  end = leader[leader.size - 1]
  expect leader[0] == Position { x: point.x, y: point.y }
  expect holds(label.rect, end.x, end.y) and in_front(label, end.x, end.y) == 0
  expect label.rect.width == point.label_width and label.rect.height == point.label_height
  expect options.sides.has(label.side)
  expect in_front(label, frame.x, frame.y) >= options.gap
  expect in_front(label, frame.x + frame.width, frame.y + frame.height) >= options.gap

  if options.leaders is :straight {
    expect leader.size == 2
    return
  }

  expect leader.size <= 5
  for i in 1..leader.size {
    is_vertical = leader[i].x == leader[i - 1].x
    expect is_vertical != (leader[i].y == leader[i - 1].y)
    if i > 1 { expect is_vertical != (leader[i - 1].x == leader[i - 2].x) }
  }
}

// How far a position is in front of the label's edge that faces the picture.
fn in_front(label: Label, x: Int, y: Int) -> Int {
  match label.side {
    :left => x - label.rect.x - label.rect.width
    :right => label.rect.x - x
    :top => y - label.rect.y - label.rect.height
    :bottom => label.rect.y - y
  }
}

fn expect_clear_and_near(point: Point, size: Int, marker: Marker, layout: Layout) {
  rect = marker.rect
  expect (rect.x + size / 2 - point.x).abs() <= size and (rect.y + size / 2 - point.y).abs() <= size
  expect holds(layout.bounds, rect.x, rect.y) and holds(layout.bounds, rect.x + size, rect.y + size)
  expect layout.key.all(entry => rect.y + size < min(entry.rect.y, entry.badge.y))
  for callout in layout.callouts {
    match callout {
      :label(label) => expect not share_area(rect, label.rect)
      :marker(other) => if other.number != marker.number and share_area(rect, other.rect) {
        expect marker.buried or other.buried
      }
    }
  }
}
