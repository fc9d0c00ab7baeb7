// Where markers go, and the room that's made for them.
import callouts { Layout, Marker, Options, Point, Rect }
import random
import ./helpers/figures { Sample, point_at, small_figure, with_no_sides }
import ./helpers/layouts { places }

// This has one slot on the right.
const strip = Rect { x: 0, y: 0, width: 200, height: 30 }

test "a narrow gap grows, so that a marker on the frame's edge doesn't cover a label" {
  points = [point_at(100, 15, importance: 1), point_at(200, 10)]
  layout = callouts.arrange(strip, points, Options { sides: [:right], gap: 4 })
  expect places(layout) == ["label at 208,5", "1 at 192,2"]
  expect layout.key[0].badge == Rect { x: 0, y: 40, width: 16, height: 16 }
}

test "a figure with no markers keeps its narrow gap" {
  layout = callouts.arrange(strip, [point_at(100, 15)], Options { sides: [:right], gap: 4 })
  expect places(layout) == ["label at 204,5"]
}

test "a narrow gap grows for a crowded point's marker too, to half of its size rounded up" {
  options = Options { sides: [:right], leaders: :right_angled, gap: 1, marker_size: 99 }
  layout =
    callouts.arrange(Rect { ..strip, height: 200 }, List.filled(5, point_at(200, 100)), options)
  expect layout.callouts[0] is :label(label) and label.rect.x == 250
  expect layout.callouts[4] is :marker(Marker { reason: :crowded, .. })
}

test "a marker that would hide an earlier one moves to the nearest clear place" {
  layout = with_no_sides([point_at(100, 50), point_at(105, 52)])
  expect places(layout) == ["1 at 92,42", "2 at 108,44"]
}

test "the more important marker stays, and the numbers still follow the points" {
  layout = with_no_sides([point_at(100, 50), point_at(105, 52, importance: 1)])
  expect places(layout) == ["1 at 81,42", "2 at 97,44"]
}

test "the markers that stay are settled before any moves" {
  layout = with_no_sides([
    point_at(100, 50, importance: 2),
    point_at(108, 50, importance: 1),
    point_at(116, 50),
  ])
  expect places(layout) == ["1 at 92,42", "2 at 100,26", "3 at 108,42"]
}

test "nine markers fit around one spot, and a tenth is buried" {
  expect places(with_no_sides(List.filled(10, point_at(100, 50)))) == [
    "1 at 92,42",
    "2 at 92,26",
    "3 at 76,42",
    "4 at 108,42",
    "5 at 92,58",
    "6 at 76,26",
    "7 at 108,26",
    "8 at 76,58",
    "9 at 108,58",
    "10 buried at 92,42",
  ]
}

test "a marker leaves the frame rather than move onto a label, and the bounds hold it" {
  points = [point_at(100, 15, importance: 1), point_at(195, 15), point_at(200, 15)]
  layout = callouts.arrange(strip, points, Options { sides: [:right], gap: 8 })
  expect places(layout) == ["label at 208,5", "1 at 187,7", "2 at 192,-9"]
  expect layout.bounds.y == -9
}

test "a marker doesn't move onto a labeled point, but may have one on its edge" {
  points = [point_at(120, 15, importance: 1), point_at(100, 15), point_at(105, 15)]
  layout = callouts.arrange(strip, points, Options { sides: [:right] })
  expect places(layout) == ["label at 224,5", "1 at 92,7", "2 at 108,-1"]
}

test "a centered marker may cover a labeled point" {
  points = [point_at(100, 15, importance: 1), point_at(103, 15)]
  layout = callouts.arrange(strip, points, Options { sides: [:right] })
  expect places(layout) == ["label at 224,5", "1 at 95,7"]
}

test "a marker of odd size is centered at negative coordinates, and its badge on its entry" {
  frame = Rect { x: -200, y: -100, width: 200, height: 100 }
  point = Point { x: -200, y: -100, label_width: 41, label_height: 21 }
  layout = callouts.arrange(frame, [point], Options { sides: [], marker_size: 15 })
  expect places(layout) == ["1 at -207,-107"]
  expect layout.key[0].badge == Rect { x: -207, y: 27, width: 15, height: 15 }
  expect layout.key[0].rect == Rect { x: -186, y: 24, width: 41, height: 21 }
  expect layout.bounds == Rect { x: -207, y: -107, width: 207, height: 152 }
}

test "the gap is at least half of a marker in just the figures that have one" (seed: u32) {
  var rng = random.new(seed)
  for _ in 0..20 {
    Sample { frame, points, options } = small_figure(edit rng)
    layout = callouts.arrange(frame, points, options)
    if layout.key.is_empty() {
      expect layout == callouts.arrange(frame, points, Options { ..options, marker_size: 1 })
    } else {
      gap = max(options.gap, (options.marker_size + 1) / 2)
      expect layout == callouts.arrange(frame, points, Options { ..options, gap })
    }
  }
}

fn centered_on(point: Point, size: Int) -> Rect {
  Rect { x: point.x - size / 2, y: point.y - size / 2, width: size, height: size }
}

fn overlap(a: Rect, b: Rect) -> Bool {
  -b.width < b.x - a.x < a.width and -b.height < b.y - a.y < a.height
}

fn hides_label_or_its_point(rect: Rect, points: [Point], layout: Layout) -> Bool {
  for index, point in points {
    :label(label) = layout.callouts[index] else continue
    is_inside = 0 < point.x - rect.x < rect.width and 0 < point.y - rect.y < rect.height
    if is_inside or overlap(rect, label.rect) { return true }
  }

  false
}

// Every place that a marker may move to, best first.
fn places_around(home: Rect) -> List<Rect> {
  var moves = List<(Int, Int)>()
  for down in -home.height..=home.height {
    for across in -home.width..=home.width { moves.push((across, down)) }
  }

  moves.sort_by(((across, down)) => across * across + down * down)
  moves.map(((across, down)) => Rect { ..home, x: home.x + across, y: home.y + down })
}

// A slow model of README.md's rules for markers, which tries every place.
fn expect_markers_match_model(points: [Point], size: Int, layout: Layout) {
  turns = layout.key.map(entry => entry.point).sorted_by(i => (-points[i].importance, i))
  var settled = List<Rect>(), moving = List<Int>()
  for index in turns {
    home = centered_on(points[index], size)
    if settled.any(other => overlap(home, other)) {
      moving.push(index)
    } else {
      expect layout.callouts[index] is :marker(marker) and marker.rect == home and not marker.buried
      settled.push(home)
    }
  }

  for index in moving {
    home = centered_on(points[index], size)
    clear = places_around(home).filter(rect => {
      not settled.any(other => overlap(rect, other))
        and not hides_label_or_its_point(rect, points, layout)
    })

    expect layout.callouts[index] is :marker(marker)
      and marker.rect == (clear.first() else home)
      and marker.buried == clear.is_empty()
    settled.extend(clear.first_items(1))
  }
}

test "each marker stays, moves or is buried as a search of every place says" (seed: u32) {
  var rng = random.new(seed)
  for _ in 0..10 {
    Sample { frame, points, options } = small_figure(edit rng)
    layout = callouts.arrange(frame, points, options)
    expect_markers_match_model(points, options.marker_size, layout)
  }
}
