// Which numbers the markers and the key show, when points have their own.
import callouts { Layout, Marker, Options, Point, Rect, SlotStyle }
import random
import ./helpers/figures { Sample, point_at, small_figure, thumbnail, with_no_sides }
import ./helpers/layouts { places }

// Says where each entry's label has its top left corner.
fn key_places(layout: Layout) -> List<Text> {
  layout.key.map(entry => "{entry.number} at {entry.rect.x},{entry.rect.y}")
}

// Lists each entry's number and point.
fn key_of(layout: Layout) -> List<(Int, Int)> {
  layout.key.map(entry => (entry.number, entry.point))
}

test "markers show their points' numbers, and the key lists them from the lowest" {
  layout = with_no_sides([
    point_at(50, 20, number: 12),
    point_at(100, 50, number: 7),
    point_at(150, 80, number: 30),
  ])
  expect places(layout) == ["12 at 42,12", "7 at 92,42", "30 at 142,72"]
  expect key_places(layout) == ["7 at 22,124", "12 at 22,150", "30 at 96,124"]
}

test "each entry in the key has the size of its own point's label" {
  layout = with_no_sides([
    Point { ..point_at(50, 20, number: 12), label_width: 30 },
    Point { ..point_at(100, 50, number: 7), label_width: 60 },
    point_at(150, 80, number: 30),
  ])

  expect key_places(layout) == ["7 at 22,124", "12 at 22,150", "30 at 116,124"]
  expect layout.key.map(entry => entry.rect.width) == [60, 30, 40]
  expect layout.bounds == Rect { x: 0, y: 0, width: 200, height: 170 }
}

test "markers without a number are still numbered automatically" {
  layout = with_no_sides([point_at(50, 20), point_at(100, 50, number: 40), point_at(150, 80)])
  expect places(layout) == ["1 at 42,12", "40 at 92,42", "2 at 142,72"]
  expect key_of(layout) == [(1, 0), (2, 2), (40, 1)]
}

test "automatic numbers pass over the given ones, even those further down" {
  points = [
    point_at(50, 30),
    point_at(50, 10),
    point_at(50, 50, number: 3),
    point_at(50, 70, number: 2),
  ]
  expect key_of(with_no_sides(points)) == [(1, 1), (2, 3), (3, 2), (4, 0)]
}

test "a numbered point that gets a label has no entry in the key" {
  tall = Point { ..point_at(150, 20, number: 5), label_height: 120, importance: 1 }
  options = Options { sides: [:right], slots: each(SlotStyle.all) }
  layout = callouts.arrange(thumbnail, [tall, point_at(150, 80, number: 9)], options)
  expect places(layout) == ["label at 224,-10", "9 at 142,72"]
  expect key_places(layout) == ["9 at 22,134"]
}

test "an automatic marker doesn't take the number of a point with a label" {
  tall = Point { ..point_at(150, 20, number: 1), label_height: 120, importance: 1 }
  layout = callouts.arrange(thumbnail, [tall, point_at(150, 80)], Options { sides: [:right] })
  expect places(layout) == ["label at 224,-10", "2 at 142,72"]
}

test "the earlier of two markers at one spot stays, whatever their numbers" {
  layout = with_no_sides([point_at(100, 50, number: 8), point_at(100, 50, number: 3)])
  expect places(layout) == ["8 at 92,42", "3 at 92,26"]
  expect key_of(layout) == [(3, 1), (8, 0)]
}

test "a crowded point's marker shows its number" {
  points = List.filled_by(5, i => Point { ..point_at(100, 50, number: 21 + i), importance: 5 - i })
  options = Options { leaders: :right_angled, slots: each(SlotStyle.all) }
  layout = callouts.arrange(thumbnail, points, options)
  expect layout.callouts[..4].all(callout => callout is :label(_))
  expect layout.callouts[4] is :marker(Marker { number: 25, reason: :crowded, .. })
  expect key_of(layout) == [(25, 4)]
}

test "a number that can't be used is refused, though its point would get a label" {
  bad = point_at(150, 80, number: each(0, -3, 1_000_000_001))
  expect callouts.arrange(thumbnail, [point_at(50, 20), bad]) fails :bad_number(1)
  expect callouts.arrange(thumbnail, [
    point_at(50, 20, number: 4),
    point_at(150, 80, number: 4),
  ]) fails :repeated_number(1)
}

test "a number makes no difference to a figure with no markers" {
  expect callouts.arrange(thumbnail, [point_at(50, 20), point_at(150, 80, number: 1_000_000_000)])
    == callouts.arrange(thumbnail, [point_at(50, 20), point_at(150, 80)])
}

// Gives none, some or all of the points a number. Most are low enough to meet the automatic ones.
fn with_numbers(edit rng: random.Rng, points: [Point]) -> List<Point> {
  var numbers = List.filled_by(points.size + 3, i => i + 1) + [999_999_999, 1_000_000_000]
  rng.shuffle(edit numbers)
  share = F64(rng.below(5)) / 4.0
  List.filled_by(points.size, i => {
    Point { ..points[i], number: if rng.chance(share) { numbers[i] } else { none } }
  })
}

// A slow model of README.md's rules for numbers. `plain` is the layout that has none given.
fn expect_numbers_match_model(points: [Point], plain: Layout, layout: Layout) {
  var expected = plain.callouts, listed = List<(Int, Int)>()
  var free = List.filled_by(points.size, i => i + 1)
  free.retain(number => not points.any(point => point.number == number))
  for entry in plain.key {
    number = points[entry.point].number else free.remove(0)
    :marker(marker) = plain.callouts[entry.point] else panic("the key lists only markers")
    expected[entry.point] = :marker(Marker { ..marker, number })
    listed.push((number, entry.point))
  }

  expect layout.callouts == expected
  expect layout.key.map(entry => (entry.number, entry.point)) == listed.sorted()
}

test "numbers change what markers show, and never where anything in the figure goes" (seed: u32) {
  var rng = random.new(seed)
  for _ in 0..20 {
    Sample { frame, points, options } = small_figure(edit rng)
    numbered = with_numbers(edit rng, points)
    plain = callouts.arrange(frame, points, options)
    expect_numbers_match_model(numbered, plain, callouts.arrange(frame, numbered, options))
  }
}

test "gaps in the numbers take no room in the key" (seed: u32) {
  var rng = random.new(seed)
  for _ in 0..10 {
    Sample { frame, points, options } = small_figure(edit rng)
    layout = callouts.arrange(frame, with_numbers(edit rng, points), options)

    var gapless = copy points, expected = copy layout.key
    for at, entry in layout.key {
      gapless[entry.point].number = at + 1
      expected[at].number = at + 1
    }

    closed_up = callouts.arrange(frame, gapless, options)
    expect closed_up.key == expected and closed_up.bounds == layout.bounds
  }
}
