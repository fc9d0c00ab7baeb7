// Right-angled leaders that run together or go the long way around. The search for an exchange
// that would help them shares no code with the package's.
import callouts { Label, Options, Point, Position, Rect, SlotStyle }
import random
import ./helpers/figures { picture, point_at, sides_in, thumbnail }
import ./helpers/geometry { distance_between }
import ./helpers/layouts { center_of, extent, labels_of, length_of, length_on }
import ./models/rules { expect_rules }

fn labels_for(frame: Rect, points: [Point], options: Options) -> List<Label> {
  labels_of(expect_rules(frame, points, Options { ..options, leaders: :right_angled }))
}

test "two fitted leaders don't brush each other's points" {
  points = [point_at(136, 40, width: 50), point_at(167, 41, width: 130)]
  expect labels_for(thumbnail, points, Options { sides: [:top], slots: :fitted }) is [a, b]
    and distance_between(a.leader, b.leader) >= 6
}

// A leader that steps to a lane, follows it out, and crosses over halfway to its label.
fn label_by(frame: Rect, point: Point, place: Label, center: Int, lane: Int) -> Label {
  side = place.side
  end = place.leader[place.leader.size - 1]
  (own, out) = if side.is_vertical { (point.x, end.x) } else { (point.y, end.y) }
  track = (out + [0, frame.width, 0, frame.height][Int(side)]) / 2

  var leader: List<Position> = [point.position()]
  for (a, b) in [(own, lane), (track, lane), (track, center), (out, center)] {
    leader.push(if side.is_vertical { Position { x: a, y: b } } else { Position { x: b, y: a } })
  }

  // Only its extent along the side matters here.
  start = center - length_on(side, point) / 2
  rect = Rect { x: start, y: start, width: point.label_width, height: point.label_height }
  Label { side, rect, leader }
}

// Whether two labels and their leaders keep the default spacings.
fn are_spaced(a: Label, b: Label) -> Bool {
  (a_start, b_start) = (extent(a.side, a.rect).0, extent(b.side, b.rect).0)
  between = max(a_start - b_start - length_of(b), b_start - a_start - length_of(a))
  (a.side != b.side or between >= 6) and distance_between(a.leader, b.leader) >= 6
}

// The ways in which a point could take another's place, and keep its spacing from the rest. A
// fitted label may have the same middle as the one that it replaces, or the same start or end.
fn moves(frame: Rect, slots: SlotStyle, point: Point, place: Label, rest: [Label]) -> List<Label> {
  (length, limit) = (length_on(place.side, point), extent(place.side, frame).1)
  flush = extent(place.side, place.rect).0 + length / 2
  var centers = Set.of([center_of(place)])
  if slots is :fitted { centers.extend([flush, flush + length_of(place) - length]) }

  own = if place.side.is_vertical { point.y } else { point.x }
  var found = List<Label>()
  for center in centers {
    if center < length / 2 or center - length / 2 + length > limit { continue }
    for lane in List.filled_by(25, step => own - 12 + step) + [center] {
      moved = label_by(frame, point, place, center, lane)
      if 0 <= lane <= limit and rest.all(other => are_spaced(moved, other)) { found.push(moved) }
    }
  }

  found
}

fn leader_length(label: Label) -> Int {
  leader = label.leader
  List.filled_by(leader.size - 1, i => leader[i].distance_to(leader[i + 1])).sum()
}

// The least total of two leaders, if their labels can exchange places and keep their spacing.
fn exchanged_length(frame: Rect, slots: SlotStyle, labels: [Label], a: Label, b: Label) -> Int? {
  rest = labels.filter(label => label != a and label != b)
  seconds = moves(frame, slots, point_of(b), a, rest)
  moves(frame, slots, point_of(a), b, rest)
    .flat_map(first => {
      seconds
        .filter(second => are_spaced(first, second))
        .map(second => leader_length(first) + leader_length(second))
    })
    .min()
}

fn point_of(label: Label) -> Point {
  point_at(label.leader[0].x, label.leader[0].y, width: label.rect.width, height: label.rect.height)
}

// Points that are within 4 of a few rows and columns, as when they're marked by hand.
fn hand_marked(edit rng: random.Rng, frame: Rect) -> List<Point> {
  columns = List.filled_by(2 + rng.below(4), _ => rng.below(frame.width - 3))
  rows = List.filled_by(1 + rng.below(4), _ => rng.below(frame.height - 3))
  cells = columns.flat_map(x => rows.map(y => (x, y)))
  variety = [1, 60][rng.below(2)]
  rng.sample(cells, min(cells.size, 2 + rng.below(9))).map(((x, y)) => {
    (width, height) = (100 - rng.below(variety), 20 + rng.below(variety) / 3)
    point_at(x + rng.below(5), y + rng.below(5), width: width, height: height)
  })
}

fn scattered(edit rng: random.Rng, frame: Rect) -> List<Point> {
  List.filled_by(2 + rng.below(20), _ => {
    (x, y) = (rng.below(frame.width + 1), rng.below(frame.height + 1))
    point_at(x, y, width: 30 + rng.below(60), height: 10 + rng.below(20))
  })
}

// Lays out both kinds of figure with every choice of sides and slots, and calls `check` with each
// one's frame, kind of slot and labels.
fn for_each_layout(seed: u32, check: fn(Rect, SlotStyle, [Label])) {
  var rng = random.new(seed)
  for set in 1..=15 {
    for frame in [thumbnail, picture] {
      figures = [hand_marked(edit rng, frame), scattered(edit rng, frame)]
      for points in figures {
        for slots in SlotStyle.all {
          check(frame, slots, labels_for(frame, points, Options { sides: sides_in(set), slots }))
        }
      }
    }
  }
}

test "no two leaders run together if exchanging their labels would part them" (seed: u32) {
  for_each_layout(seed, (frame, slots, labels) => {
    for i, a in labels {
      for b in labels[..i] {
        expect distance_between(a.leader, b.leader) >= 6
          or exchanged_length(frame, slots, labels, a, b) is none
      }
    }
  })
}

test "two points that nearly line up in an empty frame have leaders that keep apart" (seed: u32) {
  var rng = random.new(seed)
  for _ in 0..100 {
    (x, y) = (rng.below(150), rng.below(96))
    points = [x, x + 6 + rng.below(44)].map(
      own => point_at(own, y + rng.below(5), width: 20 + rng.below(140))
    )

    options = Options { sides: sides_in(1 + rng.below(15)), slots: SlotStyle.all[rng.below(2)] }
    if labels_for(thumbnail, points, options) is [a, b] {
      expect distance_between(a.leader, b.leader) >= 6
    }
  }
}

fn in_each_order(spots: [(Int, Int)]) -> List<Point> {
  var points = List<Point>()
  for (x, y) in spots {
    points.insert(each(0..=points.size), point_at(x, y, width: 100))
  }

  points
}

test "three leaders don't wrap around each other, however their points are listed" {
  labels = labels_for(picture, in_each_order([(533, 352), (440, 382), (441, 350)]), Options {})
  expect labels.size == 3 and labels.sum(leader_length) <= 370
}

test "nor do four with fitted slots" {
  points = in_each_order([(534, 352), (472, 383), (472, 350), (324, 354)])
  labels = labels_for(picture, points, Options { slots: :fitted })
  expect labels.size == 4 and labels.sum(leader_length) <= 420
}

test "nor do two that keep their spacing" {
  points = [point_at(41, 66, width: 74), point_at(41, 9, width: 131)]
  labels = labels_for(picture, points, Options { sides: [:top], slots: :fitted })
  expect labels.size == 2 and labels.sum(leader_length) <= 235
}

// None of the moves from one label's point to another's place has a shorter leader than this.
fn least_length(label: Label, place: Label) -> Int {
  (from, to) = (label.leader[0], place.leader[place.leader.size - 1])
  leeway = (length_of(place) - length_on(place.side, point_of(label))).abs()
  (from.x - to.x).abs() + (from.y - to.y).abs() - leeway
}

test "no two leaders would be a tenth shorter if their labels were exchanged" (seed: u32) {
  for_each_layout(seed, (frame, slots, labels) => {
    for i, a in labels {
      for b in labels[..i] {
        limit = (leader_length(a) + leader_length(b)) * 9 / 10
        if least_length(a, b) + least_length(b, a) > limit { continue }
        exchanged = exchanged_length(frame, slots, labels, a, b) else continue
        expect exchanged > limit
      }
    }
  })
}
