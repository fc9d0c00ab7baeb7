// Makes the frames, points and sides that tests lay out.
import callouts { Layout, Options, Point, Rect, Side }
import random

pub const thumbnail = Rect { x: 0, y: 0, width: 200, height: 100 }
pub const picture = Rect { x: 0, y: 0, width: 600, height: 400 }
pub const screen = Rect { x: 0, y: 0, width: 800, height: 600 }

// Pass everything after x and y by its label.
pub fn point_at(
  x: Int,
  y: Int,
  importance: Int = 0,
  width: Int = 40,
  height: Int = 20,
  number: Int? = none,
) -> Point {
  Point { x, y, label_width: width, label_height: height, importance, number }
}

// Any one side of the screen has room for twenty of these.
pub fn control_at(x: Int, y: Int) -> Point { point_at(x, y, width: 24, height: 16) }

pub fn clump_at(edit rng: random.Rng, x: Int, y: Int, count: Size, spread: Int) -> List<Point> {
  List.filled_by(count, _ => control_at(x + rng.below(spread), y + rng.below(spread)))
}

// Each bit stands for a side.
pub type SideSet = Int where 1 <= it <= 15

pub fn sides_in(set: SideSet) -> List<Side> {
  Side.all.filter(side => ((set >> Int(side)) & 1) == 1)
}

// Lays the points out so that each gets a marker.
pub fn with_no_sides(points: [Point]) -> Layout {
  callouts.arrange(thumbnail, points, Options { sides: [] })
}

pub data Sample { frame: Rect, points: List<Point>, options: Options }

// The figure is small enough that markers often reach each other, labels and labeled points.
pub fn small_figure(edit rng: random.Rng) -> Sample {
  frame = Rect {
    x: rng.between(-20, 20),
    y: rng.between(-20, 20),
    width: 1 + rng.below(24),
    height: 1 + rng.below(24),
  }

  label_limit = 1 + rng.below(12)
  points = List.filled_by(rng.below(30), _ => Point {
    x: frame.x + rng.below(frame.width + 1),
    y: frame.y + rng.below(frame.height + 1),
    label_width: rng.below(label_limit),
    label_height: rng.below(label_limit),
    importance: rng.below(3),
  })

  options = Options {
    sides: Side.all.filter(_ => rng.chance(0.5)),
    leaders: if rng.chance(0.5) { :straight } else { :right_angled },
    gap: 1 + rng.below(6),
    label_spacing: rng.below(8),
    leader_spacing: 1,
    marker_size: 1 + rng.below(9),
    slots: if rng.chance(0.5) { :even } else { :fitted },
  }

  Sample { frame, points, options }
}
