// Makes the frames, points and sides that tests lay out.
import callouts { Point, Rect, Side }
import random

pub const screen = Rect { x: 0, y: 0, width: 800, height: 600 }

pub fn control_at(x: Int, y: Int) -> Point { Point { x, y, label_width: 24, label_height: 16 } }

pub fn clump_at(edit rng: random.Rng, x: Int, y: Int, count: Size, spread: Int) -> List<Point> {
  List.filled_by(count, _ => control_at(x + rng.below(spread), y + rng.below(spread)))
}

// Each bit stands for a side.
pub type SideSet = Int where 1 <= it <= 15

pub fn sides_in(set: SideSet) -> List<Side> {
  Side.all.filter(side => ((set >> Int(side)) & 1) == 1)
}
