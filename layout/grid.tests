import random

fn random_rect(edit rng: random.Rng, limit: Int) -> Rect {
  Rect {
    x: rng.between(-30, 30),
    y: rng.between(-30, 30),
    width: rng.below(limit + 1),
    height: rng.below(limit + 1),
  }
}

test "a grid finds an overlap just when a search of every rectangle does" (seed: u32) {
  var rng = random.new(seed)
  (size, limit) = (1 + rng.below(8), rng.below(20))
  rects = List.filled_by(rng.below(30), _ => random_rect(edit rng, limit))
  grid = Grid(rects, size)
  for _ in 0..50 {
    rect = random_rect(edit rng, size)
    overlapped = rects.filter(other => rect.overlaps(other))
    if grid.overlapping(rect) is some(found) {
      expect overlapped.has(found)
    } else {
      expect overlapped.is_empty()
    }
  }
}
