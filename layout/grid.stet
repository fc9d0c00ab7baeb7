// Finds a rectangle that overlaps a given one, without looking at those that are far away.
import ./geometry { Rect, are_apart }

pub data Cell { column: Int, row: Int }

// Each rectangle is filed under the cell that has its top left corner. None is larger than a cell,
// so two can only overlap if their cells are the same or neighbors.
pub type Grid {
  pub readonly cell_width: Int,
  pub readonly cell_height: Int,
  cells: Map<Cell, List<Rect>> = Map(),
  pub readonly rects: ProofOnly<List<Rect>> = proof_only([]),
}
  claim @cell_width >= 1 and @cell_height >= 1
  claim every rect in @rects {
    @fits(rect.width, rect.height) and @cells.get(@cell_of(rect)) is some(filed) and filed.has(rect)
  }

  claim every _, filed in @cells {
    every rect in filed { @rects.has(rect) }
  }

// The cells are large enough for these rectangles, and for a square of `least_size`.
pub fn Grid.new(rects: [Rect], least_size: Int) -> Grid {
  require least_size >= 1
  claim result.rects == rects and result.fits(least_size, least_size)

  var cell_width = least_size, cell_height = least_size
  for rect in rects {
    cell_width = max(cell_width, rect.width)
    cell_height = max(cell_height, rect.height)
  }

  var grid = Grid { cell_width, cell_height }
  for at, rect in rects {
    invariant grid.rects == rects[..at]

    grid.add(rect)
  }

  grid
}

pub spec fn Grid.fits(self, width: Int, height: Int) -> Bool {
  width <= @cell_width and height <= @cell_height
}

pub fn Grid.add(edit self, rect: Rect) {
  proved require @fits(rect.width, rect.height)
  claim @rects == old @rects + [rect]

  cell = @cell_of(rect)
  @cells.get_or_insert(cell, []).push(rect)
  @rects = proof_only(@rects + [rect])
}

pub fn Grid.overlapping(self, rect: Rect) -> Rect? {
  proved require @fits(rect.width, rect.height)
  claim if result is some(found) { @rects.has(found) and not are_apart(rect, found) }
  claim if result is none {
    every other in @rects { are_apart(rect, other) }
  }

  middle = @cell_of(rect)
  nearby = middle.neighborhood()
  for at, cell in nearby {
    invariant every other in @rects {
      if nearby[..at].has(@cell_of(other)) { are_apart(rect, other) }
    }

    filed = @cells.get(cell) else continue
    for other in filed {
      if rect.overlaps(other) { return other }
    }
  }

  prove every other in @rects {
    if not are_apart(rect, other) { are_neighbors(middle, @cell_of(other)) }
  } by {
    near_numbers_are_neighbors(rect.x, other.x, @cell_width)
    near_numbers_are_neighbors(rect.y, other.y, @cell_height)
  }

  none
}

fn Grid.cell_of(self, rect: Rect) -> Cell {
  Cell { column: rect.x.floor_div(@cell_width), row: rect.y.floor_div(@cell_height) }
}

// Returns this cell and the eight around it.
pub fn Cell.neighborhood(self) -> [Cell; 9] {
  claim every cell: Cell {
    if are_neighbors(self, cell) { result.has(cell) }
  }

  [
    self,
    @moved(0, -1),
    @moved(-1, 0),
    @moved(1, 0),
    @moved(0, 1),
    @moved(-1, -1),
    @moved(1, -1),
    @moved(-1, 1),
    @moved(1, 1),
  ]
}

fn Cell.moved(self, across: Int, down: Int) -> Cell {
  Cell { column: @column + across, row: @row + down }
}

pub spec fn are_neighbors(a: Cell, b: Cell) -> Bool {
  (a.column - b.column).abs() <= 1 and (a.row - b.row).abs() <= 1
}

pub proof fn near_numbers_are_neighbors(a: Int, b: Int, cell_size: Int) {
  require cell_size >= 1, (a - b).abs() <= cell_size
  claim (a.floor_div(cell_size) - b.floor_div(cell_size)).abs() <= 1
}
