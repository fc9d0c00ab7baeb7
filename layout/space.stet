// Keeps track of what's in a marker's way, and finds the nearest place that's clear. A place is a
// marker's top left corner.
import ./geometry { Position, Rect, are_apart }
import ./grid { Cell, Grid }
import ./region { Area, Region, is_in_reach, is_nearer }

pub type Space {
  pub readonly marker_size: Int,
  pub readonly markers: Grid,
  // These have a grid each, since a cell that's as large as a label could hold many points.
  pub readonly labels: Grid,
  pub readonly labeled_points: Grid,
  // The places in each cell that no search has found blocked yet. A place never becomes clear
  // again, so in a crowd, each marker is spared what those before it have tried.
  untried: Map<Cell, Region> = Map(),
}
  claim @marker_size >= 1
  claim @markers.fits(@marker_size, @marker_size)
  claim @labels.fits(@marker_size, @marker_size)
  claim @labeled_points.fits(@marker_size, @marker_size)
  claim every place: Position {
    if @is_clear(place) and @untried.get(@cell_of(place)) is some(places) { places.has(place) }
  }

// A labeled point is given as a rectangle of no size, which a marker only overlaps if it's strictly
// inside.
pub fn Space.new(marker_size: Int, labels: [Rect], labeled_points: [Rect]) -> Space {
  require marker_size >= 1

  Space {
    marker_size,
    markers: Grid([], marker_size),
    labels: Grid(labels, marker_size),
    labeled_points: Grid(labeled_points, marker_size),
  }
}

// Whether a marker at this place would overlap one that's been added.
pub fn Space.has_marker_over(self, place: Position) -> Bool {
  @markers.overlapping(place.square(@marker_size)) is not none
}

pub fn Space.add_marker(edit self, place: Position) {
  claim @markers.rects == old @markers.rects + [place.square(@marker_size)]

  @markers.add(place.square(@marker_size))
}

pub spec fn Space.is_clear(self, place: Position) -> Bool {
  square = place.square(@marker_size)
  (every rect in @markers.rects { are_apart(square, rect) })
    and (every rect in @labels.rects { are_apart(square, rect) })
    and every rect in @labeled_points.rects { are_apart(square, rect) }
}

// Returns the nearest clear place that's within `marker_size` of home, in both x and y.
pub fn Space.nearest_clear(edit self, home: Position) -> Position? {
  claim if result is some(place) { @is_clear(place) and is_in_reach(home, @marker_size, place) }
  claim every place: Position {
    if @is_clear(place) and is_in_reach(home, @marker_size, place) { result is not none }
  }

  nearby = @cell_of(home).neighborhood()
  prove every place: Position {
    if is_in_reach(home, @marker_size, place) { nearby.has(@cell_of(place)) }
  } by {
    grid.near_numbers_are_neighbors(home.x, place.x, @marker_size)
    grid.near_numbers_are_neighbors(home.y, place.y, @marker_size)
  }

  var best: Position? = none
  for at, cell in nearby {
    invariant every place: Position {
      if @is_clear(place) and is_in_reach(home, @marker_size, place) {
        best is not none or not nearby[..at].has(@cell_of(place))
      }
    }

    if @nearer_in(cell, home, best) is some(place) { best = place }
  }

  best
}

// Returns the cell's nearest clear place, if that's nearer than the best so far.
fn Space.nearer_in(edit self, cell: Cell, home: Position, best: Position?) -> Position? {
  claim if result is some(place) { @is_clear(place) and is_in_reach(home, @marker_size, place) }
  claim every place: Position {
    if @is_clear(place) and is_in_reach(home, @marker_size, place) and @cell_of(place) == cell {
      result is not none or best is not none
    }
  }

  if not @untried.has(cell) { @untried[cell] = Region { areas: [@area_of(cell)] } }
  while @untried[cell].nearest(home, @marker_size) is some(place) and is_nearer(home, place, best) {
    decreases @untried[cell].count()

    obstacle = @obstacle_at(place) else return place
    @untried[cell] = @untried[cell].without(@places_blocked_by(obstacle))
  }

  none
}

fn Space.obstacle_at(self, place: Position) -> Rect? {
  square = place.square(@marker_size)
  @markers.overlapping(square)
    else @labels.overlapping(square)
    else @labeled_points.overlapping(square)
}

fn Space.places_blocked_by(self, obstacle: Rect) -> Area {
  Area {
    left: obstacle.x - @marker_size + 1,
    top: obstacle.y - @marker_size + 1,
    right: obstacle.right() - 1,
    bottom: obstacle.bottom() - 1,
  }
}

fn Space.cell_of(self, place: Position) -> Cell {
  Cell { column: place.x.floor_div(@marker_size), row: place.y.floor_div(@marker_size) }
}

fn Space.area_of(self, cell: Cell) -> Area {
  claim every place: Position {
    if @cell_of(place) == cell { result.has(place) }
  }

  (left, top) = (cell.column * @marker_size, cell.row * @marker_size)
  Area { left, top, right: left + @marker_size - 1, bottom: top + @marker_size - 1 }
}
