// A set of positions that holes can be cut from. There may be far too many positions to list.
import ./geometry { Position }

// The positions between these edges, and on them.
pub data Area { left: Int, top: Int, right: Int, bottom: Int }

pub spec fn Area.has(self, position: Position) -> Bool {
  @left <= position.x <= @right and @top <= position.y <= @bottom
}

spec fn Area.count(self) -> Int {
  claim result >= 0

  if @is_empty() { 0 } else { (@right - @left + 1) * (@bottom - @top + 1) }
}

fn Area.is_empty(self) -> Bool { @left > @right or @top > @bottom }

fn Area.intersection(self, other: Area) -> Area {
  Area {
    left: max(@left, other.left),
    top: max(@top, other.top),
    right: min(@right, other.right),
    bottom: min(@bottom, other.bottom),
  }
}

pub data Region { areas: List<Area> = [] }

pub spec fn Region.has(self, position: Position) -> Bool {
  any area in @areas { area.has(position) }
}

pub spec fn Region.count(self) -> Int {
  claim result >= 0

  @areas.sum(area => area.count())
}

pub fn Region.without(self, hole: Area) -> Region {
  claim every position: Position {
    result.has(position) == (@has(position) and not hole.has(position))
  }

  claim every position: Position {
    if @has(position) and hole.has(position) { result.count() < @count() }
  }

  var rest = Region {}
  for at, area in @areas {
    invariant every position: Position {
      rest.has(position)
        == (not hole.has(position) and any done in @areas[..at] { done.has(position) })
    }

    invariant rest.count() <= @areas[..at].sum(done => done.count())

    rest.add_around(area, hole)
  }

  rest
}

// Adds the parts of the area that are above, below and beside the hole.
fn Region.add_around(edit self, area: Area, hole: Area) {
  claim every position: Position {
    @has(position) == ((old self).has(position) or (area.has(position) and not hole.has(position)))
  }

  claim @count() == (old self).count() + area.count() - area.intersection(hole).count()

  cut = area.intersection(hole)
  if cut.is_empty() {
    @add(area)
    return
  }

  @add(Area { ..area, bottom: cut.top - 1 })
  @add(Area { ..area, top: cut.bottom + 1 })
  @add(Area { ..cut, left: area.left, right: cut.left - 1 })
  @add(Area { ..cut, left: cut.right + 1, right: area.right })
}

fn Region.add(edit self, area: Area) {
  claim every position: Position {
    @has(position) == ((old self).has(position) or area.has(position))
  }

  claim @count() == (old self).count() + area.count()

  if not area.is_empty() { @areas.push(area) }
}

// Returns the position that's nearest to `home`, of those within `reach` of it in both x and y.
pub fn Region.nearest(self, home: Position, reach: Int) -> Position? {
  claim if result is some(found) { @has(found) and is_in_reach(home, reach, found) }
  claim every position: Position {
    if @has(position) and is_in_reach(home, reach, position) { result is not none }
  }

  limits = Area {
    left: home.x - reach,
    top: home.y - reach,
    right: home.x + reach,
    bottom: home.y + reach,
  }

  var best: Position? = none
  for area in @areas {
    part = area.intersection(limits)
    if part.is_empty() { continue }
    x = home.x.clamp(part.left, part.right)
    y = home.y.clamp(part.top, part.bottom)
    if is_nearer(home, Position { x, y }, best) { best = Position { x, y } }
  }

  best
}

pub spec fn is_in_reach(home: Position, reach: Int, position: Position) -> Bool {
  (position.x - home.x).abs() <= reach and (position.y - home.y).abs() <= reach
}

// Distance is in a straight line. A tie goes to the higher position, and then to the one further
// left.
pub fn is_nearer(home: Position, position: Position, best: Position?) -> Bool {
  rival = best else return true
  (squared_distance(home, position), position.y, position.x)
    < (squared_distance(home, rival), rival.y, rival.x)
}

fn squared_distance(a: Position, b: Position) -> Int {
  (across, down) = (a.x - b.x, a.y - b.y)
  across * across + down * down
}
