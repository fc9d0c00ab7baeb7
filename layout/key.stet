// The key, which says what each numbered marker stands for.
import ./figure { Figure }
import ./geometry { Rect, bottom_of }
import ./results { KeyEntry }
import ./rules

// Lists the marked points under `above`, in as many columns as fit its width. The entries run down
// each column. `numbers` has an item for each of the figure's points.
pub fn lay_out(figure: Figure, marked: [Int], numbers: [Int], above: Rect) -> List<KeyEntry> {
  claim result.size == marked.size
  claim every at, entry in result {
    entry.number == numbers[marked[at]] and entry.point == marked[at]
  }

  claim every entry in result { min(entry.badge.y, entry.rect.y) >= bottom_of(above) }
  claim rules.entries_are_apart(result)
  claim rules.key_matches_points(figure.points, figure.options.marker_size, result)

  badge_size = figure.options.marker_size
  spacing = figure.options.label_spacing
  widest = marked.map(index => figure.points[index].label_width).max() else return []

  // A badge is nearer to its own label than to the previous column's.
  column_gap = 2 * spacing
  column_pitch = badge_size + spacing + widest + column_gap
  column_count = max((above.width + column_gap) / column_pitch, 1)
  entries_per_column = marked.size.ceil_div(column_count)

  top = above.bottom() + figure.options.gap
  var entries = List<KeyEntry>(), x = above.x, y = top
  for at, index in marked {
    invariant entries.size == at and y >= top and rules.entries_are_apart(entries)
    invariant every i, entry in entries {
      entry.number == numbers[marked[i]] and entry.point == marked[i]
    }

    invariant every entry in entries { min(entry.badge.y, entry.rect.y) >= top }
    invariant are_all_before(entries, x, y, column_pitch)

    width = figure.points[index].label_width
    height = figure.points[index].label_height
    line_height = max(height, badge_size)
    entries.push(KeyEntry {
      number: numbers[index],
      point: index,
      badge: Rect {
        x,
        y: y + (line_height - badge_size) / 2,
        width: badge_size,
        height: badge_size,
      },
      rect: Rect { x: x + badge_size + spacing, y: y + (line_height - height) / 2, width, height },
    })

    y += line_height + spacing

    if entries.size % entries_per_column == 0 {
      x += column_pitch
      y = top
    }
  }

  entries
}

// Nothing is in the way of an entry at x and y, nor of the next column.
spec fn are_all_before(entries: [KeyEntry], x: Int, y: Int, column_pitch: Int) -> Bool {
  every entry in entries {
    is_before(entry.badge, x, y)
      and is_before(entry.rect, x, y)
      and max(entry.badge.x + entry.badge.width, entry.rect.x + entry.rect.width)
        <= x + column_pitch
  }
}

// The rectangle is in an earlier column, or higher up.
spec fn is_before(rect: Rect, x: Int, y: Int) -> Bool {
  rect.x + rect.width <= x or bottom_of(rect) <= y
}
