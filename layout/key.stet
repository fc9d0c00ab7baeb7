// The key, which says what each numbered marker stands for.
import ./figure { Figure }
import ./geometry { Rect }
import ./results { KeyEntry }

// Lists the marked points under `above`, in as many columns as fit its width. The numbers run down
// each column.
pub fn lay_out(figure: Figure, marked: [Int], above: Rect) -> List<KeyEntry> {
  badge_size = figure.options.marker_size
  spacing = figure.options.label_spacing
  widest = marked.map(index => figure.points[index].label_width).max() else return []

  // A badge is nearer to its own label than to the previous column's.
  column_gap = 2 * spacing
  column_pitch = badge_size + spacing + widest + column_gap
  column_count = max((above.width + column_gap) / column_pitch, 1)
  entries_per_column = marked.size.ceil_div(column_count)

  top = above.bottom() + figure.options.gap
  var entries = List<KeyEntry>(), x = above.x, y = top
  for at, index in marked {
    width = figure.points[index].label_width
    height = figure.points[index].label_height
    line_height = max(height, badge_size)
    entries.push(KeyEntry {
      number: at + 1,
      point: index,
      badge: Rect {
        x,
        y: y + (line_height - badge_size) / 2,
        width: badge_size,
        height: badge_size,
      },
      rect: Rect { x: x + badge_size + spacing, y: y + (line_height - height) / 2, width, height },
    })

    y += line_height + spacing
    if entries.size % entries_per_column == 0 {
      x += column_pitch
      y = top
    }
  }

  entries
}
