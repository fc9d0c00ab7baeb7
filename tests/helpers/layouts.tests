// Reads and measures what `arrange` returns.
import callouts { Label, Layout, Marker, Options, Point, Rect, Side }

pub fn labels_of(layout: Layout) -> List<Label> {
  layout.callouts.filter_map(callout => if callout is :label(label) { label } else { none })
}

pub fn has_crowded(layout: Layout) -> Bool {
  layout.callouts.any(callout => callout is :marker(Marker { reason: :crowded, .. }))
}

// Where a rectangle starts along a side, and how long it is there.
pub fn extent(side: Side, rect: Rect) -> (Int, Int) {
  if side.is_vertical { (rect.y, rect.height) } else { (rect.x, rect.width) }
}

pub fn length_of(label: Label) -> Int { max(extent(label.side, label.rect).1, 1) }

pub fn length_on(side: Side, point: Point) -> Int {
  max(if side.is_vertical { point.label_height } else { point.label_width }, 1)
}

pub fn gap_with_markers(options: Options) -> Int {
  max(options.gap, options.marker_size.ceil_div(2))
}
