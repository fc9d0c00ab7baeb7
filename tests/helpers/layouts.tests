// Reads and measures what `arrange` returns.
import callouts { Label, Layout, Marker, Options, Point, Rect, Side }

pub fn labels_of(layout: Layout) -> List<Label> {
  layout.callouts.filter_map(callout => if callout is :label(label) { label } else { none })
}

// Says where each point's label or marker has its top left corner, as in "label at 224,5" or
// "10 buried at 92,42". A marker's reason is `no_slot` unless this says that it's crowded.
pub fn places(layout: Layout) -> List<Text> {
  layout.callouts.map(callout => match callout {
    :label(label) => "label at {label.rect.x},{label.rect.y}"
    :marker(marker) => {
      crowded = if marker.reason is :crowded { " crowded" } else { "" }
      buried = if marker.buried { " buried" } else { "" }
      "{marker.number}{crowded}{buried} at {marker.rect.x},{marker.rect.y}"
    }
  })
}

pub fn has_crowded(layout: Layout) -> Bool {
  layout.callouts.any(callout => callout is :marker(Marker { reason: :crowded, .. }))
}

// Where a rectangle starts along a side, and how long it is there.
pub fn extent(side: Side, rect: Rect) -> (Int, Int) {
  if side.is_vertical { (rect.y, rect.height) } else { (rect.x, rect.width) }
}

pub fn length_of(label: Label) -> Int { max(extent(label.side, label.rect).1, 1) }

// Where a label's leader ends, along its side.
pub fn center_of(label: Label) -> Int { extent(label.side, label.rect).0 + length_of(label) / 2 }

pub fn length_on(side: Side, point: Point) -> Int {
  max(if side.is_vertical { point.label_height } else { point.label_width }, 1)
}

pub fn gap_with_markers(options: Options) -> Int {
  max(options.gap, options.marker_size.ceil_div(2))
}
