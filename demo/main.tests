test "every part is named once, in a label or in the key" {
  words: List<Text> = [
    each("straight", "right_angled"),
    each("even", "fitted"),
    each("left", "top"),
  ]
  options = parse_options(words) else panic("these are valid")
  svg = draw(callouts.arrange(frame, parts.map(point_for), options)).text()
  expect parts.all(part => svg.count(">{part.name}</text>") == 1)
}

test "slots are even unless fitted ones are asked for" {
  expect parse_options(["left"])?.slots == :even and parse_options(["fitted"])?.slots == :fitted
}

test "an unknown argument is refused" { expect parse_options(["left", "curved"]) is none }

test "with fitted slots, one large note doesn't push out most of the names" {
  note = Point { x: 240, y: 20, label_width: 200, label_height: 90, importance: 5 }
  points = parts.map(point_for) + [note]
  even = Options { sides: [:left, :right] }
  layout = callouts.arrange(frame, points, Options { ..even, slots: :fitted })
  expect points.size - layout.key.size >= 15 and layout.callouts[18] is :label(_)
  expect points.size - callouts.arrange(frame, points, even).key.size == 6
}
