fn layout_for(words: [Text]) -> Layout {
  request = parse_request(words) else panic("these are valid")
  callouts.arrange(frame, points_for(request), request.options)
}

test "every part is named once, in a label or in the key" {
  words: List<Text> = [
    each("straight", "right_angled"),
    each("even", "fitted"),
    each("left", "top"),
  ]
  svg = draw(layout_for(words)).text()
  expect parts.all(part => svg.count(">{part.name}</text>") == 1)
}

test "slots are even unless fitted ones are asked for" {
  expect parse_request(["left"])?.options.slots == :even
  expect parse_request(["fitted"])?.options.slots == :fitted
}

test "an unknown argument is refused" { expect parse_request(["left", "curved"]) is none }

test "with fitted slots, one large note doesn't push out most of the names" {
  note = Point { x: 240, y: 20, label_width: 200, label_height: 90, importance: 5 }
  points = parts.map(point_for) + [note]
  even = Options { sides: [:left, :right] }
  layout = callouts.arrange(frame, points, Options { ..even, slots: :fitted })
  expect points.size - layout.key.size >= 15 and layout.callouts[18] is :label(_)
  expect points.size - callouts.arrange(frame, points, even).key.size == 6
}

test "numbered parts are listed in the key by their own numbers" {
  key = layout_for(["numbered", "right"]).key
  expect key.map(entry => "{entry.number} {parts[entry.point].name}") == [
    "11 Cassette",
    "12 Hub",
    "13 Seat post",
    "14 Seat stay",
    "15 Stem",
    "16 Head tube",
    "17 Valve",
    "18 Spoke",
  ]
}

fn valve_number(words: [Text]) -> Int? {
  valve = try parts.find_where(part => part.name == "Valve")
  if layout_for(words).callouts[valve] is :marker(marker) { marker.number } else { none }
}

test "the valve's number only depends on the layout if the parts aren't numbered" {
  expect valve_number(["right"]) == 8 and valve_number(["top"]) == 13
  expect valve_number(["numbered", "right"]) == 17 and valve_number(["numbered", "top"]) == 17
}
