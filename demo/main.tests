test "every part is named once, in a label or in the key" {
  words: List<Text> = [each("straight", "right_angled"), each("left", "top")]
  options = parse_options(words) else panic("these are valid")
  svg = draw(callouts.arrange(frame, parts.map(point_for), options)).text()
  expect parts.all(part => svg.count(">{part.name}</text>") == 1)
}

test "an unknown argument is refused" { expect parse_options(["left", "curved"]) is none }
