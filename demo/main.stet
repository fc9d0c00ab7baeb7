// Prints a labeled bicycle as an SVG file. Its arguments may name a leader style (straight or
// right_angled), the kind of slots (even or fitted) and the sides to use (left, right, top,
// bottom). With `numbered`, the parts have their own numbers, from 1 in the order that they're
// listed.
import callouts { Layout, LeaderStyle, Options, Point, Rect, Side, SlotStyle }
import markup

data Part { name: Text, x: Int, y: Int, importance: Int }

// What the arguments ask for.
data Request { options: Options, is_numbered: Bool }

const parts: List<Part> = [
  Part { name: "Saddle", x: 168, y: 52, importance: 3 },
  Part { name: "Handlebar", x: 362, y: 44, importance: 3 },
  Part { name: "Pedal", x: 236, y: 240, importance: 3 },
  Part { name: "Chain", x: 160, y: 218, importance: 3 },
  Part { name: "Fork", x: 364, y: 150, importance: 3 },
  Part { name: "Tire", x: 448, y: 244, importance: 3 },
  Part { name: "Top tube", x: 258, y: 86, importance: 2 },
  Part { name: "Down tube", x: 286, y: 148, importance: 2 },
  Part { name: "Seat tube", x: 197, y: 146, importance: 2 },
  Part { name: "Chainring", x: 206, y: 224, importance: 2 },
  Part { name: "Cassette", x: 94, y: 197, importance: 2 },
  Part { name: "Hub", x: 380, y: 192, importance: 2 },
  Part { name: "Seat post", x: 176, y: 72, importance: 1 },
  Part { name: "Seat stay", x: 144, y: 134, importance: 1 },
  Part { name: "Stem", x: 330, y: 52, importance: 1 },
  Part { name: "Head tube", x: 341, y: 92, importance: 1 },
  Part { name: "Valve", x: 70, y: 264, importance: 0 },
  Part { name: "Spoke", x: 48, y: 162, importance: 0 },
]

const frame = Rect { x: 0, y: 0, width: 480, height: 290 }
const bicycle: Html = embed "bicycle.svg"

// The labels are set in a fixed-width font, so they can be measured by counting.
fn point_for(part: Part) -> Point {
  label_width = 8 * part.name.char_count() + 12
  Point { x: part.x, y: part.y, label_width, label_height: 22, importance: part.importance }
}

fn points_for(request: Request) -> List<Point> {
  var points = parts.map(point_for)
  if request.is_numbered {
    for index, edit point in points { point.number = index + 1 }
  }

  points
}

fn draw(layout: Layout) -> Html {
  // Leaders are drawn first, so that one which passes a marker goes behind it.
  var leaders = List<Html>(), shapes = List<Html>()
  for index, callout in layout.callouts {
    part = parts[index]
    match callout {
      :label(label) => {
        corners = label.leader.map(corner => "{corner.x},{corner.y}").join(" ")
        leaders.push("<polyline points='{corners}' fill='none' stroke='#b23a1e'/>\n")
        shapes.push("<circle cx='{part.x}' cy='{part.y}' r='3' fill='#b23a1e'/>\n")
        shapes.push(box(label.rect, part.name, 3))
      }
      :marker(marker) => shapes.push(badge(marker.rect, marker.number))
    }
  }

  for entry in layout.key {
    shapes.push(badge(entry.badge, entry.number))
    shapes.push(box(entry.rect, parts[entry.point].name, 3))
  }

  margin = 10
  Rect { x, y, width, height } = layout.bounds
  """
    <svg xmlns="http://www.w3.org/2000/svg" width="{width + 2 * margin}" height="{height + 2 * margin}">
    <g transform="translate({margin - x} {margin - y})" font-family="monospace" font-size="13" text-anchor="middle">
    {bicycle}{leaders}{shapes}</g>
    </svg>
    """
}

fn badge(rect: Rect, number: Int) -> Html { box(rect, "{number}", rect.width / 2) }

fn box(rect: Rect, text: Str, radius: Int) -> Html {
  Rect { x, y, width, height } = rect
  """
    <rect x="{x}" y="{y}" width="{width}" height="{height}" rx="{radius}" fill="white" stroke="#b23a1e"/>
    <text x="{x + width / 2}" y="{y + height / 2 + 4}">{text}</text>

    """
}

fn parse_request(words: [Text]) -> Request? {
  var options = Options { marker_size: 20 }, sides = List<Side>(), is_numbered = false
  for word in words {
    if word == "numbered" {
      is_numbered = true
    } else if Side.from_name(word) is some(side) {
      sides.push(side)
    } else if SlotStyle.from_name(word) is some(slots) {
      options.slots = slots
    } else {
      options.leaders = try LeaderStyle.from_name(word)
    }
  }

  if not sides.is_empty() { options.sides = sides }
  Request { options, is_numbered }
}

fn main() -> u8 {
  request = parse_request(Env.args().map(argument => "{argument}")) else {
    Log.line(
      "usage: demo [straight | right_angled] [even | fitted] [numbered] [left] [right] [top] [bottom]"
    )
    return 2
  }

  Console.print(draw(callouts.arrange(frame, points_for(request), request.options)).text())
  0
}
