// Separates the notes on a small whiteboard, and prints an SVG picture of it before and after.

import markup
import nudge { Alignment, Extent, Padding, Point, Rect, Scene }

// The top leaves room for a frame's title.
const padding = Padding { left: 8, top: 28, right: 8, bottom: 8 }

// Each box with its label. A frame is listed before its group, so that it's drawn behind them.
fn notes() -> List<(Text, Rect)> {
  [
    ("Agenda", Rect { x: 30, y: 40, width: 150, height: 50, is_pinned: true }),
    ("Plan", Rect { x: 160, y: 70, width: 90, height: 60 }),
    ("Build", Rect { x: 230, y: 70, width: 110, height: 80 }),
    ("Ship", Rect { x: 320, y: 70, width: 90, height: 50 }),
    (
      "Ideas",
      Rect { x: 30, y: 190, width: 260, height: 150, is_pinned: true, padding, growth: :height },
    ),
    ("Dark mode", Rect { x: 45, y: 205, width: 120, height: 90, frame: 4 }),
    ("Search", Rect { x: 150, y: 215, width: 110, height: 60, frame: 4 }),
    ("Export", Rect { x: 70, y: 275, width: 100, height: 60, frame: 4 }),
    ("Offline", Rect { x: 190, y: 290, width: 115, height: 70, frame: 4 }),
    ("Budget", Rect { x: 275, y: 200, width: 120, height: 80, weight: 10 }),
    ("Lunch?", Rect { x: 335, y: 255, width: 80, height: 50 }),
  ]
}

fn picture(title: Str, left: Int, positions: [Point], sizes: [Extent]) -> Html {
  var shapes = List<Html>()
  for index, (label, box) in notes() {
    (at, size) = (positions[index], sizes[index])
    color = if box.is_pinned { "#c9d7ea" } else { "#ffe58a" }
    shapes.push("""
      <rect x="{at.x}" y="{at.y}" width="{size.width}" height="{size.height}" fill="{color}"/>
      <text x="{at.x + 8}" y="{at.y + 19}" stroke="none">{label}</text>
      """)
  }

  """
    <g transform="translate({left})" stroke="#555" fill-opacity="0.85">
      <text x="30" y="24" stroke="none" font-weight="bold">{title}</text>{shapes}
    </g>
    """
}

fn main() {
  scene = Scene {
    boxes: notes().map(note => note.1),
    gap: 8,
    alignments: [Alignment { edge: :top, boxes: [1, 2, 3] }],
  }

  layout = nudge.separate(scene)
  for clash in layout.unresolved {
    Log.line("boxes {clash.first} and {clash.second} still clash")
  }

  corners = scene.boxes.map(box => Point { x: box.x, y: box.y })
  sizes = scene.boxes.map(box => Extent { width: box.width, height: box.height })
  before = picture("Before", 0, corners, sizes)
  after = picture("After", 460, layout.positions, layout.sizes)
  svg: Html = """
    <svg xmlns="http://www.w3.org/2000/svg" viewBox="0 0 1000 410" font-family="sans-serif" font-size="14">
    {before}{after}
    </svg>
    """
  Console.print(svg.text())
}
